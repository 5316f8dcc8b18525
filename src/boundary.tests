fn after(tosses: Int, error_rate: ErrorRate) -> Boundary {
  var boundary = Boundary.new(error_rate)
  for _ in 0..tosses { boundary.advance() }
  boundary
}

// The logarithm of the gambler's wealth, from the closed form rate * 2^n / ((n + 1) * C(n, k)).
fn log_wealth(error_rate: Int, tosses: Int, heads: Int) -> F64 {
  var total = (F64(error_rate) / 1e6).ln() + F64(tosses) * F64(2).ln() - F64(tosses + 1).ln()
  for i in 0..heads { total -= (F64(tosses - i) / F64(i + 1)).ln() }
  total
}

test "at 5%, eight heads in a row are the first evidence" {
  expect after(7, 50_000).minority == 0
  expect after(8, 50_000).minority == 1
}

test "the boundary is where the closed form puts it" (tosses: u8, error_rate: ErrorRate) {
  n = Int(tosses) * 8
  minority = after(n, error_rate).minority
  expect log_wealth(error_rate, n, minority) < 1e-6
  if minority > 0 { expect log_wealth(error_rate, n, minority - 1) > -1e-6 }
}

test "rounding hasn't moved the boundary after a million tosses" {
  minority = after(1_000_000, 1).minority
  expect log_wealth(1, 1_000_000, minority) < 0.0 < log_wealth(1, 1_000_000, minority - 1)
}

test "a fair coin crosses the boundary less often than the error rate, but not far less" {
  error_rate = each(1000, 50_000, 500_000)
  var boundary = Boundary.new(error_rate), crossed = 0.0

  // The chance of each number of heads, by paths that have never crossed.
  var chances: List<F64> = [1.0]
  for tosses in 1..=1000 {
    boundary.advance()
    chances.push(0.0)
    for heads in reverse 1..chances.size {
      chances[heads] = (chances[heads] + chances[heads - 1]) / 2.0
    }

    chances[0] /= 2.0
    for heads in 0..=tosses {
      if min(heads, tosses - heads) < boundary.minority {
        crossed += replace(edit chances[heads], 0.0)
      }
    }
  }

  expect F64(error_rate) / 2e6 < crossed <= F64(error_rate) / 1e6
}
