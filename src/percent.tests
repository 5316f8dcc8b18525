test "reads a percentage exactly" {
  expect Percent.read("2%") == Percent { ppm: 20_000 }
  expect Percent.read("0.0001%") == Percent { ppm: 1 }
  expect Percent.read("250%") == Percent { ppm: 2_500_000 }
}

test "refuses anything else" {
  expect Percent.read(each("2", "", "%", "-1%", "0.00001%", "nan%", "99999999999999999999%"))
    is none
}

test "reads back what it prints" (percent: Percent) { expect Percent.read("{percent}") == percent }

expect "{Percent { ppm: 100_000 }} {Percent { ppm: 5000 }}" == "10% 0.5%"
