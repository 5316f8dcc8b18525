// Percentages, held exactly as parts per million.

pub const million = 1_000_000

pub data Percent { ppm: Size }

type Digits = Decimal(4)  // The fourth decimal place of a percentage is one part per million.

pub Percent is Shown {
  fn text(self) -> Text { "{Digits.units(@ppm).text().without_trailing_zeros()}%" }
}

// The percent sign is required, since 0.05 could mean either 5% or 0.05%.
pub Percent is FromText {
  misfit = "has to be a percentage with at most four decimal places, such as 2% or 0.5%"

  fn read(text: Str) -> Percent? {
    digits = try Digits.read(try text.strip_suffix("%"))
    Percent { ppm: try Size.of(digits.units) }
  }
}
