// A calculation's result before it's rounded. Nothing here loses a digit: a step whose numbers are
// too large to hold gives none, and then no explanation is built on it.
import ./amount { Amount, Rounding }
import ./rounding

pub data Fraction { top: i128, bottom: i128 } where bottom > 0

pub fn Fraction.of(exact: Amount) -> Fraction {
  // Dropping the zeros at the end leaves room to multiply.
  var top = exact.units, places = amount.max_places
  for zeros in [16, 8, 4, 2, 1] {
    if zeros <= places and top % amount.ten_to(zeros) == 0 {
      top /= amount.ten_to(zeros)
      places -= zeros
    }
  }

  Fraction { top, bottom: amount.ten_to(places) }
}

pub fn Fraction.plus(self, other: Fraction) -> Fraction? {
  claim if result is some(sum) {
    sum.top * @bottom * other.bottom == (@top * other.bottom + other.top * @bottom) * sum.bottom
  }

  if @bottom == other.bottom {
    return Fraction { top: try @top.checked_add(other.top), bottom: @bottom }
  }

  top = try (try @top.checked_mul(other.bottom)).checked_add(try other.top.checked_mul(@bottom))
  Fraction { top, bottom: try @bottom.checked_mul(other.bottom) }
}

pub fn Fraction.times(self, other: Fraction) -> Fraction? {
  claim if result is some(product) {
    product.top == @top * other.top and product.bottom == @bottom * other.bottom
  }

  Fraction { top: try @top.checked_mul(other.top), bottom: try @bottom.checked_mul(other.bottom) }
}

pub fn Fraction.negated(self) -> Fraction? {
  Fraction { top: try @top.checked_mul(-1), bottom: @bottom }
}

pub fn Fraction.inverted(self) -> Fraction? {
  claim if result is some(inverse) { inverse.top * @top == inverse.bottom * @bottom }

  if @top == 0 { return none }
  if @top > 0 { return Fraction { top: @bottom, bottom: @top } }
  Fraction { top: -@bottom, bottom: try @top.checked_mul(-1) }
}

pub fn Fraction.rounded(self, how: Rounding) -> Amount? {
  scaled = try @top.checked_mul(amount.ten_to(how.places))
  digits = rounding.divide(scaled, @bottom, how.mode)
  Amount { units: try digits.checked_mul(amount.step(how.places)) }
}

// A result that runs on past eight decimal places ends in an ellipsis.
pub fn Fraction.pretty(self) -> Text {
  shown = @rounded(Rounding { places: 8, mode: :truncate }) else return "a very long number"
  if @rounded(Rounding { places: 8, mode: :up }) == shown {
    shown.pretty()
  } else {
    "{shown.pretty(8)}…"
  }
}
