import ./amount { Places }
import ./rounding { Mode }

test "an amount is the same after it has been a fraction" (
  digits: i32,
  places: Places,
  mode: Mode,
) {
  original = Amount.of(digits, places)
  expect Fraction.of(original).rounded(Rounding { places, mode }) == original
}

// In binary floating point, 1.005 × 100 is just under 100.5, and would be rounded down.
test "a tie is a true tie" {
  product = Fraction.of(Amount.of(1005, 3)).times(Fraction.of(Amount.of(100)))
  expect product?.rounded(Rounding { places: 0, mode: :half_up }) == Amount.of(101)
  expect product?.rounded(Rounding { places: 0, mode: :half_even }) == Amount.of(100)
}
