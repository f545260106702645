// A calculation's result before it's rounded. Nothing here loses a digit: a step whose numbers are
// too large to hold gives none, and then no explanation is built on it.
import ./amount { Amount, Places, Rounding }
import ./rounding

pub data Fraction { top: i128, bottom: i128 } where bottom > 0

// A fraction of any size, for claims.
pub spec data Ratio { top: Int, bottom: Int }

pub spec fn Ratio.of(exact: Amount) -> Ratio {
  Ratio { top: exact.units, bottom: 1_000_000_000_000_000_000 }
}

pub spec fn Fraction.is_worth(self, exact: Ratio) -> Bool {
  exact.bottom > 0 and @top * exact.bottom == exact.top * @bottom
}

// Whether `rounded` has no digits past the last place, and is where the mode sends this ratio.
pub spec fn Ratio.rounds_to(self, rounded: Amount, how: Rounding) -> Bool {
  last_place = 10.power(18 - how.places)
  rounded.units % last_place == 0
    and how.mode.gives(rounded.units / last_place, @top * 10.power(how.places), @bottom)
}

// A sum always has room for this many units, which is 100,000 of the largest amount that's read.
pub const room: i128 = 100_000_000_000_000_000_000_000_000_000_000_000_000

// Whether this is in decimal places as an amount is, and is within `units` of zero.
pub spec fn Fraction.is_decimal_within(self, units: Int) -> Bool {
  is_place_value(@bottom) and -units <= @top * (10.power(18) / @bottom) <= units
}

spec fn is_place_value(number: Int) -> Bool {
  any places in 0..=18 { number == 10.power(places) }
}

pub fn Fraction.of(exact: Amount) -> Fraction {
  claim result.is_worth(Ratio.of(exact))
  claim result.is_decimal_within(max(exact.units, -exact.units))

  // Dropping the zeros at the end leaves room to multiply.
  var top = exact.units, places = amount.max_places
  for zeros in [16, 8, 4, 2, 1] {
    if zeros <= places and top % amount.ten_to(zeros) == 0 {
      top /= amount.ten_to(zeros)
      places -= zeros
    }
  }

  Fraction { top, bottom: amount.ten_to(places) }
}

pub fn Fraction.plus(self, other: Fraction) -> Fraction? {
  claim if result is some(sum) {
    sum.top * @bottom * other.bottom == (@top * other.bottom + other.top * @bottom) * sum.bottom
  }

  claim every own_units in 0..=room {
    every other_units in 0..=room - own_units {
      if @is_decimal_within(own_units) and other.is_decimal_within(other_units) {
        result is some(sum) and sum.is_decimal_within(own_units + other_units)
      }
    }
  }

  if @bottom == other.bottom {
    return Fraction { top: try @top.checked_add(other.top), bottom: @bottom }
  }

  (own, others) = canceled(@bottom, other.bottom)

  // Decimals are added in the finer of their two last places, so no number outgrows their units.
  spec finest = 10.power(18) / (@bottom * others)
  prove if is_place_value(@bottom) and is_place_value(other.bottom) {
    is_place_value(@bottom * others)
      and finest >= 1
      and @top * (10.power(18) / @bottom) == @top * others * finest
      and other.top * (10.power(18) / other.bottom) == other.top * own * finest
  } by {
    prove is_place_value(@bottom * others)
    prove @bottom * others * finest == 10.power(18)
  }

  proof never_shrinks(@top * others, finest)
  proof never_shrinks(other.top * own, finest)

  top = try (try @top.checked_mul(others)).checked_add(try other.top.checked_mul(own))
  Fraction { top, bottom: try @bottom.checked_mul(others) }
}

proof fn never_shrinks(number: Int, factor: Int) {
  claim if factor >= 1 {
    if number >= 0 { number * factor >= number } else { number * factor <= number }
  }
}

// Two numbers in the same ratio, which are smaller if one divides the other, as powers of ten do.
// Without this, a sum would gain digits with every term.
fn canceled(first: i128, second: i128) -> (i128, i128) {
  proved require first > 0 and second > 0
  claim result.0 > 0 and result.1 > 0 and result.0 * second == first * result.1

  if first % second == 0 { return (first / second, 1) }
  if second % first == 0 { return (1, second / first) }
  (first, second)
}

pub fn Fraction.times(self, other: Fraction) -> Fraction? {
  claim if result is some(product) {
    product.top == @top * other.top and product.bottom == @bottom * other.bottom
  }

  Fraction { top: try @top.checked_mul(other.top), bottom: try @bottom.checked_mul(other.bottom) }
}

pub fn Fraction.negated(self) -> Fraction? {
  Fraction { top: try @top.checked_mul(-1), bottom: @bottom }
}

pub fn Fraction.inverted(self) -> Fraction? {
  claim if result is some(inverse) { inverse.top * @top == inverse.bottom * @bottom }

  if @top == 0 { return none }
  if @top > 0 { return Fraction { top: @bottom, bottom: @top } }
  Fraction { top: -@bottom, bottom: try @top.checked_mul(-1) }
}

pub fn Fraction.rounded(self, how: Rounding) -> Amount? {
  claim if result is some(rounded) {
    every exact: Ratio {
      if @is_worth(exact) { exact.rounds_to(rounded, how) }
    }
  }

  claim if @is_decimal_within(room) { result is not none }

  (scale, divisor) = canceled(amount.ten_to(how.places), @bottom)
  digits = rounding.divide(try @top.checked_mul(scale), divisor, how.mode)

  // Rounding a decimal moves it by less than 1.
  prove if @is_decimal_within(room) {
    -room - 10.power(18) <= digits * 10.power(18 - how.places) <= room + 10.power(18)
  } by {
    prove 10.power(18) % @bottom == 0
    prove 10.power(18 - how.places) * 10.power(how.places) == 10.power(18)
    prove -@bottom < digits * @bottom - @top * 10.power(how.places) < @bottom
    prove -(10.power(18 - how.places))
      < digits * 10.power(18 - how.places) - @top * (10.power(18) / @bottom)
      < 10.power(18 - how.places)
  }

  spec shift = 10.power(how.places)
  prove every exact: Ratio {
    if @is_worth(exact) { how.mode.gives(digits, exact.top * shift, exact.bottom) }
  } by {
    rounding.ignores_scale(how.mode, digits, @top * scale, divisor, exact.top * shift, exact.bottom)
  }

  Amount { units: try digits.checked_mul(amount.step(how.places)) }
}

// Whether it can be written in this many decimal places with nothing lost.
pub fn Fraction.fits(self, places: Places) -> Bool {
  @rounded(Rounding { places, mode: :floor }) == @rounded(Rounding { places, mode: :ceiling })
}

// Pads to `places`. A result that runs on for six more than that ends in an ellipsis.
pub fn Fraction.pretty(self, places: Places = 0) -> Text {
  most: Places = min(places + 6, amount.max_places)
  shown = @rounded(Rounding { places: most, mode: :truncate }) else return "a very long number"
  if @fits(most) { shown.pretty(places) } else { "{shown.pretty(most)}…" }
}
