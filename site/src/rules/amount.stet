// Exact decimal numbers. No float is ever used to decide whether two values are the same.
import ./rounding { Mode }

pub const max_places = 18

// With this many digits before the point, a column of 50,000 differences adds up in an i128.
pub const max_whole_digits = 15

pub type Places = Int where 0 <= it <= max_places
pub data Rounding { places: Places, mode: Mode }

// Every amount counts in the same unit, 10^-18, so 1.5 and 1.50 are `==`.
pub data Amount { units: i128 }
pub Amount is Ordered

pub const zero = Amount { units: 0 }

const powers_of_ten: List<i128> = List.filled_by(max_places + max_whole_digits + 1, n => {
  var power: i128 = 1
  for _ in 0..n { power *= 10 }
  power
})

pub fn ten_to(exponent: Int) -> i128 {
  claim result > 0
  claim result == 10.power(exponent)

  powers_of_ten[exponent]
}

// The number of units in the last of `places` decimal places.
pub fn step(places: Places) -> i128 { ten_to(max_places - places) }

// The whole number that these digits spell, if they're all digits and it's below the limit.
pub fn number_below(limit: i128, digits: [u8]) -> i128? {
  proved require limit > 0
  spec worth = value_of_digits(digits, 10)
  claim (result is not none) == (worth < limit and every byte in digits { '0' <= byte <= '9' })
  claim if result is some(found) { found == worth }

  var number: i128 = 0
  for at, byte in digits {
    invariant number == value_of_digits(digits[..at], 10) and number < limit

    number = number * 10 + (try byte.to_digit(10))

    // More digits could only make it larger.
    proof valued_on(digits, 10, at + 1)
    if number >= limit { return none }
  }

  number
}

// `Amount.of(1250, 2)` is 12.50.
pub fn Amount.of(digits: i128, places: Places = 0) -> Amount {
  Amount { units: digits * step(places) }
}

pub fn Amount.minus(self, other: Amount) -> Amount { Amount { units: @units - other.units } }
pub fn Amount.negated(self) -> Amount { Amount { units: -@units } }
pub fn Amount.abs(self) -> Amount { Amount { units: @units.abs() } }

// Whether `rounded` has no digits past the last place, and is where the mode sends this amount.
pub spec fn Amount.rounds_to(self, rounded: Amount, how: Rounding) -> Bool {
  last_place = 10.power(18 - how.places)
  rounded.units % last_place == 0 and how.mode.gives(rounded.units / last_place, @units, last_place)
}

pub fn Amount.rounded(self, how: Rounding) -> Amount {
  claim @rounds_to(result, how)

  Amount.of(rounding.divide(@units, step(how.places), how.mode), how.places)
}

// Keeps the last `digits` digits before the point, as a COBOL field that's too small does.
pub fn Amount.wrapped(self, digits: Int) -> Amount {
  Amount { units: @units % ten_to(max_places + digits) }
}

// Moves the point right, or left if `by` is negative. It's none if a digit would be lost.
pub fn Amount.shifted(self, by: Int) -> Amount? {
  factor = ten_to(by.abs())
  if by >= 0 { return Amount { units: try @units.checked_mul(factor) } }
  if @units % factor == 0 { Amount { units: @units / factor } } else { none }
}

pub fn Amount.whole(self) -> Int? {
  if @units % step(0) == 0 { Int.of(@units / step(0)) } else { none }
}

// The fewest decimal places that it can be written in.
pub fn Amount.needed_places(self) -> Places {
  var places: Places = 0
  while @units % step(places) != 0 { places += 1 }
  places
}

// This is only for guessing and for drawing.
pub fn Amount.approximate(self) -> F64 { F64(@units) / 1e18 }

// Pads to `places` decimal places, and never drops a digit to fit them.
pub fn Amount.plain(self, places: Places = 0) -> Text {
  digits = "{@units.abs()}".pad_start(max_places + 1, '0')
  point = digits.size - max_places
  var end = digits.size
  while end > point + places and digits[end - 1] == '0' { end -= 1 }

  sign = if @units < 0 { "-" } else { "" }
  if end == point {
    "{sign}{digits[..point]}"
  } else {
    "{sign}{digits[..point]}.{digits[point..end]}"
  }
}

// The same with commas and a real minus sign, for people to read.
pub fn Amount.pretty(self, places: Places = 0) -> Text {
  plain = @abs().plain(places)
  whole_size = plain.find('.') else plain.size
  var text: Text = if @units < 0 { "−" } else { "" }
  for i in 0..plain.size {
    if 0 < i < whole_size and (whole_size - i) % 3 == 0 { text.add(",") }
    text.add(plain[i..i + 1])
  }

  text
}

pub fn Amount.signed(self, places: Places = 0) -> Text {
  if @units > 0 { "+{@pretty(places)}" } else { @pretty(places) }
}
