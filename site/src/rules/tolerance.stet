// How far apart two numbers may be for the analyst's sign-off to allow it.
import ./amount { Amount }

// `written` is for people, and has all the digits that she gave. `limit` has those that matter.
pub data Tolerance { written: Text, limit: Amount }

pub data NotATolerance {}

// No two numbers in an output are this far apart, so any larger whole part allows just the same.
const widest = amount.ten_to(amount.max_whole_digits + 1)

// Reads digits with one point at most. Nothing, or zero, is no tolerance.
pub fn Tolerance.read(typed: Str) -> Tolerance? {
  spec before = typed.cut('.').0
  spec after = typed.cut('.').1 else ""
  claim succeeds
    == (typed != "."
      and (every byte in before.bytes { '0' <= byte <= '9' })
      and every byte in after.bytes { '0' <= byte <= '9' })
  claim if succeeds {
    (result is none) == every byte in typed.bytes { byte == '0' or byte == '.' }
  }

  claim if succeeds and result is some(found) { found.limit.units == units_of(before, after) }

  // It never allows more than she typed, however many digits that has.
  claim if succeeds and result is some(found) { is_at_most(found.limit.units, before, after) }

  (whole, after_point) = typed.cut('.')
  fraction = after_point else ""
  if typed == "." or not are_digits(whole) or not are_digits(fraction) { fail NotATolerance {} }
  if typed.bytes.all(byte => byte is '0' | '.') { return none }
  Tolerance { written: tidied(whole, fraction), limit: limit_of(whole, fraction) }
}

// An amount counts in units of 10^-18.
spec fn units_of(whole: [u8], fraction: [u8]) -> Int {
  places = min(fraction.size, 18)
  min(value_of_digits(whole, 10), 10.power(16)) * 10.power(18)
    + value_of_digits(fraction[..places], 10) * 10.power(18 - places)
}

spec fn is_at_most(units: Int, whole: [u8], fraction: [u8]) -> Bool {
  scale = 10.power(fraction.size)
  units * scale
    <= (value_of_digits(whole, 10) * scale + value_of_digits(fraction, 10)) * 10.power(18)
}

// Dropping the later digits of a fraction never makes it larger.
proof fn dropping_digits(digits: [u8], kept: Int) {
  require 0 <= kept <= digits.size
  claim value_of_digits(digits[..kept], 10) * 10.power(digits.size - kept)
    <= value_of_digits(digits, 10)

  if kept < digits.size { dropping_digits(digits[..digits.size - 1], kept) }
}

proof fn cut_short_is_no_more(whole: [u8], fraction: [u8]) {
  claim is_at_most(units_of(whole, fraction), whole, fraction)

  places = min(fraction.size, 18)
  dropping_digits(fraction, places)
  power_of_sum(10, 18 - places, fraction.size)
  power_of_sum(10, 18, fraction.size - places)
  prove value_of_digits(fraction[..places], 10) * 10.power(18 - places) * 10.power(fraction.size)
    <= value_of_digits(fraction, 10) * 10.power(18)
}

fn are_digits(text: [u8]) -> Bool { text.all(byte => byte.is_digit()) }

fn tidied(whole: Str, fraction: Str) -> Text {
  digits = whole.trim_start_chars(ascii_set("0")).pad_start(1, '0')
  if fraction.is_empty() { digits } else { "{digits}.{fraction}" }
}

// A difference has 18 places at most, so any later digits can't bring one more within the limit.
fn limit_of(whole: [u8], fraction: [u8]) -> Amount {
  proved require are_digits(whole) and are_digits(fraction)
  claim result.units == units_of(whole, fraction) and is_at_most(result.units, whole, fraction)

  kept = fraction[..min(fraction.size, amount.max_places)]
  ones = amount.number_below(widest, whole) else widest
  decimals = amount.number_below(amount.ten_to(kept.size), kept) else panic("they're all digits")
  proof cut_short_is_no_more(whole, fraction)
  Amount { units: Amount.of(ones).units + Amount.of(decimals, kept.size).units }
}

pub fn Tolerance.allows(self, gap: Amount) -> Bool { gap.abs() <= @limit }
