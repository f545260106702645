// How far apart two numbers may be for the analyst's sign-off to allow it.
import ./amount { Amount }

// `written` is for people, and has all the digits that she gave. `limit` has those that matter.
pub data Tolerance { written: Text, limit: Amount }

pub data NotATolerance {}

// No two numbers in an output are this far apart, so any larger whole part allows just the same.
const widest = amount.ten_to(amount.max_whole_digits + 1)

// Reads digits with one point at most. Nothing, or zero, is no tolerance.
pub fn Tolerance.read(typed: Str) -> Tolerance? {
  (whole, after_point) = typed.cut('.')
  fraction = after_point else ""
  if typed == "." or not are_digits(whole) or not are_digits(fraction) { fail NotATolerance {} }
  if typed.bytes.all(byte => byte is '0' | '.') { return none }
  Tolerance { written: tidied(whole, fraction), limit: limit_of(whole, fraction) }
}

fn are_digits(text: [u8]) -> Bool { text.all(byte => byte.is_digit()) }

fn tidied(whole: Str, fraction: Str) -> Text {
  digits = whole.trim_start_chars(ascii_set("0")).pad_start(1, '0')
  if fraction.is_empty() { digits } else { "{digits}.{fraction}" }
}

// A difference has 18 places at most, so any later digits can't bring one more within the limit.
fn limit_of(whole: [u8], fraction: [u8]) -> Amount {
  kept = fraction[..min(fraction.size, amount.max_places)]
  ones = amount.number_below(widest, whole) else widest
  decimals = amount.number_below(amount.ten_to(kept.size), kept) else panic("they're all digits")
  Amount { units: Amount.of(ones).units + Amount.of(decimals, kept.size).units }
}

pub fn Tolerance.allows(self, gap: Amount) -> Bool { gap.abs() <= @limit }
