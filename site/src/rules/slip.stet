// The things that a system can do to a single value on its way through.
import time
import unicode
import ./amount { Amount, Rounding }
import ./slip_spec
import ./value { Value }

pub type Digits = Int where 1 <= it <= amount.max_whole_digits
pub type Shift = Int where -6 <= it <= 6

// Two-digit years below the pivot are put in the 2000s, and the rest in the 1900s.
pub type Pivot = Int where 0 <= it <= 100

pub type Slip =
  | rounded(Rounding)
  | sign_lost
  | sign_flipped
  | negative_as_zero
  | blank_as_zero
  | overflowed(Digits)
  | point_shifted(Shift)
  | century_guessed(Pivot)
  | century_dropped
  | day_month_swapped
  | cut_short(Size)
  | upper_cased
  | zeros_dropped

// It's none if the slip can't happen to this kind of value.
pub fn Slip.apply(self, value: Value) -> Value? {
  claim (result is not none) == slip_spec.can_strike(self, value)
  claim if result is some(spoiled) { slip_spec.turns(self, value, spoiled) }

  match value {
    :blank => if self == :blank_as_zero { :number(amount.zero) } else { none }
    :number(number) => :number(try @apply_to_number(number))
    :date(date) => :date(try @apply_to_date(date))
    :text(text) => :text(try @apply_to_text(text))
  }
}

fn Slip.apply_to_number(self, number: Amount) -> Amount? {
  match self {
    :rounded(how) => number.rounded(how)
    :sign_lost => number.abs()
    :sign_flipped => number.negated()
    :negative_as_zero => if number < amount.zero { amount.zero } else { number }
    :overflowed(digits) => number.wrapped(digits)
    :point_shifted(by) => number.shifted(by)
    :century_guessed(_) | :century_dropped =>
      Amount.of(try @apply_to_year(try year_in(:number(number))))
    else => none
  }
}

fn Slip.apply_to_date(self, date: time.Date) -> time.Date? {
  if self == :day_month_swapped { return time.Date.of(date.year, date.day, date.month) }
  time.Date.of(try @apply_to_year(date.year), date.month, date.day)
}

fn Slip.apply_to_year(self, year: Int) -> Int? {
  match self {
    :century_guessed(pivot) => year % 100 + (if year % 100 < pivot { 2000 } else { 1900 })
    :century_dropped => year % 100
    else => none
  }
}

fn Slip.apply_to_text(self, text: Str) -> Text? {
  match self {
    :cut_short(size) => first_characters(text, size).trim()
    :upper_cased => unicode.upper(text)
    :zeros_dropped => text[(try text.bytes.find_where(byte => byte != '0'))..]
    else => none
  }
}

fn first_characters(text: Str, count: Size) -> Text {
  claim slip_spec.is_start_of(text, result, count)

  var kept = "", left = count
  for character in text.chars {
    invariant utf8_chars(kept) + utf8_chars(_rest) == utf8_chars(text)
    invariant utf8_chars(kept).size + left == count

    if left == 0 { break }
    kept.push_char(character)
    left -= 1
  }

  kept
}

// A date's year, or a whole number that could be one.
pub fn year_in(value: Value) -> Int? {
  if value is :date(date) { return date.year }
  whole = try value.as_number()?.whole()
  if 1900 <= whole <= 2199 { whole } else { none }
}
