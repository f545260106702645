// What each slip does, in whole numbers of any size. This calls none of the code that it checks.
import time
import unicode
import ./amount { Amount }
import ./slip { Slip }
import ./value { Value }

// The units in the number 1.
const one = 1_000_000_000_000_000_000

// Whether the slip can happen to this value.
pub spec fn can_strike(slip: Slip, value: Value) -> Bool {
  match (slip, value) {
    (:blank_as_zero, :blank) => true
    (:rounded(_) | :sign_lost | :sign_flipped | :negative_as_zero | :overflowed(_), :number(_)) =>
      true
    (:point_shifted(by), :number(number)) if by < 0 => number.units % 10.power(-by) == 0
    (:point_shifted(by), :number(number)) =>
      i128.min_value() <= number.units * 10.power(by) <= i128.max_value()
    (:century_guessed(_) | :century_dropped, :number(number)) =>
      number.units % one == 0 and 1900 * one <= number.units <= 2199 * one
    (:century_guessed(_) | :century_dropped, :date(date)) =>
      (date.month, date.day) != (2, 29) or year_after(slip, date.year) != 1900
    (:day_month_swapped, :date(date)) => date.day <= 12
    (:cut_short(_) | :upper_cased, :text(_)) => true
    (:zeros_dropped, :text(text)) => any byte in text.bytes { byte != '0' }
    else => false
  }
}

// Whether the slip turns one value into the other.
pub spec fn turns(slip: Slip, value: Value, spoiled: Value) -> Bool {
  match (value, spoiled) {
    (:blank, :number(to)) => slip == :blank_as_zero and to.units == 0
    (:number(from), :number(to)) => turns_number(slip, from, to)
    (:date(from), :date(to)) => turns_date(slip, from, to)
    (:text(from), :text(to)) => turns_text(slip, from, to)
    else => false
  }
}

spec fn turns_number(slip: Slip, from: Amount, to: Amount) -> Bool {
  match slip {
    :rounded(how) => from.rounds_to(to, how)
    :sign_lost => to.units == max(from.units, -from.units)
    :sign_flipped => to.units + from.units == 0
    :negative_as_zero => to.units == max(from.units, 0)
    :overflowed(digits) => to.units == from.units % 10.power(18 + digits)
    :point_shifted(by) if by < 0 => to.units * 10.power(-by) == from.units
    :point_shifted(by) => to.units == from.units * 10.power(by)
    :century_guessed(_) | :century_dropped => to.units == year_after(slip, from.units / one) * one
    else => false
  }
}

spec fn turns_date(slip: Slip, from: time.Date, to: time.Date) -> Bool {
  match slip {
    :day_month_swapped => to.year == from.year and to.month == from.day and to.day == from.month
    :century_guessed(_) | :century_dropped =>
      to.year == year_after(slip, from.year) and to.month == from.month and to.day == from.day
    else => false
  }
}

// Of the hundred years that the slip can print, the one that ends in the same two digits.
spec fn year_after(slip: Slip, year: Int) -> Int {
  first = if slip is :century_guessed(pivot) { 1900 + pivot } else { 0 }
  first + (year - first).floor_mod(100)
}

spec fn turns_text(slip: Slip, from: Str, to: Str) -> Bool {
  match slip {
    :cut_short(size) => any kept: Text { is_start_of(from, kept, size) and to == kept.trim() }
    :upper_cased => to == unicode.upper(from)
    :zeros_dropped => from.ends_with(to)
      and not to.starts_with("0")
      and every at in 0..from.size - to.size { from[at] == '0' }
    else => false
  }
}

// Whether `kept` is the first `size` characters of the text, or all that it has.
pub spec fn is_start_of(text: Str, kept: Str, size: Size) -> Bool {
  characters = utf8_chars(text)
  utf8_chars(kept) == characters[..min(size, characters.size)]
}
