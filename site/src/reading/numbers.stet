// The grammar of numbers, as mainframes and their replacements print them.
import ../rules/amount { Amount, Places }

pub table Mark | decimal: u8 | between_groups: Str {
  point        | '.'         | ","
  comma        | ','         | "."
}

// `places` is how many decimal places it was printed with.
pub data PrintedNumber { value: Amount, places: Places, has_exponent: Bool = false }

pub fn parse(mark: Mark, cell: Str) -> PrintedNumber? {
  parse_in_full(mark, cell) else parse_with_exponent(mark, cell)
}

fn parse_in_full(mark: Mark, cell: Str) -> PrintedNumber? {
  (is_negative, unsigned) = split_sign(cell)
  (whole, after_point) = (unsigned.strip_prefix("$") else unsigned).cut(mark.decimal)
  fraction = after_point else ""
  ungrouped = try without_groups(whole, mark.between_groups)
  places = try Places.of(fraction.size)
  if ungrouped.is_empty() and fraction.is_empty() { return none }
  if not fraction.bytes.all(byte => byte.is_digit()) { return none }

  units = try small_number(ungrouped, amount.max_whole_digits)
  decimals = try small_number(fraction, amount.max_places)
  magnitude = Amount.of(i128(units) * amount.ten_to(places) + decimals, places)
  PrintedNumber { value: if is_negative { magnitude.negated() } else { magnitude }, places }
}

// Such as -1.25E+7. There's just one digit before the point, since 12E3 is likelier to be a code.
fn parse_with_exponent(mark: Mark, cell: Str) -> PrintedNumber? {
  letter = try cell.bytes.find_where(byte => byte is 'E' | 'e')
  (sign, mantissa) = split_leading_sign(cell[..letter])
  (whole, after_point) = mantissa.cut(mark.decimal)
  if whole.size != 1 or after_point == "" { return none }
  digits = whole + (after_point else "")

  (direction, exponent) = split_leading_sign(cell[letter + 1..])
  if exponent.is_empty() or not exponent.bytes.all(byte => byte.is_digit()) { return none }

  // An exponent that's too long to hold puts every number out of range, except for zero.
  power = small_number(exponent, 18).map(size => direction * size)
  var units: i128 = 0
  for at, byte in digits.bytes {
    digit = try byte.to_digit(10)
    if digit == 0 { continue }
    place = (try power) - at
    if place >= amount.max_whole_digits or place < -amount.max_places { return none }
    units += amount.ten_to(amount.max_places + place) * digit
  }

  places = (digits.size - 1 - (power else 0)).clamp(0, amount.max_places)
  PrintedNumber { value: Amount { units: units * sign }, places, has_exponent: true }
}

// The sign is 1 or -1.
fn split_leading_sign(text: Str) -> (Int, Str) {
  if (text.strip_prefix("-") else text.strip_prefix("−")) is some(rest) { return (-1, rest) }
  (1, text.strip_prefix("+") else text)
}

// A negative amount may be written -5, 5-, 5CR or (5).
fn split_sign(cell: Str) -> (Bool, Str) {
  if cell.strip_prefix("(")?.strip_suffix(")") is some(inner) { return (true, inner.trim()) }
  for minus in ["-", "−"] {
    if cell.strip_prefix(minus) is some(rest) { return (true, rest.trim()) }
  }

  for minus in ["-", "CR"] {
    if cell.strip_suffix(minus) is some(rest) { return (true, rest.trim()) }
  }

  (false, cell.strip_prefix("+") else cell.strip_suffix("+") else cell)
}

// Groups have to be of three digits, so that 12,34 isn't taken for 1234.
fn without_groups(whole: Str, mark: Str) -> Text? {
  if not whole.contains(mark) { return whole }
  groups = whole.split_text(mark).list()
  is_grouped = 1 <= groups[0].size <= 3 and groups[0] != "0" and groups[1..].all(it => it.size == 3)
  if is_grouped { groups.join("") } else { none }
}

// Zeros in front don't count toward `max_digits`, which is at most 18.
fn small_number(digits: Str, max_digits: Int) -> Int? {
  var number = 0, significant = 0
  for byte in digits.bytes {
    digit = try byte.to_digit(10)
    if number > 0 or digit > 0 { significant += 1 }
    if significant > max_digits { return none }
    number = number * 10 + digit
  }

  number
}
