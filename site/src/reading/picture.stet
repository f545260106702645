// A field's picture, such as S9(3)V99, and the number that it makes of the field's characters.
import ../rules/amount { Amount, Places }
import ../rules/value { Value }
import ./picture_spec

const spaces = ascii_set(" ")

// A picture with S or V. `places` of its `digits` are after the V.
pub data Numeric { digits: Size, places: Size, is_signed: Bool }
  where 0 < digits and places <= digits

// Xs, or 9s alone, only give a field's width.
pub type Picture = plain(width: Size) | numeric(Numeric)

pub fn Picture.parse(word: Str) -> Picture? {
  upper = word.upper_ascii()
  if (width_of(upper, 'X') else width_of(upper, '9')) is some(width) and width > 0 {
    return :plain(width)
  }

  (whole, fraction) = upper.trim_prefix("S").cut('V')
  places = try width_of(fraction else "", '9')
  digits = try Size.of((try width_of(whole, '9')) + places)
  if digits == 0 { return none }
  :numeric(Numeric { digits, places, is_signed: upper.starts_with("S") })
}

// How many of `symbol` this stands for, as 99(3) does for four. It's none if it has anything else.
fn width_of(symbols: Str, symbol: u8) -> Size? {
  var rest = symbols, width: Size = 0
  while not rest.is_empty() {
    if rest[0] != symbol { return none }
    rest = rest[1..]
    var count = 1
    if rest.strip_prefix("(") is some(bracketed) {
      (inside, after) = bracketed.cut(')')
      (count, rest) = (try inside.bytes.parse_digits(10), try after)
    }

    if count == 0 { return none }
    width = try Size.of(try count.checked_add(width))
  }

  width
}

pub fn Picture.width(self) -> Size {
  match self {
    :plain(width) => width
    :numeric(numeric) => numeric.digits
  }
}

pub fn Picture.as_numeric(self) -> Numeric? {
  if self is :numeric(numeric) { numeric } else { none }
}

// A field's characters without their padding. A space in front of a number isn't padding.
pub fn Picture.cell(self, characters: Str) -> Text {
  if self is :plain(_) { characters.trim() } else { characters.trim_end_chars(spaces) }
}

// `cell` is the field without the spaces at its end, so a short one had a space for a digit.
pub fn Numeric.read(self, cell: Str) -> Value {
  claim picture_spec.gives(self, cell, result)

  if cell.is_empty() { return :blank }
  if @number_in(cell) is some(number) { :number(number) } else { :text(cell) }
}

// The cell as an output with commas would have it, such as -12.50 for 0125}.
pub fn Numeric.written_out(self, cell: Str) -> Text {
  number = @number_in(cell) else return cell
  number.plain(@places)
}

// The digits of a whole number that isn't negative, with any zeros in front, as a date needs them.
pub fn Numeric.bare_digits(self, cell: Str) -> Text? {
  number = try @number_in(cell)
  if @places > 0 or number < amount.zero { return none }
  number.plain().pad_start(@digits, '0')
}

fn Numeric.number_in(self, cell: [u8]) -> Amount? {
  claim (result is not none) == picture_spec.is_number(self, cell)
  claim if result is some(number) { number.units == picture_spec.units(self, cell) }

  if cell.size != @digits { return none }
  places = try Places.of(@places)
  last = cell[cell.size - 1]
  if not @is_signed and not last.is_digit() { return none }
  (is_negative, last_digit) = try unpunched(last)

  limit = amount.ten_to(amount.max_whole_digits + places)
  magnitude = (try amount.number_below(limit, cell[..cell.size - 1])) * 10 + last_digit
  if magnitude >= limit { return none }
  Amount.of(if is_negative { -magnitude } else { magnitude }, places)
}

// Whether a field's last character makes it negative, and the digit that it stands for.
fn unpunched(last: u8) -> (Bool, Int)? {
  match last {
    '0'..='9' => (false, Int(last - '0'))
    '{' => (false, 0)
    'A'..='I' => (false, Int(last - 'A') + 1)
    '}' => (true, 0)
    'J'..='R' => (true, Int(last - 'J') + 1)
    else => none
  }
}
