// What a field with S or V is worth. Keep this apart from picture.stet, which it checks.
import ../rules/value { Value }
import ./picture { Numeric }

// Each has the characters for 0 to 9, in order.
const unsigned = "0123456789"
const positive = "\{ABCDEFGHI"
const negative = "}JKLMNOPQR"

// A field is exactly its number, or a blank, or text as printed.
pub spec fn gives(numeric: Numeric, cell: Str, value: Value) -> Bool {
  match value {
    :blank => cell.size == 0
    :number(number) => is_number(numeric, cell) and number.units == units(numeric, cell)
    :text(text) => text == cell and cell.size > 0 and not is_number(numeric, cell)
    :date(_) => false
  }
}

// Like any other number, it can have 15 digits before its point and 18 after.
pub spec fn is_number(numeric: Numeric, cell: [u8]) -> Bool {
  last = cell.last() else return false
  cell.size == numeric.digits
    and (every byte in cell[..cell.size - 1] { '0' <= byte <= '9' })
    and (unsigned.has(last) or (numeric.is_signed and (positive.has(last) or negative.has(last))))
    and numeric.places <= 18
    and magnitude(cell) < 10.power(15 + numeric.places)
}

// An amount counts in units of 10^-18.
pub spec fn units(numeric: Numeric, cell: [u8]) -> Int {
  sign = if cell.last() is some(last) and negative.has(last) { -1 } else { 1 }
  sign * magnitude(cell) * 10.power(max(0, 18 - numeric.places))
}

spec fn magnitude(cell: [u8]) -> Int {
  last = cell.last() else return 0
  digit = unsigned.find(last) else positive.find(last) else negative.find(last) else 0
  value_of_digits(cell[..cell.size - 1], 10) * 10 + digit
}
