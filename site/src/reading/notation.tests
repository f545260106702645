fn number(cell: Str, notation: Notation = :decimal_point) -> Text? {
  notation.parse(cell)?.as_number()?.plain()
}

test "a negative amount is read however a report prints it" {
  for cell in ["-1234.5", "1,234.50-", "0001234.50CR", "(1,234.50)", "-$1,234.50", "−1234.5"] {
    expect number(cell) == "-1234.5"
  }
}

test "what isn't quite a number isn't read as one" {
  for cell in [
    "12,34", "0,123", "1.2.3", "-", ".", "--5", "-5-", "12e5", "12A", "1 2", "1.-2", "$",
  ] {
    expect number(cell) is none
  }
}

test "a number is read with all of its digits, or not at all" {
  expect number("999999999999999.999999999999999999") == "999999999999999.999999999999999999"
  expect number("0000000000000000000012") == "12"
  expect number("1000000000000000") is none
  expect number("0.0000000000000000001") is none
}

test "a number with an exponent has just one form" {
  for cell in [
    "1e5", "+1.0E+5", "1.00000000000000000000E05", "0.001E8", "1E0000000000000000000005",
  ] {
    expect number(cell) == "100000"
  }

  expect number("−1.5E−1") == "-0.15"
  for cell in [
    "01E5", ".1E5", "1.E5", "1,0E5", "1.0.0E5", "E5", "AE5", "1E", "1E+", "1E+-5", "1E5.0", "1E5E5",
    "0E1A", "1 E5", "- 1E5", "--1E5", "1E5-", "(1E5)", "$1E5", "1D5",
  ] {
    expect number(cell) is none
  }
}

test "however long an exponent is, only the value has to be in range" {
  exponent = each("", "-") + each("19", "999999999", "9".repeat(18), "9".repeat(40))
  expect number("0.0E{exponent}") == "0" and number("1.0E{exponent}") is none
}

test "an amount reads back as it was printed" (digits: i32, places: Places) {
  original = Amount.of(digits, places)
  expect Notation.decimal_point.parse_number(original.plain(places)) == (original, places)
  expect Notation.decimal_point.read(original.pretty()) == :number(original)
}

expect number("1.234,5", notation: :decimal_comma) == "1234.5"
expect number("+.5") == "0.5"
expect number("-0.00") == "0"

expect Notation.decimal_point.read("N/A") == :text("N/A")
expect Notation.decimal_point.read("") == :blank

test "a column's kind and notation come from most of its cells" {
  expect guess_kind(["20270108", "20270109", ""]) == :date
  expect guess_kind(["1.50", "2", "3", "N/A"]) == :number
  expect guess_kind(["A1", "7"]) == :text
  expect guess_notation(:number, ["1,234", "5,5"], false) == :decimal_comma
  expect guess_notation(:number, ["1,234"], false) == :decimal_point
  expect guess_notation(:number, ["1,234"], true) == :decimal_comma
  expect guess_notation(:date, ["01/02/2027", "13/02/2027"], false) == :day_first
}

expect Notation.decimal_point.usual_precision(
  List<Text>.filled(20, "1.50") + ["0.30000000000000004"]
) == Precision { least: 2, most: 2 }
