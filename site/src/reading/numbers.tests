// How numbers are read, written out or with an exponent.
import test_tabs
import ../results/balances
import ../rules/run { Side }
import ../search/analysis { Analysis }
import ../testing/runs { analyzed, case_of, run_of }
import ../testing/scenes { headline, open_with, rows, show }
import ./notation { Notation }
import ./precision { Precision }
import ./sources { Treatment }

fn number(cell: Str, written_in: Notation = :decimal_point) -> Text? {
  written_in.parse(cell)?.as_number()?.plain()
}

test "a negative amount is read however a report prints it" {
  for cell in ["-1234.5", "1,234.50-", "0001234.50CR", "(1,234.50)", "-$1,234.50", "−1234.5"] {
    expect number(cell) == "-1234.5"
  }
}

test "what isn't quite a number isn't read as one" {
  for cell in [
    "12,34", "0,123", "1.2.3", "-", ".", "--5", "-5-", "12e5", "12A", "1 2", "1.-2", "$",
  ] {
    expect number(cell) is none
  }
}

test "a number is read with all of its digits, or not at all" {
  expect number("999999999999999.999999999999999999") == "999999999999999.999999999999999999"
  expect number("0000000000000000000012") == "12"
  expect number("1000000000000000") is none
  expect number("0.0000000000000000001") is none
}

test "a number with an exponent has just one form" {
  for cell in [
    "1e5", "+1.0E+5", "1.00000000000000000000E05", "0.001E8", "1E0000000000000000000005",
  ] {
    expect number(cell) == "100000"
  }

  expect number("−1.5E−1") == "-0.15"
  for cell in [
    "01E5", ".1E5", "1.E5", "1,0E5", "1.0.0E5", "E5", "AE5", "1E", "1E+", "1E+-5", "1E5.0", "1E5E5",
    "0E1A", "1 E5", "- 1E5", "--1E5", "1E5-", "(1E5)", "$1E5", "1D5",
  ] {
    expect number(cell) is none
  }
}

test "however long an exponent is, only the value has to be in range" {
  exponent = each("", "-") + each("19", "999999999", "9".repeat(18), "9".repeat(40))
  expect number("0.0E{exponent}") == "0" and number("1.0E{exponent}") is none
}

test "an amount reads back as it was printed" (digits: i32, places: Places) {
  original = Amount.of(digits, places)
  expect parse(:point, original.plain(places)) == PrintedNumber { value: original, places }
  expect Notation.decimal_point.read(original.pretty()) == :number(original)
}

expect number("1.234,5", written_in: :decimal_comma) == "1234.5"
expect number("+.5") == "0.5"
expect number("-0.00") == "0"

expect Notation.decimal_point.read("N/A") == :text("N/A")
expect Notation.decimal_point.read("") == :blank

expect Notation.decimal_point.precision_in(List<Text>.filled(20, "1.50") + ["0.30000000000000004"])
  == Precision { least: 2, most: 2 }

test "amounts with exponents are compared and added up as numbers, unasked" with test_tabs {
  tab = open_with(
    "id,bal 1,10000000.00 2,0.0001 3,0.00 4,-12345678.90 5,25000000.00 6,5.00",
    "id,bal 1,1.0E7 2,1.0e-4 3,0E-8 4,-1.23456789E+7 5,2.500000001E7 6,5.0",
  )
  expect headline(tab) == "1 unexplained"

  // The column is shown to four places, as 0.0001 needs.
  show(tab, "Unexplained")
  expect rows(tab, ".cells") == ["5 | 25,000,000.0000 | 25,000,000.0100 | +0.0100"]
  show(tab, "Totals")
  expect rows(tab, ".sums")[0].starts_with("bal | 22,654,326.1001 | 22,654,326.1101 | +0.0100 |")
}

fn agree(legacy: Str, replacement: Str, treatment: Treatment) -> Bool {
  paired = run_of("id|bal 1|{legacy}", "id|bal 1|{replacement}", treatments: [
    ("id", :identifier),
    ("bal", treatment),
  ])
  paired.mismatches.is_empty()
}

test agree {
  "9.99999999999999E14", "999999999999999", :number => true
  "1E-18", "0.000000000000000001", :number          => true
  "1,5E3", "1500,00", :number                       => true
  "12E3", "12000", :number                          => false
  "1E15", "0", :number                              => false
  "1E-19", "0", :number                             => false
  "1E999999999", "0", :number                       => false
  "1E2", "100", :text                               => false
}

type Digit = Int where 0 <= it <= 9
type Mantissa = List<Digit> where 1 <= it.size <= 24
type Power = Int where -24 <= it <= 24

// Moves the point by hand, and drops the zeros at the end of the fraction.
fn written_out(digits: Str, power: Power, mark: Str) -> Text {
  padded = "0".repeat(24) + digits + "0".repeat(24)
  point = 25 + power
  var end = padded.size
  while end > point and padded[end - 1] == '0' { end -= 1 }
  "{padded[..point]}{mark}{padded[point..end]}"
}

test "a cell with an exponent is a number just when it would be written out, and the same one" (
  mantissa: Mantissa,
  power: Power,
) {
  (written_in, mark) = each((Notation.decimal_point, "."), (Notation.decimal_comma, ","))
  sign = each("", "+", "-")
  digits = mantissa.map(digit => "{digit}").join("")
  fraction = if digits.size == 1 { "" } else { "{mark}{digits[1..]}" }
  exponent = each("E{power}", "e{if power < 0 { "-" } else { "+" }}{power.abs().zero_pad(3)}")
  expect written_in.parse("{sign}{digits[..1]}{fraction}{exponent}")
    == written_in.parse("{sign}{written_out(digits, power, mark)}")
}

// A system may keep an amount's zeros at the end, drop them, or add more to fill a field.
type Zeros = kept | dropped | added

// `written` is an amount in full, such as -120.50.
fn with_exponent(written: Str, zeros: Zeros) -> Text {
  (whole, fraction) = written.replace("-", "").cut('.')
  digits = whole + (fraction else "")
  first = digits.bytes.find_where(byte => byte != '0') else 0
  rest = digits[first + 1..].pad_end(if zeros == :added { 16 } else { 0 }, '0')
  sign = if written.starts_with("-") { "-" } else { "" }
  point = if rest.is_empty() { "" } else { "." }
  "{sign}{digits[first..first + 1]}{point}{rest}E{whole.size - 1 - first}"
}

type Usage = Int where 0 <= it <= 999_999_999
data Bill { usage: Usage, credit: i32, is_truncated: Bool, has_lost_sign: Bool }
type Bills = List<Bill> where 1 <= it.size <= 6

// `spell` is given each amount in full.
fn output(bills: [Bill], side: Side, zeros: Zeros, spell: fn(Str) -> Text) -> Text {
  var text = "id,usage,rate,charge,credit,total"
  for id, bill in bills {
    is_new = side == :replacement
    charge = (bill.usage * 1437 + (if is_new and bill.is_truncated { 0 } else { 50 })) / 100
    credit = if is_new and bill.has_lost_sign { Int(bill.credit).abs() } else { Int(bill.credit) }
    amounts: List<(Int, Places)> = [
      (bill.usage, 0),
      (1437, 4),
      (charge, 2),
      (credit, 2),
      (charge + credit, 2),
    ]
    text.add("\n{id}")
    for (digits, places) in amounts {
      text.add(
        ",{spell(Amount.of(digits, places).plain(if zeros == :dropped { 0 } else { places }))}"
      )
    }
  }

  text
}

// The output on one side is printed by `spell`, and the other is plain.
fn examined(bills: [Bill], side: Side, zeros: Zeros, spell: fn(Str) -> Text) -> Analysis {
  own = output(bills, side, zeros, spell)
  other = output(bills, side.other(), :kept, written => written)
  analyzed(if side == :legacy { case_of(own, other) } else { case_of(other, own) })
}

test "a run is compared, added up and explained alike, with exponents or written out" (
  bills: Bills,
  side: Side,
  zeros: Zeros,
) {
  plain = examined(bills, side, zeros, written => written)
  found = examined(bills, side, zeros, written => with_exponent(written, zeros))
  expect found.run.mismatches == plain.run.mismatches
  expect found.run.columns == plain.run.columns
  expect balances.of_columns(found.run) == balances.of_columns(plain.run)
  expect found.formulas == plain.formulas and found.findings == plain.findings
}
