fn value(picture: Str, cell: Str) -> Value {
  (Picture.parse(picture)?.as_numeric() else panic("that picture has no S or V")).read(cell)
}

test Picture.parse {
  "X"            => some(:plain(1))
  "xX(03)x"      => some(:plain(5))
  "9(4)"         => some(:plain(4))
  "X(999999999)" => some(:plain(999_999_999))
  "S9(3)V99"     => some(:numeric(Numeric { digits: 5, places: 2, is_signed: true }))
  "v9(4)"        => some(:numeric(Numeric { digits: 4, places: 4, is_signed: false }))
  "99V"          => some(:numeric(Numeric { digits: 2, places: 0, is_signed: false }))
  "s9"           => some(:numeric(Numeric { digits: 1, places: 0, is_signed: true }))
}

test "any other picture is refused" {
  for word in "ZZZ9.99 X9 SX 9S SS9 9V9V9 S V SV A 9P 9(0) 9() 9(3 9(-1) (3) 9(2)(3) V(2)9".words() {
    expect Picture.parse(word) is none
  }

  expect Picture.parse("X({"9".repeat(each(18, 30))})") is none
}

test "the last digit may carry the sign" {
  for (cell, cents) in [
    ("0125\{", 1250),
    ("01250", 1250),
    ("0125I", 1259),
    ("0125}", -1250),
    ("0125R", -1259),
    ("0000}", 0),
  ] {
    expect value("S9(3)V99", cell) == :number(Amount.of(cents, 2))
  }
}

test "any other non-digit leaves a field as text" {
  for cell in ["0125-", "012.5", "01}50", "0125r", " 1250", "012", "0125S", "012é"] {
    expect value("S9(3)V99", cell) == :text(cell)
  }

  expect value("9(3)V99", "0125}") == :text("0125}")
  expect value("S9(3)V99", "") == :blank
}

test "a field can have 15 digits before its point and 18 after" {
  expect value("S9(16)V99", "00000000000000125}") == :number(Amount.of(-1250, 2))
  expect value("S9(16)V99", "10000000000000125}") == :text("10000000000000125}")
  expect value("S9(15)V9(18)", "{"9".repeat(32)}R").plain(0) == "-{"9".repeat(15)}.{"9".repeat(18)}"
  expect value("V9(19)", "1".repeat(19)) is :text(_)
  expect value("S9(60)", "9".repeat(60)) is :text(_)
}

test "an amount reads back as the mainframe punched it" (digits: i32, places: Places) {
  padded = Int(digits).abs().zero_pad(20)
  last = Int(digits).abs() % 10
  punches = if digits < 0 { "}JKLMNOPQR" } else { "\{ABCDEFGHI" }
  numeric = Numeric { digits: 20, places, is_signed: true }
  expect numeric.read(padded[..19] + punches[last..last + 1]) == :number(Amount.of(digits, places))
}
