import ./rounding { Mode }

fn rounded_by_each_mode(thousandths: Int) -> Text {
  Mode.all
    .map(mode => Amount.of(thousandths, 3).rounded(Rounding { places: 2, mode }).plain(2))
    .join(" ")
}

test "each mode breaks a tie in its own way" {
  expect rounded_by_each_mode(1125) == "1.13 1.12 1.12 1.12 1.13 1.12 1.13 1.13"
  expect rounded_by_each_mode(1135) == "1.14 1.13 1.14 1.13 1.14 1.13 1.14 1.14"
  expect rounded_by_each_mode(-1125) == "-1.13 -1.12 -1.12 -1.12 -1.12 -1.13 -1.13 -1.12"
}

test "away from a tie, the half modes agree" {
  expect rounded_by_each_mode(1124) == "1.12 1.12 1.12 1.12 1.12 1.12 1.13 1.13"
  expect rounded_by_each_mode(-6) == "-0.01 0.00 -0.01 -0.01 -0.01 -0.01 -0.01 0.00"
}

expect Amount.of(150, 2) == Amount.of(15, 1)
expect Amount.of(-1234567, 2).wrapped(4) == Amount.of(-234567, 2)
expect Amount.of(1234, 2).shifted(2) == Amount.of(1234)
expect Amount.of(1234).shifted(-2) == Amount.of(1234, 2)
expect Amount.of(1, 18).shifted(-1) is none
expect Amount.of(20490, 1).whole() == 2049
expect Amount.of(20491, 1).whole() is none

expect Amount.of(12345, 3).plain(2) == "12.345"
expect Amount.of(-5, 1).plain(2) == "-0.50"
expect Amount.of(100).plain() == "100"
expect Amount.of(-123456789, 2).pretty(2) == "−1,234,567.89"
expect Amount.of(123456, 3).signed() == "+123.456"
expect zero.signed(2) == "0.00"

test "the powers of ten are right" {
  for n in 0..=max_places + max_whole_digits { expect "{ten_to(n)}" == "1" + "0".repeat(n) }
}
