fn reading(typed: Str) -> Text {
  found = Tolerance.read(typed) catch _ { return "refused" }
  found.map(it => "{it.written} allows {it.limit.plain()}") else "none"
}

test reading {
  "0.01"    => "0.01 allows 0.01"
  ".01"     => "0.01 allows 0.01"
  "0100.50" => "100.50 allows 100.5"
  "5."      => "5 allows 5"
  ""        => "none"
  "0"       => "none"
  "00.00"   => "none"
}

test "anything but digits with one point at most is refused" {
  typed =
    each("-0.01", "1%", "0,01", "0.0.1", "a cent", ".", "+1", "-0", "1e2", "1,000", "1 0", "٥")
  expect reading(typed) == "refused"
}

test "a tolerance can have more digits than a number can, and is never rounded up" {
  expect reading("0.0099999999999999999") == "0.0099999999999999999 allows 0.009999999999999999"
  expect reading("0.0000000000000000009") == "0.0000000000000000009 allows 0"

  largest = Amount { units: amount.ten_to(amount.max_whole_digits + amount.max_places) - 1 }
  expect Tolerance.read("9".repeat(60))?.allows(largest.minus(largest.negated())) == true
}

test "a tolerance allows itself either way, and not a unit more" (cents: u32) {
  limit = Amount.of(i128(cents) + 1, 2)
  found = Tolerance.read(limit.plain(2)) else panic("it isn't zero")
  beyond = Amount { units: limit.units + 1 }
  expect found.allows(limit) and found.allows(limit.negated())
  expect not found.allows(beyond) and not found.allows(beyond.negated())
}
