import ../testing/runs { differences, run_of }

test "records are paired by identifier, and columns by name, in any order" {
  paired =
    run_of("ACCT-NO,LATE-FEE,PLAN 001,1.50,A 002,2.00-,B", "plan,lateFee,acctNo C,-2,2 A,1.51,1")
  expect differences(paired) == ["001 lateFee: 1.50 ≠ 1.51", "002 plan: B ≠ C"]
}

test "errors that cancel in the total are each a mismatch" {
  paired = run_of("id,fee 1,1.00 2,2.00", "id,fee 1,1.01 2,1.99")
  expect differences(paired) == ["1 fee: 1.00 ≠ 1.01", "2 fee: 2.00 ≠ 1.99"]
}

test "a difference in the eighteenth place is a mismatch" {
  expect run_of("id,fee 1,0.3", "id,fee 1,0.300000000000000001").mismatches.size == 1
}

test "a blank isn't a zero" {
  expect differences(run_of("id,fee 1,0.00 2,1.00", "id,fee 1, 2,1.00")) == ["1 fee: 0.00 ≠ blank"]
}

test "a record with no partner is kept as a stray, and so is a repeat" {
  paired = run_of("id,fee 1,1.0 2,2.0 3,3.0 5,5.0", "id,fee 4,4.0 1,1.0 3,3.0 3,3.5 5,5.0")
  expect paired.records.map(it => it.label) == ["1", "3", "5"]
  expect paired.strays.map(it => "{it.side.label} {it.printed.join(",")}")
    == ["Old 2,2.0", "New 4,4.0", "New 3,3.5"]
  expect paired.mismatches.is_empty()
}

test "with nothing to identify them, records are paired by position" {
  paired = run_of("fee 1.5 2.5 3.5", "fee 1.5 2.6")
  expect differences(paired) == ["Record 2 fee: 2.5 ≠ 2.6"]
  expect paired.strays.map(it => it.label) == ["Record 3"]
}

test "a column that one output lacks is lent to it, and never differs" {
  paired = run_of("id,rate 1,0.5 2,0.7", "id,plan 2,B 1,A")
  expect paired.columns.map(it => it.role)
    == [:identifier, :only_in(:legacy), :only_in(:replacement)]
  expect paired.records[0].values.legacy == paired.records[0].values.replacement
  expect paired.records[0].value(:legacy, 2) == :text("A")
}

test "the analyst's treatments replace the guesses" {
  legacy = "id,month,zip,stamp 1,1,00501,a 1,2,00502,b"
  replacement = "id,month,zip,stamp 1,2,502,c 1,1,00501,d"
  paired = run_of(legacy, replacement, treatments: [
    ("id", :identifier), ("month", :identifier), ("zip", :text), ("stamp", :ignored),
  ])
  expect differences(paired) == ["1 / 2 zip: 00502 ≠ 502"]
}

expect run_of("a 1", "b 1") fails sources.NoSharedName {}

test "no row is lost or used twice" (legacy: List<u8>, replacement: List<u8>) {
  if legacy.is_empty() or replacement.is_empty() { return }
  paired = run_of(numbered(legacy), numbered(replacement), treatments: [("id", :identifier)])
  expect paired.records.all(it => it.value(:legacy, 0) == it.value(:replacement, 0))
  for side in Side.all {
    strays = paired.strays.filter(it => it.side == side).map(it => it.printed[1])
    rows = (paired.records.map(it => it.printed.on(side)[1]) + strays).filter_map(it => it.to_int())
    size = if side == :legacy { legacy.size } else { replacement.size }
    expect rows.sorted() == List.filled_by(size, row => row)
  }

  expect paired.records.size == [0, 1, 2, 3].sum(
    id => min(legacy.count(it => it % 4 == id), replacement.count(it => it % 4 == id))
  )
}

fn numbered(ids: [u8]) -> Text {
  "id,row " + List.filled_by(ids.size, row => "{ids[row] % 4},{row}").join(" ")
}
