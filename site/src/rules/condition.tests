import ../testing/runs { run_of }
import ./amount { Amount }

// Which of 4, 5, 6 and a blank pass.
fn passing(check: Check) -> Text {
  values: List<Value> = [
    :number(Amount.of(4)), :number(Amount.of(5)), :number(Amount.of(6)), :blank,
  ]
  values.filter(value => check.passes(value)).map(value => value.pretty()).join(" ")
}

const five = Value.number(Amount.of(5))

expect passing(:compared(:below, five)) == "4"
expect passing(:compared(:at_most, five)) == "4 5"
expect passing(:compared(:at_least, five)) == "5 6"
expect passing(:compared(:above, five)) == "6"
expect passing(:among([five, :blank])) == "5 blank"
expect passing(:outside([five])) == "4 6 blank"

test "a condition needs all of its clauses" {
  output = "id,plan,usage 1,A,5 2,A,4 3,C,5"
  paired = run_of(output, output)
  condition = Condition {}
    .narrowed(Clause { column: 1, check: :among([:text("A"), :text("B")]), kind: :text })
    .narrowed(Clause { column: 2, check: :compared(:at_least, five), kind: :number })
  expect condition.write(paired.columns) == "plan is A or B and usage ≥ 5"
  expect paired.records.map(it => condition.holds(it.values.legacy)) == [true, false, false]
}

test "the order of two clauses about one column doesn't make another condition" {
  low = Clause { column: 2, check: :compared(:at_least, five), kind: :number }
  high = Clause { column: 2, check: :compared(:at_most, five), kind: :number }
  between = Condition {}.narrowed(low).narrowed(high)
  expect between.says_same(Condition {}.narrowed(high).narrowed(low))
  expect not between.says_same(between.without(low))
}
