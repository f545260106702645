fn number(whole: Int) -> Value { :number(Amount.of(whole)) }

// The columns hold these, in order.
table Cell | value: Value {
  seven    | number(7)
  negative | number(-3)
  zero     | number(0)
  blank    | Value.blank
  text     | Value.text("n/a")
}

// Wraps the formula so far in one more operation, with this cell on its other side.
data Step { operator: Operator, cell: Cell, is_on_left: Bool }
type Steps = List<Step> where it.size <= 3

fn build(first: Cell, steps: [Step]) -> Formula {
  var formula = Formula.column(Int(first))
  for step in steps {
    other = Formula.column(Int(step.cell))
    formula = if step.is_on_left {
      other.then(step.operator, formula)
    } else {
      formula.then(step.operator, other)
    }
  }

  formula
}

test "a blank is worth 0 wherever it's added or subtracted, and anywhere else gives no result" (
  first: Cell,
  innermost: Step,
  outer: Steps,
) {
  steps = [innermost] + outer
  operands = [(first, innermost.operator)] + steps.map(step => (step.cell, step.operator))
  has_no_result = operands.any(
    ((cell, operator)) => cell == :text or (cell == :blank and operator is :multiply | :divide)
  )

  formula = build(first, steps)
  zeroed = Cell.all.map(cell => if cell == :blank { number(0) } else { cell.value })
  expect formula.evaluate(Cell.all.map(cell => cell.value))
    == (if has_no_result { none } else { formula.evaluate(zeroed) })
}

test "a blank that's only copied gives no result" {
  expect build(:blank, []).evaluate(Cell.all.map(cell => cell.value)) is none
}

test "a total of many columns has a result, whatever their decimal places" {
  values: List<Value> = List.filled_by(99, i => :number(Amount.of([1025, 1050, 1100][i % 3], 2)))
  var total = Formula.column(0)
  for column in 1..values.size { total = total.then(:add, :column(column)) }
  expect total.result(values, Rounding { places: 2, mode: :half_up })?.pretty() == "1,047.75"
}

test "amounts that a float has printed can be added" {
  values: List<Value> = [
    :number(Amount.of(1200_300_000_000_000_2, 13)),
    :number(Amount.of(30_000_000_000_000_004, 17)),
    :number(Amount.of(7_100_000_000_000_001, 15)),
  ]
  total = Formula.column(0).then(:add, :column(1)).then(:subtract, :column(2))
  expect total.result(values, Rounding { places: 2, mode: :half_up })?.pretty() == "1,193.5"
}

test "a result can be rounded to as many places as its inputs have" {
  values: List<Value> = [:number(Amount.of(1234_000_000_000_000_000_001, 18)), number(1)]
  total = Formula.column(0).then(:add, :column(1))
  expect total.result(values, Rounding { places: 18, mode: :half_up })?.pretty()
    == "1,235.000000000000000001"
}

// Up to seven digits, and never zero, so that it can be a divisor.
type Figure = Int where 1 <= it <= 9_999_999
type FewPlaces = Int where 0 <= it <= 6
data Term { operator: Operator, digits: Figure, places: FewPlaces, is_negative: Bool }
type Terms = List<Term> where 1 <= it.size <= 3

test "any three everyday amounts give a result, however they're combined" (
  terms: Terms,
  places: FewPlaces,
) {
  values: List<Value> = terms.map(
    it => :number(Amount.of(if it.is_negative { -it.digits } else { it.digits }, it.places))
  )
  var formula = Formula.column(0)
  for column in 1..terms.size {
    formula = formula.then(terms[column].operator, :column(column))
  }

  percent = formula.then(:divide, :constant(Amount.of(100)))
  expect percent.result(values, Rounding { places, mode: :half_even }) is some(:number(_))
}
