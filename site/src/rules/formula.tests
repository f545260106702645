fn number(whole: Int) -> Value { :number(Amount.of(whole)) }

// The columns hold these, in order.
table Cell | value: Value {
  seven    | number(7)
  negative | number(-3)
  zero     | number(0)
  blank    | Value.blank
  text     | Value.text("n/a")
}

// Wraps the formula so far in one more operation, with this cell on its other side.
data Step { operator: Operator, cell: Cell, is_on_left: Bool }
type Steps = List<Step> where it.size <= 3

fn build(first: Cell, steps: [Step]) -> Formula {
  var formula = Formula.column(Int(first))
  for step in steps {
    other = Formula.column(Int(step.cell))
    formula = if step.is_on_left {
      other.then(step.operator, formula)
    } else {
      formula.then(step.operator, other)
    }
  }

  formula
}

test "a blank is worth 0 wherever it's added or subtracted, and anywhere else gives no result" (
  first: Cell,
  innermost: Step,
  outer: Steps,
) {
  steps = [innermost] + outer
  operands = [(first, innermost.operator)] + steps.map(step => (step.cell, step.operator))
  has_no_result = operands.any(
    ((cell, operator)) => cell == :text or (cell == :blank and operator is :multiply | :divide)
  )

  formula = build(first, steps)
  zeroed = Cell.all.map(cell => if cell == :blank { number(0) } else { cell.value })
  expect formula.evaluate(Cell.all.map(cell => cell.value))
    == (if has_no_result { none } else { formula.evaluate(zeroed) })
}

test "a blank that's only copied gives no result" {
  expect build(:blank, []).evaluate(Cell.all.map(cell => cell.value)) is none
}
