// What a habit calls for in one cell. This calls none of the code that it checks.
import ./formula { Formula }
import ./formula_spec
import ./habit { Habit, Method }
import ./run { Both, Record }
import ./slip_spec
import ./value { Value }

// Whether the habit has the two systems print these values in this column.
pub spec fn calls_for(habit: Habit, record: Record, column: Size, printed: Both<Value>) -> Bool {
  match habit {
    :slip(:replacement, slip) => record.values.legacy.get(column) == printed.legacy
      and slip_spec.can_strike(slip, printed.legacy)
      and slip_spec.turns(slip, printed.legacy, printed.replacement)
    :slip(:legacy, slip) => record.values.replacement.get(column) == printed.replacement
      and slip_spec.can_strike(slip, printed.replacement)
      and slip_spec.turns(slip, printed.replacement, printed.legacy)
    :calculation(formula, methods) | :knock_on(formula, methods) => not formula_spec.mentions(
      formula, column,
    )
      and gives(methods.legacy, formula, record.values.legacy, printed.legacy)
      and gives(methods.replacement, formula, record.values.replacement, printed.replacement)
  }
}

// Whether a system that has this method and these inputs gets this value from the formula.
pub spec fn gives(method: Method, formula: Formula, values: [Value], value: Value) -> Bool {
  if method.shortcut is none {
    return formula_spec.gives(formula, values, method.rounding, value)
  }

  any seen: List<Value> {
    sees(method, values, seen) and formula_spec.gives(formula, seen, method.rounding, value)
  }
}

// A shortcut rounds its one input, if that's a number, and leaves all the others.
pub spec fn sees(method: Method, values: [Value], seen: [Value]) -> Bool {
  seen.size == values.size and every at, value in values {
    if method.shortcut is some(shortcut) and shortcut.input == at and value is :number(number) {
      seen[at] is :number(short) and number.rounds_to(short, shortcut.rounding)
    } else {
      seen[at] == value
    }
  }
}
