// What a formula is worth, in fractions of any size. This calls none of the code that it checks.
import ./amount { Rounding }
import ./formula { Formula, Operator }
import ./fraction { Ratio }
import ./value { Value }

// It's none if an input isn't a number, or on a division by zero. The one exception is a blank
// that's added or subtracted, which counts as nothing.
pub spec fn worth(formula: Formula, values: [Value]) -> Ratio? {
  claim if result is some(exact) { exact.bottom > 0 }

  match formula {
    :column(column) => if values.get(column) is some(:number(number)) {
      Ratio.of(number)
    } else {
      none
    }
    :constant(constant) => Ratio.of(constant)
    :apply(left, operator, right) => {
      nothing = Ratio { top: 0, bottom: 1 }
      first = if is_blank_term(left, operator, values) { nothing } else { try worth(left, values) }
      second = if is_blank_term(right, operator, values) {
        nothing
      } else {
        try worth(right, values)
      }

      combined(first, operator, second)
    }
  }
}

spec fn is_blank_term(operand: Formula, operator: Operator, values: [Value]) -> Bool {
  operator is :add | :subtract and operand is :column(column) and values.get(column) is some(:blank)
}

pub spec fn combined(a: Ratio, operator: Operator, b: Ratio) -> Ratio? {
  match operator {
    :add => Ratio { top: a.top * b.bottom + b.top * a.bottom, bottom: a.bottom * b.bottom }
    :subtract => Ratio { top: a.top * b.bottom - b.top * a.bottom, bottom: a.bottom * b.bottom }
    :multiply => Ratio { top: a.top * b.top, bottom: a.bottom * b.bottom }
    :divide if b.top > 0 => Ratio { top: a.top * b.bottom, bottom: a.bottom * b.top }
    :divide if b.top < 0 => Ratio { top: -a.top * b.bottom, bottom: -a.bottom * b.top }
    :divide => none
  }
}

// Whether this is the formula's exact worth, rounded once at the end.
pub spec fn gives(formula: Formula, values: [Value], how: Rounding, value: Value) -> Bool {
  worth(formula, values) is some(exact)
    and value is :number(number)
    and exact.rounds_to(number, how)
}

// The units in all of a formula's terms, whatever their signs. It's none unless the formula just
// adds and subtracts numbers and blanks.
pub spec fn bulk(formula: Formula, values: [Value]) -> Int? {
  claim if result is some(units) { units >= 0 }

  match formula {
    :column(column) if values.get(column) is some(:number(number)) =>
      max(number.units, -number.units)
    :constant(constant) => max(constant.units, -constant.units)
    :apply(left, :add | :subtract, right) => {
      first = if is_blank_term(left, :add, values) { 0 } else { try bulk(left, values) }
      second = if is_blank_term(right, :add, values) { 0 } else { try bulk(right, values) }
      first + second
    }
    else => none
  }
}

pub spec fn mentions(formula: Formula, column: Size) -> Bool {
  :apply(left, _, right) = formula else return formula == :column(column)
  mentions(left, column) or mentions(right, column)
}
