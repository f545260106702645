// How one column is calculated from the others in its record.
import ./amount { Amount, Rounding }
import ./formula_spec
import ./fraction { Fraction, Ratio }
import ./value { Value }

pub table Operator | symbol: Str | binding: Int {
  add              | "+"         | 1
  subtract         | "−"         | 1
  multiply         | "×"         | 2
  divide           | "÷"         | 2
}

pub type Formula = column(Size) | constant(Amount) | apply(Formula, Operator, Formula)

pub fn Formula.then(self, operator: Operator, other: Formula) -> Formula {
  :apply(self, operator, other)
}

// A blank that's added or subtracted counts as nothing. It's none if any other input isn't a
// number, or on a division by zero.
pub fn Formula.evaluate(self, values: [Value]) -> Fraction? {
  claim if result is some(found) {
    formula_spec.worth(self, values) is some(exact) and found.is_worth(exact)
  }

  claim if formula_spec.bulk(self, values) is some(units) and units <= fraction.room {
    result is some(found) and found.is_decimal_within(units)
  }

  match self {
    :column(column) => Fraction.of(try values[column].as_number())
    :constant(constant) => Fraction.of(constant)
    :apply(left, operator, right) =>
      operator.apply(try left.operand(operator, values), try right.operand(operator, values))
  }
}

fn Formula.operand(self, operator: Operator, values: [Value]) -> Fraction? {
  if operator is :add | :subtract and @is_blank_in(values) { return Fraction.of(amount.zero) }
  @evaluate(values)
}

// Whether this is just one cell, and that's blank.
pub fn Formula.is_blank_in(self, values: [Value]) -> Bool {
  self is :column(column) and values[column] is :blank
}

fn Operator.apply(self, left: Fraction, right: Fraction) -> Fraction? {
  claim every a: Ratio {
    every b: Ratio {
      if result is some(found) and left.is_worth(a) and right.is_worth(b) {
        formula_spec.combined(a, self, b) is some(exact) and found.is_worth(exact)
      }
    }
  }

  match self {
    :add => left.plus(right)
    :subtract => left.plus(try right.negated())
    :multiply => left.times(right)
    :divide => left.times(try right.inverted())
  }
}

pub fn Formula.result(self, values: [Value], how: Rounding) -> Value? {
  claim if result is some(value) { formula_spec.gives(self, values, how, value) }

  // A sum is never given up on for having many terms, many decimal places or blanks.
  claim if formula_spec.bulk(self, values) is some(units) and units <= fraction.room {
    result is not none
  }

  :number(try (try @evaluate(values)).rounded(how))
}

pub fn Formula.reads(self, column: Size) -> Bool {
  claim result == formula_spec.mentions(self, column)

  match self {
    :column(own) => own == column
    :constant(_) => false
    :apply(left, _, right) => left.reads(column) or right.reads(column)
  }
}

// The columns that it reads, once each, from left to right.
pub fn Formula.inputs(self) -> List<Size> {
  claim every column: Size { result.has(column) == formula_spec.mentions(self, column) }
  claim every column: Size { result.count_of(column) <= 1 }

  match self {
    :column(column) => [column]
    :constant(_) => []
    :apply(left, _, right) => {
      first = left.inputs()
      first + right.inputs().filter(column => not first.has(column))
    }
  }
}

// These columns, and all that they're calculated from, however indirectly.
pub fn sources(columns: [Size], inputs_of: fn(Size) -> List<Size>) -> Set<Size> {
  var reached = Set.of(columns), waiting: List<Size> = columns
  while waiting.pop() is some(next) {
    for input in inputs_of(next) {
      if reached.add(input) { waiting.push(input) }
    }
  }

  reached
}

// `words` has what to write for each column, such as its name or its value in one record.
pub fn Formula.write(self, words: [Text]) -> Text {
  match self {
    :column(column) => words[column]
    :constant(constant) => constant.plain()
    :apply(left, operator, right) => {
      first = left.write_within(operator.binding, words)
      "{first} {operator.symbol} {right.write_within(operator.binding + 1, words)}"
    }
  }
}

fn Formula.write_within(self, binding: Int, words: [Text]) -> Text {
  if self is :apply(_, operator, _) and operator.binding < binding {
    "({@write(words)})"
  } else {
    @write(words)
  }
}
