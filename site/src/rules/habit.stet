// A habit says what the two systems would print in one cell, if they differed in just that way.
import ./amount { Rounding }
import ./formula { Formula }
import ./habit_spec
import ./run { Both, Record, Side }
import ./slip { Slip }
import ./slip_spec
import ./value { Value }

// An input that's shortened before the calculation, as when a rate's field has too few places.
pub data Shortcut { input: Size, rounding: Rounding }

// How one system carries out a formula.
pub data Method { rounding: Rounding, shortcut: Shortcut? = none }

pub type Habit =
  // This side takes the other's value, and does something to it.
  | slip(Side, Slip)
  // Both use one formula, but each has its own method.
  | calculation(Formula, Both<Method>)
  // The methods make no difference, but the formula's inputs already differ.
  | knock_on(Formula, Both<Method>)

// A habit is `silent` about a record in which it would make no difference. A record that it
// `contradicts` is a counterexample.
pub type Verdict = silent | reproduces | contradicts

// The side that's unspoiled by the habit. For a calculation, that's taken to be the old one.
pub fn Habit.source(self) -> Side {
  if self is :slip(side, _) { side.other() } else { :legacy }
}

pub fn Habit.judge(self, record: Record, column: Size) -> Verdict {
  spec old_value = record.values.legacy[column]
  spec new_value = record.values.replacement[column]
  spec is_exact = @predict(record, column) == Both { legacy: old_value, replacement: new_value }
  claim (result == :reproduces) == (is_exact and old_value != new_value)
  claim (result == :contradicts)
    == (not is_exact and @predict(record, column) is some(both) and both.legacy != both.replacement)

  actual = record.cell(column)
  predicted = @predict(record, column) else return :silent
  if predicted.legacy == predicted.replacement { return :silent }
  if predicted == actual { :reproduces } else { :contradicts }
}

// What each system should have in this column, or none if the habit has nothing to say.
pub fn Habit.predict(self, record: Record, column: Size) -> Both<Value>? {
  claim if result is some(printed) { habit_spec.calls_for(self, record, column, printed) }

  // A slip has something to say wherever it can happen.
  claim if self is :slip(side, slip) {
    unspoiled = if side == :legacy { record.values.replacement } else { record.values.legacy }
    (result is not none) == slip_spec.can_strike(slip, unspoiled[column])
  }

  match self {
    :slip(side, slip) => {
      start = record.value(side.other(), column)
      spoiled = try slip.apply(start)
      if side == :legacy { return Both { legacy: spoiled, replacement: start } }
      Both { legacy: start, replacement: spoiled }
    }
    :calculation(formula, methods) | :knock_on(formula, methods) => {
      predicted = try calculate(formula, methods, record, column)

      // If the old method would give the new value too, any difference comes from the inputs.
      by_old_method = methods.legacy.result(formula, record.values.replacement)
      is_from_inputs = by_old_method == predicted.replacement
      if is_from_inputs == @is_knock_on() { predicted } else { none }
    }
  }
}

// A formula that reads its own column would reproduce anything, so it never counts.
fn calculate(
  formula: Formula,
  methods: Both<Method>,
  record: Record,
  column: Size,
) -> Both<Value>? {
  if formula.reads(column) { return none }
  Both {
    legacy: try methods.legacy.result(formula, record.values.legacy),
    replacement: try methods.replacement.result(formula, record.values.replacement),
  }
}

pub fn Method.result(self, formula: Formula, values: [Value]) -> Value? {
  claim if result is some(value) { habit_spec.gives(self, formula, values, value) }

  if @shortcut is none { return formula.result(values, @rounding) }
  formula.result(@inputs(values), @rounding)
}

// The values as the calculation sees them.
pub fn Method.inputs(self, values: [Value]) -> List<Value> {
  claim habit_spec.sees(self, values, result)

  var seen: List<Value> = values
  if @shortcut is some(shortcut) and values[shortcut.input] is :number(number) {
    seen[shortcut.input] = :number(number.rounded(shortcut.rounding))
  }

  seen
}

// The other columns that it works from.
pub fn Habit.inputs(self) -> List<Size> {
  match self {
    :slip(_, _) => []
    :calculation(formula, _) | :knock_on(formula, _) => formula.inputs()
  }
}

pub fn Habit.is_knock_on(self) -> Bool { self is :knock_on(_, _) }
