// A habit says what one system would print, given what the other did.
import ./amount { Rounding }
import ./formula { Formula }
import ./run { Both, Record, Side }
import ./slip { Slip }
import ./value { Value }

// An input that's shortened before the calculation, as when a rate's field has too few places.
pub data Shortcut { input: Size, rounding: Rounding }

// How one system carries out a formula.
pub data Method { rounding: Rounding, shortcut: Shortcut? = none }

pub type Habit =
  // This side takes the other's value, and does something to it.
  | slip(Side, Slip)
  // Both use one formula, but each has its own method.
  | calculation(Formula, Both<Method>)
  // Both do just the same calculation, on inputs that already differ.
  | knock_on(Formula, Method)

// A habit is `silent` about a record in which it would make no difference. A record that
// `contradicts` it is a counterexample, and comes with the value that the habit called for.
pub type Verdict = silent | reproduces | contradicts(Value)

// The side whose value is to be reproduced.
pub fn Habit.target(self) -> Side {
  if self is :slip(side, _) { side } else { :replacement }
}

// The side that it starts from.
pub fn Habit.source(self) -> Side { @target().other() }

pub fn Habit.judge(self, record: Record, column: Size) -> Verdict {
  spec differs = record.values.legacy[column] != record.values.replacement[column]
  spec is_exact = @predict(record, column) == record.values.on(@target())[column]
  claim (result == :reproduces) == (differs and is_exact)

  start = record.value(@source(), column)
  actual = record.value(@target(), column)
  predicted = @predict(record, column) else return :silent
  if predicted == start { return :silent }
  if predicted == actual { :reproduces } else { :contradicts(predicted) }
}

// What the target should have in this column, or none if the habit has nothing to say.
pub fn Habit.predict(self, record: Record, column: Size) -> Value? {
  match self {
    :slip(side, slip) => slip.apply(record.value(side.other(), column))
    :knock_on(formula, method) => {
      if not method.reproduces_legacy(formula, record, column) { return none }
      method.result(formula, record.values.replacement)
    }
    :calculation(formula, methods) => {
      if not methods.legacy.reproduces_legacy(formula, record, column) { return none }
      predicted = try methods.replacement.result(formula, record.values.replacement)

      // If the old method would give the same, any difference comes from the inputs.
      if methods.legacy.result(formula, record.values.replacement) == predicted {
        none
      } else {
        predicted
      }
    }
  }
}

// A formula that reads its own column would reproduce anything, so it never counts.
fn Method.reproduces_legacy(self, formula: Formula, record: Record, column: Size) -> Bool {
  not formula.reads(column)
    and @result(formula, record.values.legacy) == record.value(:legacy, column)
}

pub fn Method.result(self, formula: Formula, values: [Value]) -> Value? {
  if @shortcut is none { return formula.result(values, @rounding) }
  formula.result(@inputs(values), @rounding)
}

// The values as the calculation sees them.
pub fn Method.inputs(self, values: [Value]) -> List<Value> {
  var seen: List<Value> = values
  if @shortcut is some(shortcut) and values[shortcut.input] is :number(number) {
    seen[shortcut.input] = :number(number.rounded(shortcut.rounding))
  }

  seen
}

pub fn Habit.is_knock_on(self) -> Bool { self is :knock_on(_, _) }
