// A column's totals, with the errors in each direction kept apart so that they can't hide each
// other.
import ./amount { Amount }
import ./formula { Formula }
import ./run { Both, Record, Run, Side }
import ./value { Value }

// The records in which the new value is off in one direction, and by how much in all.
pub data Drift { count: Int = 0, sum: Amount = amount.zero }

pub data Total {
  sums: Both<Amount> = Both { legacy: amount.zero, replacement: amount.zero },
  higher: Drift = Drift {},
  lower: Drift = Drift {},
}

// A cell that isn't a number adds nothing to a total.
spec fn worth(values: [Value], column: Size) -> Int {
  if values.get(column) is some(:number(number)) { number.units } else { 0 }
}

// Whether a column adds up to the same in both outputs.
pub spec fn agree(records: [Record], column: Size) -> Bool {
  records.sum(it => worth(it.values.legacy, column))
    == records.sum(it => worth(it.values.replacement, column))
}

fn units_in(record: Record, side: Side, column: Size) -> i128 {
  claim result
    == worth(if side == :legacy { record.values.legacy } else { record.values.replacement }, column)

  if record.value(side, column) is :number(number) { number.units } else { 0 }
}

fn error_in(record: Record, column: Size) -> i128 {
  units_in(record, :replacement, column) - units_in(record, :legacy, column)
}

pub fn add_up(records: [Record], column: Size) -> Total {
  claim result.sums.legacy.units == records.sum(it => units_in(it, :legacy, column))
  claim result.sums.replacement.units == records.sum(it => units_in(it, :replacement, column))
  claim result.higher.count == records.count(it => error_in(it, column) > 0)
  claim result.lower.count == records.count(it => error_in(it, column) < 0)

  claim result.higher.sum.units == records.sum(it => max(error_in(it, column), 0))

  claim (result.sums.legacy == result.sums.replacement) == agree(records, column)

  // The two directions account for the whole gap, and no error shrinks another.
  claim result.is_balanced()

  var total = Total {}
  for record in records {
    total.add(units_in(record, :legacy, column), units_in(record, :replacement, column))
  }

  total
}

spec fn Total.is_balanced(self) -> Bool {
  @sums.replacement.units - @sums.legacy.units == @higher.sum.units + @lower.sum.units
    and @higher.sum.units >= @higher.count >= 0
    and @lower.sum.units <= -@lower.count <= 0
}

fn Total.add(edit self, legacy: i128, replacement: i128) {
  @sums.legacy.units += legacy
  @sums.replacement.units += replacement
  if replacement == legacy { return }
  edit drift = if replacement > legacy { @higher } else { @lower }
  drift.count += 1
  drift.sum.units += replacement - legacy
}

pub fn Total.net(self) -> Amount { @sums.replacement.minus(@sums.legacy) }
pub fn Total.gross(self) -> Amount { @higher.sum.minus(@lower.sum) }
pub fn Total.goes_both_ways(self) -> Bool { @higher.count > 0 and @lower.count > 0 }

// The records in which a calculated column agrees, though several of its inputs don't.
pub fn right_by_accident(run: Run, column: Size, formula: Formula) -> List<Size> {
  claim every at, record in run.records {
    result.has(at) == is_accident(record, column, formula.inputs())
  }

  inputs = formula.inputs()
  var found = List<Size>()
  for at, record in run.records {
    if not record.differs(column) and inputs.count(input => record.differs(input)) >= 2 {
      found.push(at)
    }
  }

  found
}

pub spec fn is_accident(record: Record, column: Size, inputs: [Size]) -> Bool {
  Both { legacy, replacement } = record.values
  legacy.get(column) == replacement.get(column)
    and inputs.count(input => legacy.get(input) != replacement.get(input)) >= 2
}
