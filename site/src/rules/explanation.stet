// An explanation says that a habit is at work in one column, in the records that meet a condition.
import ./condition { Condition }
import ./habit { Habit }
import ./habit_spec
import ./run { Both, Column, Mismatch, Record, Run }

pub data Explanation { column: Size, habit: Habit, condition: Condition = Condition {} }

pub fn Explanation.is_about_same(self, other: Explanation) -> Bool {
  @column == other.column and @habit == other.habit
}

// The condition reads the side that the habit starts from, since the other may be spoiled.
spec fn Explanation.is_meant_for(self, record: Record) -> Bool {
  @condition.describes(
    if @habit is :slip(:legacy, _) { record.values.replacement } else { record.values.legacy }
  )
}

pub fn Explanation.applies_to(self, record: Record, columns: [Column]) -> Bool {
  claim result == (@condition.is_made_for(columns) and @is_meant_for(record))

  @condition.suits(columns) and @condition.holds(record.values.on(@habit.source()))
}

pub fn Explanation.covers(self, run: Run, mismatch: Mismatch) -> Bool {
  spec record = run.records[mismatch.record]
  spec printed = Both {
    legacy: record.values.legacy[@column],
    replacement: record.values.replacement[@column],
  }

  // Within its column and its condition, it covers just the differences that it reproduces exactly.
  claim if mismatch.column != @column {
    not result
  } else {
    result
      == (@applies_to(record, run.columns)
        and printed.legacy != printed.replacement
        and @habit.predict(record, @column) == printed)
  }

  // Nothing is explained away that the arithmetic doesn't give, whatever the code predicts.
  claim if result {
    @is_meant_for(record) and habit_spec.calls_for(@habit, record, @column, printed)
  }

  // A condition never takes on another meaning because a column is read another way.
  claim if result { @condition.is_made_for(run.columns) }

  mismatch.column == @column
    and @applies_to(run.records[mismatch.record], run.columns)
    and @habit.judge(run.records[mismatch.record], @column) == :reproduces
}

pub fn Explanation.cells(self, records: [Size]) -> List<Mismatch> {
  records.map(record => Mismatch { record, column: @column })
}

// The records that bear on a habit, by their places in the run. It's silent about the rest.
pub data Evidence { reproduced: List<Size> = [], counterexamples: List<Size> = [] }

pub fn Explanation.evidence(self, run: Run) -> Evidence {
  claim every at in 0..run.records.size {
    result.reproduced.has(at) == @covers(run, Mismatch { record: at, column: @column })
  }

  claim every at, record in run.records {
    result.counterexamples.has(at)
      == (@applies_to(record, run.columns) and @habit.judge(record, @column) == :contradicts)
  }

  claim lists_once(result.reproduced, run) and lists_once(result.counterexamples, run)

  var evidence = Evidence {}
  for at, record in run.records {
    if not @applies_to(record, run.columns) { continue }
    match @habit.judge(record, @column) {
      :silent => {}
      :reproduces => evidence.reproduced.push(at)
      :contradicts => evidence.counterexamples.push(at)
    }
  }

  evidence
}

// Whether these are places in the run, in rising order, so that no record is counted twice.
spec fn lists_once(places: [Size], run: Run) -> Bool {
  every later, place in places {
    place < run.records.size and every earlier in 0..later { places[earlier] < place }
  }
}
