// What the search has found out about a habit, and what's proposed from that.
import ../rules/condition { Condition }
import ../rules/explanation { Evidence, Explanation }
import ../rules/habit { Habit }
import ../rules/run { Mismatch, Run }
import ./clauses { Counts }
import ./conditions { Scope }

// A habit that reproduces some of a column's mismatches. It only gets a condition in a proposal.
pub data Finding {
  column: Size,
  habit: Habit,
  // The records that it reproduces, under no condition.
  sightings: List<Size>,
  // Where it seems to hold, with the best first and "any record" last. In their counts, a hit is a
  // record that's reproduced, and the others are counterexamples.
  scopes: List<Scope>,
  // The sightings within the first of those, which the queue needs after every decision.
  reproduced: List<Size>,
  // Other habits that these records can't tell from this one.
  lookalikes: List<Habit>,
  // A knock-on effect that reproduces the same records at least as well. This finding is only
  // proposed while that's rejected.
  waits_behind: Explanation?,
}

// `finding` is a place among the findings, and `gain` is how many mismatches it would take within
// `scope`. That's the finding's best, unless it's standing in for a worse habit and has that one's.
pub data Proposal { key finding: Size, scope: Scope, gain: Int }

pub fn Proposal.explanation(self, findings: [Finding]) -> Explanation {
  findings[@finding].under(@scope.condition)
}

// The scopes that the page offers with it. One that it has from another habit goes first.
pub fn Proposal.choices(self, findings: [Finding]) -> List<Scope> {
  own = findings[@finding].scopes
  if own.has(@scope) { own } else { [@scope] + own }
}

pub fn Finding.under(self, condition: Condition) -> Explanation {
  Explanation { column: @column, habit: @habit, condition }
}

// This is enough to name it, or to look up a decision, which goes for every condition.
pub fn Finding.anywhere(self) -> Explanation { @under(Condition {}) }

// Its figures under any condition, which is worded as its own if it has one that says the same.
pub fn Finding.scope_for(self, run: Run, condition: Condition) -> Scope {
  conditions.among(@scopes, condition)
    else Scope { condition, inside: counts_of(@under(condition).evidence(run)) }
}

pub fn counts_of(evidence: Evidence) -> Counts {
  Counts { hits: evidence.reproduced.size, others: evidence.counterexamples.size }
}

// What it reproduces within its best scope.
pub fn Finding.best_cells(self) -> List<Mismatch> { @anywhere().cells(@reproduced) }

pub fn Finding.cells_under(self, run: Run, condition: Condition) -> List<Mismatch> {
  explanation = @under(condition)
  explanation.cells(@sightings.filter(at => explanation.applies_to(run.records[at], run.columns)))
}

// Whether the habit reproduces this cell, under no condition.
pub fn Finding.has_sighted(self, cell: Mismatch) -> Bool {
  cell.column == @column
    and @sightings.get(@sightings.partition_point(at => at < cell.record)) == cell.record
}
