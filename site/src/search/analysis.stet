// Tests every candidate habit on a run, and finds where each one holds.
import bitset { BitSet }
import ../rules/condition { Condition }
import ../rules/explanation { Evidence, Explanation }
import ../rules/formula { Formula }
import ../rules/habit { Habit }
import ../rules/run { Both, Mismatch, Run }
import ./candidates
import ./clauses { Counts, Groups }
import ./conditions { Lead }
import ./formulas
import ./index { Index }

pub data Finding {
  // It has the best of the conditions.
  explanation: Explanation,
  // The records that it reproduces under that condition.
  reproduced: List<Size>,
  // The records that the habit reproduces with no condition at all.
  sightings: List<Size>,
  // The conditions to choose from, with the best first and "any record" last. In their counts, a
  // hit is a record that's reproduced, and the others are counterexamples.
  scopes: List<Lead>,
  // Other habits that these records can't tell from this one.
  lookalikes: List<Habit>,
}

pub data Analysis {
  run: Run,
  formulas: List<Formula?>,
  indexes: Both<Index>,
  findings: List<Finding>,
}

// A habit, and its evidence over the whole run.
data Tested { habit: Habit, evidence: Evidence, lookalikes: List<Habit> = [] }

pub fn analyze(take run: Run, given_formulas: Map<Size, Formula?>) -> Analysis {
  found_formulas = formulas.discover(run, given_formulas)
  indexes = Both { legacy: index.build(run, :legacy), replacement: index.build(run, :replacement) }
  var findings = List<Finding>()
  for column, formula in found_formulas {
    for tested in test_habits(run, column, candidates.habits_for(run, column, formula)) {
      findings.push(locate(run, indexes.on(tested.habit.source()), column, tested))
    }
  }

  Analysis { run, formulas: found_formulas, indexes, findings }
}

// Leaves out a habit if another reproduces the same records, with no counterexample of its own.
fn test_habits(run: Run, column: Size, habits: [Habit]) -> List<Tested> {
  all = habits.map(habit => Tested { habit, evidence: Explanation { column, habit }.evidence(run) })
  var kept = List<Tested>()
  for tested in all.sorted_by(it => it.evidence.counterexamples.size) {
    match kept.find_where(it => is_as_good(it.evidence, tested.evidence)) {
      some(at) => if kept[at].evidence == tested.evidence { kept[at].lookalikes.push(tested.habit) }
      none => kept.push(tested)
    }
  }

  kept
}

fn is_as_good(evidence: Evidence, other: Evidence) -> Bool {
  evidence.reproduced == other.reproduced
    and BitSet.of(other.counterexamples).has_all(BitSet.of(evidence.counterexamples))
}

fn locate(run: Run, source: Index, column: Size, tested: Tested) -> Finding {
  groups = Groups { hits: tested.evidence.reproduced, others: tested.evidence.counterexamples }
  anywhere = Lead { condition: Condition {}, inside: groups.counts() }

  // A condition on the explained column itself could fence off the values that fit by chance.
  scopes = conditions.search(source, groups, without: column) + [anywhere]
  explanation = Explanation { column, habit: tested.habit, condition: scopes[0].condition }
  reproduced = groups.hits.filter(at => explanation.applies_to(run.records[at]))
  Finding { explanation, reproduced, sightings: groups.hits, scopes, lookalikes: tested.lookalikes }
}

pub fn Finding.counts(self) -> Counts { @scopes[0].inside }

pub fn Finding.cells(self) -> List<Mismatch> { @explanation.cells(@reproduced) }

pub fn Analysis.empty() -> Analysis { analyze(Run([], [], []), Map()) }
