// Tests every candidate habit on a run, and finds where each one holds.
import bitset { BitSet }
import ../rules/condition { Condition }
import ../rules/explanation { Evidence, Explanation }
import ../rules/formula { Formula }
import ../rules/habit { Habit }
import ../rules/review { Review }
import ../rules/run { Both, Run }
import ./candidates
import ./clauses { Groups }
import ./conditions { Scope }
import ./findings { Finding }
import ./formulas
import ./index { Index }
import ./queue

pub data Analysis {
  run: Run,
  formulas: List<Formula?>,
  indexes: Both<Index>,
  findings: List<Finding>,
}

// A habit, and its evidence over the whole run.
data Tested {
  habit: Habit,
  evidence: Evidence,
  lookalikes: List<Habit> = [],
  waits_behind: Explanation? = none,
}

pub fn analyze(take run: Run, given_formulas: Map<Size, Formula?>) -> Analysis {
  found_formulas = formulas.discover(run, given_formulas)
  indexes = Both { legacy: index.build(run, :legacy), replacement: index.build(run, :replacement) }
  var findings = List<Finding>()
  for column, formula in found_formulas {
    findings.append(findings_in(run, indexes, column, formula))
  }

  Analysis { run, formulas: found_formulas, indexes, findings }
}

// A proposal's condition can bring out a habit that has fewer counterexamples there. The findings
// that wait out of sight aren't followed up, since there are many and it takes a while.
fn findings_in(run: Run, indexes: Both<Index>, column: Size, formula: Formula?) -> List<Finding> {
  var habits = Set.of(candidates.habits_for(run, column, formula))
  loop {
    found = test_habits(run, column, habits.keys())
      .map(tested => locate(run, indexes.on(tested.habit.source()), column, tested))
    if formula is none { return found }

    better = queue.proposals(run, found, Review {}, run.mismatches_in(column))
      .flat_map(it => better_habits(run, found[it.finding], it.scope, habits))
    if better.is_empty() { return found }
    for habit in better { habits.add(habit) }
  }
}

// The untried habits that reproduce the same records within this scope, with fewer counterexamples.
fn better_habits(run: Run, finding: Finding, scope: Scope, tried: Set<Habit>) -> List<Habit> {
  if scope.inside.others == 0 { return [] }
  proposed = finding.under(scope.condition)
  reproduced = finding.cells_under(run, scope.condition).map(cell => cell.record)
  candidates.refits(run, proposed, reproduced).filter(habit => {
    if tried.has(habit) { return false }
    evidence = Explanation { ..proposed, habit }.evidence(run)
    evidence.reproduced == reproduced and evidence.counterexamples.size < scope.inside.others
  })
}

// Leaves out a habit if another reproduces the same records, with no counterexample of its own.
// A knock-on effect only holds it back, since the formula behind that may be the wrong way round.
fn test_habits(run: Run, column: Size, habits: [Habit]) -> List<Tested> {
  all = habits.map(habit => Tested { habit, evidence: Explanation { column, habit }.evidence(run) })
  var kept = List<Tested>()
  for tested in all.sorted_by(it => it.evidence.counterexamples.size) {
    var is_left_out = false, waits_behind: Explanation? = none
    for edit other in kept {
      if not is_as_good(other.evidence, tested.evidence) { continue }
      if other.evidence == tested.evidence { other.lookalikes.push(tested.habit) }
      if other.habit.is_knock_on() {
        waits_behind = Explanation { column, habit: other.habit }
      } else {
        is_left_out = true
      }
    }

    if not is_left_out { kept.push(Tested { ..tested, waits_behind }) }
  }

  kept
}

fn is_as_good(evidence: Evidence, other: Evidence) -> Bool {
  evidence.reproduced == other.reproduced
    and BitSet.of(other.counterexamples).has_all(BitSet.of(evidence.counterexamples))
}

fn locate(run: Run, source: Index, column: Size, tested: Tested) -> Finding {
  groups = Groups { hits: tested.evidence.reproduced, others: tested.evidence.counterexamples }
  anywhere = Scope { condition: Condition {}, inside: groups.counts() }

  // A condition on the explained column itself could fence off the values that fit by chance.
  scopes = conditions.search(run, source, groups, without: column) + [anywhere]
  best = Explanation { column, habit: tested.habit, condition: scopes[0].condition }
  reproduced = groups.hits.filter(at => best.applies_to(run.records[at], run.columns))
  Finding {
    column,
    habit: tested.habit,
    sightings: groups.hits,
    scopes,
    reproduced,
    lookalikes: tested.lookalikes,
    waits_behind: tested.waits_behind,
  }
}

pub fn Analysis.empty() -> Analysis { analyze(Run([], [], []), Map()) }
