// Tests every candidate habit on a run, and finds where each one holds.
import ../rules/condition { Condition }
import ../rules/explanation { Explanation }
import ../rules/formula { Formula }
import ../rules/review { Review }
import ../rules/run { Both, Run }
import ./candidates
import ./clauses { Groups }
import ./conditions { Scope }
import ./findings { Finding }
import ./formulas
import ./index { Index }
import ./queue
import ./rivals { Tested }

pub data Analysis {
  run: Run,
  formulas: List<Formula?>,
  indexes: Both<Index>,
  findings: List<Finding>,
}

pub fn analyze(take run: Run, given_formulas: Map<Size, Formula?>) -> Analysis {
  found_formulas = formulas.discover(run, given_formulas)
  indexes = Both { legacy: index.build(run, :legacy), replacement: index.build(run, :replacement) }
  var findings = List<Finding>()
  for column, formula in found_formulas {
    findings.append(findings_in(run, indexes, column, formula))
  }

  Analysis { run, formulas: found_formulas, indexes, findings }
}

// A proposal's condition can bring out a habit that has fewer counterexamples there. The findings
// that wait out of sight aren't followed up, since there are many and it takes a while.
fn findings_in(run: Run, indexes: Both<Index>, column: Size, formula: Formula?) -> List<Finding> {
  var habits = Set.of(candidates.habits_for(run, column, formula))
  loop {
    found = rivals.sift(run, column, habits.keys())
      .map(tested => locate(run, indexes.on(tested.habit.source()), column, tested))
    if formula is none { return found }

    better = queue.proposals(run, found, Review {}, run.mismatches_in(column))
      .flat_map(it => rivals.better_habits(run, found[it.finding], it.scope, habits))
    if better.is_empty() { return found }
    for habit in better { habits.add(habit) }
  }
}

fn locate(run: Run, source: Index, column: Size, tested: Tested) -> Finding {
  groups = Groups { hits: tested.evidence.reproduced, others: tested.evidence.counterexamples }
  anywhere = Scope { condition: Condition {}, inside: groups.counts() }

  // A condition on the explained column itself could fence off the values that fit by chance.
  scopes = conditions.search(run, source, groups, without: column) + [anywhere]
  best = Explanation { column, habit: tested.habit, condition: scopes[0].condition }
  reproduced = groups.hits.filter(at => best.applies_to(run.records[at], run.columns))
  Finding {
    column,
    habit: tested.habit,
    sightings: groups.hits,
    scopes,
    reproduced,
    lookalikes: tested.lookalikes,
    waits_behind: tested.waits_behind,
  }
}

pub fn Analysis.empty() -> Analysis { analyze(Run([], [], []), Map()) }
