// Of the habits that take the same mismatches, Review prefers the one with fewer counterexamples.
// No one comparison can do that, since counterexamples are counted under a condition, a condition
// is searched for from one habit's evidence, and what a habit takes changes with each decision.
//
// 1. `sift` runs before there are any conditions, and saves searching for most habits' own. It can
//    only drop a habit that no condition could favor, so it leaves some rivals for step 4.
// 2. `refits` runs once a calculation has been proposed, and finds rivals that haven't been tried.
//    The candidates keep one system to its usual method, since every pair would be too many, but
//    under the proposal's condition both may have left theirs.
// 3. `better_habits` tests those, and keeps the ones with fewer counterexamples. The analysis makes
//    them findings, and goes back to step 1.
// 4. `least_doubted` runs after every decision. It compares the undecided findings under each
//    proposal's condition, by what they'd take from the pile as it now is.
import bitset { BitSet }
import ../rules/explanation { Evidence, Explanation }
import ../rules/habit { Habit, Method }
import ../rules/run { Both, Mismatch, Run }
import ./candidates { Results }
import ./conditions { Scope }
import ./findings { Finding, Proposal }

// A habit, and its evidence over the whole run.
pub data Tested {
  habit: Habit,
  evidence: Evidence,
  lookalikes: List<Habit> = [],
  waits_behind: Explanation? = none,
}

// Leaves out a habit if another reproduces the same records, with no counterexample of its own.
// A knock-on effect only holds it back, since the formula behind that may be the wrong way round.
pub fn sift(run: Run, column: Size, habits: [Habit]) -> List<Tested> {
  all = habits.map(habit => Tested { habit, evidence: Explanation { column, habit }.evidence(run) })
  var kept = List<Tested>()
  for tested in all.sorted_by(it => it.evidence.counterexamples.size) {
    var is_left_out = false, waits_behind: Explanation? = none
    for edit other in kept {
      if not is_as_good(other.evidence, tested.evidence) { continue }
      if other.evidence == tested.evidence { other.lookalikes.push(tested.habit) }
      if other.habit.is_knock_on() {
        waits_behind = Explanation { column, habit: other.habit }
      } else {
        is_left_out = true
      }
    }

    if not is_left_out { kept.push(Tested { ..tested, waits_behind }) }
  }

  kept
}

fn is_as_good(evidence: Evidence, other: Evidence) -> Bool {
  evidence.reproduced == other.reproduced
    and BitSet.of(other.counterexamples).has_all(BitSet.of(evidence.counterexamples))
}

// The pairs of methods that give the same values where it's `reproduced`, and fit no worse under
// its condition. A worse fit could dodge a counterexample just by getting both values wrong alike.
fn refits(run: Run, explanation: Explanation, reproduced: [Size]) -> List<Habit> {
  :calculation(formula, tried) = explanation.habit else return []
  inside = List<Size>
    .filled_by(run.records.size, at => at)
    .filter(at => explanation.applies_to(run.records[at], run.columns))
  old_results = Results { column: explanation.column, formula, side: :legacy }
  new_results = Results { ..old_results, side: :replacement }
  replacements = new_results.no_worse_than(tried.replacement, run, reproduced, inside)

  var pairs = List<Both<Method>>()
  for legacy in old_results.no_worse_than(tried.legacy, run, reproduced, inside) {
    for replacement in replacements {
      if legacy != replacement { pairs.push(Both { legacy, replacement }) }
    }
  }

  pairs.map(pair => :calculation(copy formula, pair))
}

// The untried habits that reproduce the same records within this scope, with fewer counterexamples.
pub fn better_habits(run: Run, finding: Finding, scope: Scope, tried: Set<Habit>) -> List<Habit> {
  if scope.inside.others == 0 { return [] }
  proposed = finding.under(scope.condition)
  reproduced = finding.cells_under(run, scope.condition).map(cell => cell.record)
  refits(run, proposed, reproduced).filter(habit => {
    if tried.has(habit) { return false }
    evidence = Explanation { ..proposed, habit }.evidence(run)
    evidence.reproduced == reproduced and evidence.counterexamples.size < scope.inside.others
  })
}

// Of the open habits that would take just what this proposal does, under its condition, the one
// with the fewest counterexamples there.
pub fn least_doubted(
  run: Run,
  findings: [Finding],
  proposal: Proposal,
  open: [Proposal],
  pile: Set<Mismatch>,
) -> Proposal {
  if proposal.scope.inside.others == 0 { return proposal }
  condition = proposal.scope.condition
  taken = findings[proposal.finding].best_cells().filter(cell => pile.has(cell))
  var best = proposal
  for other in open {
    rival = findings[other.finding]
    takes_same = taken.all(cell => rival.has_sighted(cell))
      and rival.cells_under(run, condition).filter(cell => pile.has(cell)) == taken
    if not takes_same { continue }

    scope = rival.scope_for(run, condition)
    if scope.inside.others < best.scope.inside.others {
      best = Proposal { ..proposal, finding: other.finding, scope }
    }
  }

  best
}
