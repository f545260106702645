// Chooses which findings to put to the analyst next.
import ../rules/review { Review }
import ../rules/run { Mismatch, Run }
import ./clauses { Counts }
import ./findings { Finding, Proposal }
import ./rivals

pub type Strength = airtight | strong | doubtful

pub fn strength_of(counts: Counts) -> Strength {
  if counts.others == 0 {
    :airtight
  } else if counts.hits >= 10 * counts.others {
    :strong
  } else {
    :doubtful
  }
}

// A finding waits out of sight while better ones would explain all that it does. It comes forward
// if they're rejected. Causes are listed before their knock-on effects, and doubtful ones go last.
pub fn proposals(
  run: Run,
  findings: [Finding],
  review: Review,
  untaken: [Mismatch],
) -> List<Proposal> {
  pile = Set.of(untaken)
  var open = List<Proposal>()
  for at, finding in findings {
    if finding.waits_behind is some(knock_on) and not review.has_rejected(knock_on) { continue }
    if not review.has_decided(finding.anywhere()) {
      gain = finding.best_cells().count(cell => pile.has(cell))
      open.push(Proposal { finding: at, scope: finding.scopes[0], gain })
    }
  }

  open.sort_with((a, b) => promise(a) > promise(b))
  var unclaimed = copy pile, chosen = List<Proposal>()
  for proposal in open {
    cells = findings[proposal.finding].best_cells()
    if not cells.any(cell => unclaimed.has(cell)) { continue }
    best = rivals.least_doubted(run, findings, proposal, open, pile)
    if chosen.any(it => it.finding == best.finding) { continue }
    for cell in cells { _ = unclaimed.swap_remove(cell) }
    chosen.push(best)
  }

  chosen.sorted_by(it => {
    habit = findings[it.finding].habit
    (strength_of(it.scope.inside) == :doubtful, habit.is_knock_on())
  })
}

fn promise(proposal: Proposal) -> F64 { F64(proposal.gain) * proposal.scope.inside.hit_rate() }
