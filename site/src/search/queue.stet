// Chooses which findings to put to the analyst next.
import ../rules/review { Review }
import ../rules/run { Mismatch }
import ./analysis { Finding }
import ./clauses { Counts }

pub type Strength = airtight | strong | doubtful

pub fn strength_of(counts: Counts) -> Strength {
  if counts.others == 0 {
    :airtight
  } else if counts.hits >= 10 * counts.others {
    :strong
  } else {
    :doubtful
  }
}

// `finding` is a place among the findings, and `gain` is how many mismatches it would take.
pub data Proposal { key finding: Size, gain: Int }

// A finding waits out of sight while better ones would explain all that it does. It comes forward
// if they're rejected. Causes are listed before their knock-on effects, and doubtful ones go last.
pub fn proposals(findings: [Finding], review: Review, untaken: [Mismatch]) -> List<Proposal> {
  pile = Set.of(untaken)
  var open = List<Proposal>()
  for at, finding in findings {
    if finding.waits_behind is some(knock_on) and not review.has_rejected(knock_on) { continue }
    if not review.has_decided(finding.explanation) {
      open.push(Proposal { finding: at, gain: finding.cells().count(cell => pile.has(cell)) })
    }
  }

  open.sort_with(
    (a, b) => promise(findings[a.finding], a.gain) > promise(findings[b.finding], b.gain)
  )
  var unclaimed = copy pile, chosen = List<Proposal>()
  for proposal in open {
    before = unclaimed.size
    for cell in findings[proposal.finding].cells() { _ = unclaimed.swap_remove(cell) }
    if unclaimed.size < before { chosen.push(proposal) }
  }

  chosen.sorted_by(proposal => {
    finding = findings[proposal.finding]
    (strength_of(finding.counts()) == :doubtful, finding.explanation.habit.is_knock_on())
  })
}

fn promise(finding: Finding, gain: Int) -> F64 { F64(gain) * finding.counts().hit_rate() }
