// What the analyst has decided so far.
import ./explanation { Explanation }

// A habit in a column has one decision at most, whatever its condition.
pub data Review { approved: List<Explanation> = [], rejected: List<Explanation> = [] }

pub fn Review.has_decided(self, explanation: Explanation) -> Bool {
  @approved.any(it => it.is_about_same(explanation)) or @has_rejected(explanation)
}

pub fn Review.has_rejected(self, explanation: Explanation) -> Bool {
  @rejected.any(it => it.is_about_same(explanation))
}

// A new approval goes last, so it never takes a mismatch from a defect that's already listed.
pub fn Review.approve(edit self, explanation: Explanation) {
  claim @approved
    == old @approved + (if old @has_decided(explanation) { [] } else { [explanation] })
  claim @rejected == old @rejected

  if not @has_decided(explanation) { @approved.push(explanation) }
}

pub fn Review.reject(edit self, explanation: Explanation) {
  claim @approved == old @approved and @has_decided(explanation)

  if not @has_decided(explanation) { @rejected.push(explanation) }
}

pub fn Review.reopen(edit self, explanation: Explanation) {
  claim not @has_decided(explanation)
  claim @approved == (old @approved).filter(it => not it.is_about_same(explanation))

  @approved.retain(it => not it.is_about_same(explanation))
  @rejected.retain(it => not it.is_about_same(explanation))
}
