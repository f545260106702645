// What the analyst has decided so far.
import ./explanation { Explanation }
import ./formula

// A habit in a column has one decision at most, whatever its condition.
pub data Review { approved: List<Explanation> = [], rejected: List<Explanation> = [] }

pub fn Review.has_decided(self, explanation: Explanation) -> Bool {
  @approved.any(it => it.is_about_same(explanation)) or @has_rejected(explanation)
}

pub fn Review.has_rejected(self, explanation: Explanation) -> Bool {
  @rejected.any(it => it.is_about_same(explanation))
}

// Whether the approved explanations work out this one's inputs from its own column. Each keeps the
// formula that it was approved with, so that can happen once a run's formulas have changed.
pub fn Review.is_circular_with(self, explanation: Explanation) -> Bool {
  formula
    .sources(
      explanation.habit.inputs(),
      column => @approved.filter(it => it.column == column).flat_map(it => it.habit.inputs()),
    )
    .has(explanation.column)
}

// A new approval goes last, so it never takes a mismatch from a defect that's already listed.
pub fn Review.approve(edit self, explanation: Explanation) {
  spec is_refused = old @has_decided(explanation) or old @is_circular_with(explanation)
  claim @approved == old @approved + (if is_refused { [] } else { [explanation] })
  claim @rejected == old @rejected

  if @has_decided(explanation) or @is_circular_with(explanation) { return }
  @approved.push(explanation)
}

pub fn Review.reject(edit self, explanation: Explanation) {
  claim @approved == old @approved and @has_decided(explanation)

  if not @has_decided(explanation) { @rejected.push(explanation) }
}

pub fn Review.reopen(edit self, explanation: Explanation) {
  claim not @has_decided(explanation)
  claim @approved == (old @approved).filter(it => not it.is_about_same(explanation))

  @approved.retain(it => not it.is_about_same(explanation))
  @rejected.retain(it => not it.is_about_same(explanation))
}
