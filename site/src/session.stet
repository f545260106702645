// The case that's open, and what has been found in it.
import worker
import ./casefile { Case, Problem }
import ./desk
import ./results/defects as defect_list
import ./rules/explanation { Explanation }
import ./rules/ledger as ledgers
import ./rules/review { Review }
import ./rules/run { Both, Mismatch }
import ./search/analysis { Analysis }
import ./words

pub type Stage = pasting | working

pub var case = Case {}
pub var analysis = Frozen.of(Analysis.empty())
pub var review = Review {}
pub var stage = Stage.pasting
pub var problems = List<Problem>()

pub live ledger = ledgers.tally(@analysis.run, @review.approved)
pub live defects = defect_list.list(@analysis.run, @review.approved, @ledger)
pub live owners = @ledger.owners()

pub fn compare(outputs: Both<Text>) { open(Case { ..@case, outputs }) }

pub action open(next: Case) {
  restart if running

  @problems = []
  outcome = (await worker.run(() => next.examine())) else next.examine()
  match take outcome {
    :refused(found) => @problems = found
    :analyzed(found) => {
      @case = next
      @analysis = Frozen.of(found)
      @review = Review {}
      desk.clear()
      @stage = :working
    }
  }
}

pub fn edit_outputs() { @stage = :pasting }

pub fn approve(explanation: Explanation) { @review.approve(explanation) }
pub fn reject(explanation: Explanation) { @review.reject(explanation) }
pub fn reopen(explanation: Explanation) { @review.reopen(explanation) }

// What has become of one cell, in a few words.
pub fn status_of(cell: Mismatch) -> Text {
  if not @analysis.run.records[cell.record].differs(cell.column) { return "The systems agree" }
  owner = @owners.get(cell) else return "Unexplained"
  "Counted under {words.defect_name(owner)}"
}
