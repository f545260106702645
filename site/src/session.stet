// The case that's open, and what has been found in it.
import worker
import ./casefile { Case, Problem }
import ./rules/ledger as ledgers
import ./rules/review { Review }
import ./rules/run { Both }
import ./search/analysis { Analysis }

pub var case = Case {}
pub var analysis = Frozen.of(Analysis.empty())
pub var review = Review {}
pub var is_editing = true
pub var problems = List<Problem>()

pub live ledger = ledgers.tally(@analysis.run, @review.approved)

pub action compare(outputs: Both<Text>) {
  restart if running

  @problems = []
  next = Case { ..@case, outputs }
  outcome = (await worker.run(() => next.examine())) else next.examine()
  match take outcome {
    :refused(found) => @problems = found
    :analyzed(found) => {
      @case = next
      @analysis = Frozen.of(found)
      @is_editing = false
    }
  }
}

pub fn edit_outputs() { @is_editing = true }
