// The case that's open, and what has been found and decided in it. The case and the decisions are
// saved in the browser, and the rest is worked out again after a reload.
import storage
import worker
import ./casefile { Case, Decisions, Format, Problem }
import ./desk
import ./earlier_clauses
import ./results/all_clears { AllClear }
import ./results/allowances as allowance_list
import ./results/defects as defect_list
import ./rules/explanation { Explanation }
import ./rules/ledger as ledgers
import ./rules/review { Review }
import ./rules/run { Both, Column, Mismatch }
import ./search/analysis { Analysis }
import ./words

// While `matching`, she's asked to match some of these names, since the outputs share none.
pub type Stage = loading | restoring | pasting | matching(Both<List<Text>>) | working

const latest = "latest"

// Outputs can run to many megabytes, which is too much for a slot.
live saved_cases = storage.records<Case>("cases")
live decisions = storage.slot("decisions", Decisions {}, to_text: casefile.write_decisions)

pub var stage = Stage.loading
pub var case = Case {}
pub var analysis = Frozen.of(Analysis.empty())
pub var problems = List<Problem>()

// Another tab may have added to it since this one's case was opened.
pub live setup = @saved_cases.all.get(latest)?.setup else @case.setup

pub live has_run = not @analysis.run.columns.is_empty()
live layout = casefile.layout_of(@analysis.run.columns)

pub live review =
  earlier_clauses.with_kinds(@decisions.value.reviews.get(@layout) else Review {}, @analysis.run)

pub live ledger = ledgers.tally(@analysis.run, @review.approved)
pub live defects = defect_list.list(@analysis.run, @review.approved, @ledger)
pub live allowances = allowance_list.of_columns(@analysis.run, @ledger.tolerated)
pub live owners = @ledger.owners()
pub live tolerated = Set.of(@ledger.tolerated)

// Another tab has changed this run's matches, and the decisions have moved with them.
live is_behind = @stage == :working
  and not open.running
  and @saved_cases.all.get(latest) is some(saved)
  and saved.setup.matches != @case.setup.matches
  and saved.has_outputs_of(@case)

task restore {
  run while (@stage == :loading and not @saved_cases.is_loading) or @is_behind

  if @saved_cases.all.get(latest) is some(saved) {
    (@stage, @case) = (:restoring, saved)
    open(saved)
  } else {
    @stage = :pasting
  }
}

// The form stays up meanwhile, so that a paste that's refused isn't lost.
pub fn compare(outputs: Both<Text>, formats: Both<Format>) {
  @stage = :pasting
  open(Case { outputs, formats, setup: @setup })
}

pub action open(next: Case) {
  restart if running

  @problems = []
  outcome = (await worker.run(() => next.examine())) else next.examine()
  match take outcome {
    :refused(found) => @problems = found
    :unmatched(names) => enter(next, Frozen.of(Analysis.empty()), :matching(names))
    :analyzed(found) => enter(next, Frozen.of(found), :working)
  }
}

fn enter(next: Case, found: Frozen<Analysis>, next_stage: Stage) {
  if @stage != :restoring {
    @saved_cases.set(latest, next)
    keep_decisions(next, found.run.columns)
  }

  (@case, @analysis, @stage) = (next, found, next_stage)
  desk.clear()
}

// If the same outputs come to have other columns, it's the matches that have changed.
fn keep_decisions(next: Case, after: List<Column>) {
  if not @has_run or casefile.layout_of(after) == @layout or not next.has_outputs_of(@case) {
    return
  }

  before = @analysis.run.columns
  @decisions.change(it => it.carry_over(before, after))
}

pub fn edit_outputs() { @stage = :pasting }

pub fn stop_editing() {
  open.stop()
  (@problems, @stage) = ([], :working)
}

// Leaves nothing of the outputs or the decisions in this browser.
pub fn forget() {
  open.stop()
  @saved_cases.remove(latest)
  @decisions.set(Decisions {})
  (@case, @analysis, @problems, @stage) = (Case {}, Frozen.of(Analysis.empty()), [], :pasting)
  desk.clear()
}

pub fn approve(explanation: Explanation) {
  columns = @layout
  @decisions.change(it => it.review_of(columns).approve(explanation))
}

pub fn reject(explanation: Explanation) {
  columns = @layout
  @decisions.change(it => it.review_of(columns).reject(explanation))
}

pub fn reopen(explanation: Explanation) {
  columns = @layout
  @decisions.change(it => it.review_of(columns).reopen(explanation))
}

pub fn all_clear(which: AllClear) -> List<Text> { which.sentences(@analysis.run, @ledger) }

// What has become of one cell, in a few words.
pub fn status_of(cell: Mismatch) -> Text {
  if not @analysis.run.records[cell.record].differs(cell.column) { return "The systems agree" }
  if @owners.get(cell) is some(owner) { return "Counted under {words.defect_name(owner)}" }
  if @tolerated.has(cell) { "Tolerated" } else { "Unexplained" }
}
