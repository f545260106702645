// What the analyst is looking at.
import widgets/toasts
import ./rules/condition { Condition }
import ./rules/explanation { Evidence, Explanation }
import ./rules/habit { Habit }
import ./rules/run { Mismatch }
import ./search/clauses { Counts }
import ./search/queue
import ./session
import ./words

pub table Tab | label: Str {
  review      | "Review"
  defects     | "Defects"
  unexplained | "Unexplained"
  totals      | "Totals"
  strays      | "Unpaired"
}

// The explanation that's up for a decision. `gain` has the unexplained mismatches that it covers.
pub data Hearing {
  finding: Size,
  explanation: Explanation,
  evidence: Evidence,
  gain: List<Mismatch>,
}

pub var tab = Tab.review

// The one column whose unexplained mismatches are listed, if she has chosen one.
pub var column: Size? = none

// The finding that she has picked from the queue.
var picked: Size? = none

// The condition that she last gave each habit in each column.
var conditions = Map<(Size, Habit), Condition>()

pub live proposals =
  queue.proposals(session.analysis.findings, session.review, session.ledger.unexplained)

pub live hearing: Hearing? = @current.map(hear)

live current: Size? =
  (@proposals.first_where(it => @picked == it.finding) else @proposals.first())?.finding

fn hear(finding: Size) -> Hearing {
  run = session.analysis.run
  proposed = session.analysis.findings[finding].explanation
  condition = @conditions.get((proposed.column, proposed.habit)) else proposed.condition
  explanation = Explanation { ..proposed, condition }
  gain = session.ledger.unexplained.filter(mismatch => explanation.covers(run, mismatch))
  Hearing { finding, explanation, evidence: explanation.evidence(run), gain }
}

pub fn show(next: Tab) { @tab = next }

pub fn show_unexplained(only: Size?) { (@tab, @column) = (:unexplained, only) }

pub fn pick(finding: Size) { @picked = finding }

pub fn try_condition(finding: Size, condition: Condition) {
  @picked = finding
  keep_condition(Explanation { ..session.analysis.findings[finding].explanation, condition })
}

pub fn reopen(explanation: Explanation) {
  keep_condition(explanation)
  session.reopen(explanation)
}

fn keep_condition(explanation: Explanation) {
  @conditions[(explanation.column, copy explanation.habit)] = explanation.condition
}

pub action offer_undo(explanation: Explanation, verb: Text) {
  restart if running

  title = words.title(explanation, session.analysis.run.columns)
  if await toasts.show_with_button("{verb}: {title}", "Undo") { reopen(explanation) }
}

// A new analysis numbers its findings afresh, and may have other columns for an Undo to strike.
pub fn clear() {
  offer_undo.stop()
  (@tab, @picked, @conditions, @column) = (:review, none, Map(), none)
}

pub fn Hearing.counts(self) -> Counts {
  Counts { hits: @evidence.reproduced.size, others: @evidence.counterexamples.size }
}
