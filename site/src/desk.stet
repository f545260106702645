// What the analyst is looking at.
import widgets/toasts
import ./rules/condition { Condition }
import ./rules/explanation { Evidence, Explanation }
import ./rules/run { Mismatch }
import ./search/clauses { Counts }
import ./search/queue
import ./session
import ./words

pub table Tab | label: Str {
  review      | "Review"
  defects     | "Defects"
  unexplained | "Unexplained"
  totals      | "Totals"
  strays      | "Unpaired"
}

// A finding that she has picked from the queue, and the condition that she's trying it with.
data Choice { finding: Size, condition: Condition }

// The explanation that's up for a decision. `gain` has the unexplained mismatches that it covers.
pub data Hearing {
  finding: Size,
  explanation: Explanation,
  evidence: Evidence,
  gain: List<Mismatch>,
}

pub var tab = Tab.review

// The one column whose unexplained mismatches are listed, if she has chosen one.
pub var column: Size? = none

var choice: Choice? = none

pub live proposals =
  queue.proposals(session.analysis.findings, session.review, session.ledger.unexplained)

pub live hearing: Hearing? = @current.map(hear)

live current: Choice? = match @choice {
  some(chosen) if @proposals.any(it => it.finding == chosen.finding) => chosen
  else => @proposals.first().map(first => as_proposed(first.finding))
}

fn as_proposed(finding: Size) -> Choice {
  Choice { finding, condition: session.analysis.findings[finding].explanation.condition }
}

fn hear(chosen: Choice) -> Hearing {
  run = session.analysis.run
  explanation = Explanation {
    ..session.analysis.findings[chosen.finding].explanation,
    condition: chosen.condition,
  }

  gain = session.ledger.unexplained.filter(mismatch => explanation.covers(run, mismatch))
  Hearing { finding: chosen.finding, explanation, evidence: explanation.evidence(run), gain }
}

pub fn show(next: Tab) { @tab = next }

pub fn show_unexplained(only: Size?) { (@tab, @column) = (:unexplained, only) }

pub fn pick(finding: Size) { @choice = as_proposed(finding) }

pub fn try_condition(finding: Size, condition: Condition) {
  @choice = Choice { finding, condition }
}

pub action offer_undo(explanation: Explanation, verb: Text) {
  restart if running

  title = words.title(explanation, session.analysis.run.columns)
  if await toasts.show_with_button("{verb}: {title}", "Undo") { session.reopen(explanation) }
}

// A new analysis numbers its findings afresh, and may have other columns for an Undo to strike.
pub fn clear() {
  offer_undo.stop()
  (@tab, @choice, @column) = (:review, none, none)
}

pub fn Hearing.counts(self) -> Counts {
  Counts { hits: @evidence.reproduced.size, others: @evidence.counterexamples.size }
}
