// What the analyst is looking at.
import widgets/toasts
import ./rules/condition { Condition }
import ./rules/explanation { Evidence, Explanation }
import ./rules/habit { Habit }
import ./rules/run { Mismatch }
import ./search/clauses { Counts }
import ./search/conditions { Lead }
import ./search/queue
import ./session
import ./words

pub table Tab | label: Str {
  review      | "Review"
  defects     | "Defects"
  unexplained | "Unexplained"
  totals      | "Totals"
  strays      | "Unpaired"
}

// The explanation that's up for a decision. `gain` has the mismatches that it would take,
// tolerated or not.
pub data Hearing {
  finding: Size,
  explanation: Explanation,
  evidence: Evidence,
  gain: List<Mismatch>,
  // The conditions to choose from: the page's, and then the last one that she built.
  scopes: List<Lead>,
}

pub var tab = Tab.review

// The one column whose unexplained mismatches are listed, if she has chosen one.
pub var column: Size? = none

// The finding that she has picked from the queue.
var picked: Size? = none

// The condition that she last gave each habit in each column.
var chosen = Map<(Size, Habit), Condition>()

// The one that she last built for each, which stays on offer while she looks at others.
var built = Map<(Size, Habit), Condition>()

pub live proposals =
  queue.proposals(session.analysis.findings, session.review, session.ledger.untaken)

pub live hearing: Hearing? = @current.map(hear)

live current: Size? =
  (@proposals.first_where(it => @picked == it.finding) else @proposals.first())?.finding

fn hear(finding: Size) -> Hearing {
  (run, found) = (session.analysis.run, session.analysis.findings[finding])
  condition = @chosen.get(subject_of(found.explanation)) else found.explanation.condition
  explanation = Explanation { ..found.explanation, condition }
  evidence = explanation.evidence(run)
  gain = session.ledger.untaken.filter(mismatch => explanation.covers(run, mismatch))

  var scopes = found.scopes
  if @built.get(subject_of(explanation)) is some(own) and found.offered(own) is none {
    inside = if own == condition {
      counts_of(evidence)
    } else {
      counts_of(Explanation { ..explanation, condition: own }.evidence(run))
    }

    scopes.push(Lead { condition: own, inside })
  }

  Hearing { finding, explanation, evidence, gain, scopes }
}

fn subject_of(explanation: Explanation) -> (Size, Habit) { (explanation.column, explanation.habit) }

pub fn show(next: Tab) { @tab = next }

pub fn show_unexplained(only: Size?) { (@tab, @column) = (:unexplained, only) }

pub fn pick(finding: Size) { @picked = finding }

pub fn choose_condition(finding: Size, condition: Condition) {
  found = session.analysis.findings[finding]
  @picked = finding
  @chosen[subject_of(found.explanation)] = found.offered(condition) else condition
}

pub fn build_condition(finding: Size, condition: Condition) {
  @built[subject_of(session.analysis.findings[finding].explanation)] = condition
  choose_condition(finding, condition)
}

// A condition that the page doesn't offer counts as hers, though she built it before a reload. One
// that no longer suits its columns gives way to the page's own.
pub fn reopen(explanation: Explanation) {
  session.reopen(explanation)
  if not explanation.condition.suits(session.analysis.run.columns) { return }

  findings = session.analysis.findings
  finding = findings.find_where(it => it.explanation.is_about_same(explanation))
  offered = if finding is some(at) { findings[at].offered(explanation.condition) } else { none }
  if offered is none { @built[subject_of(explanation)] = explanation.condition }
  @chosen[subject_of(explanation)] = offered else explanation.condition
}

pub action offer_undo(explanation: Explanation, verb: Text) {
  restart if running

  title = words.title(explanation, session.analysis.run.columns)
  if await toasts.show_with_button("{verb}: {title}", "Undo") { reopen(explanation) }
}

// A new analysis numbers its findings afresh, and may have other columns for an Undo to strike.
pub fn clear() {
  offer_undo.stop()
  (@tab, @picked, @chosen, @built, @column) = (:review, none, Map(), Map(), none)
}

pub fn Hearing.counts(self) -> Counts { counts_of(@evidence) }

fn counts_of(evidence: Evidence) -> Counts {
  Counts { hits: evidence.reproduced.size, others: evidence.counterexamples.size }
}
