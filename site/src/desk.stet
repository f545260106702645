// What the analyst is looking at.
import widgets/toasts
import ./rules/condition { Condition }
import ./rules/explanation { Evidence, Explanation }
import ./rules/habit { Habit }
import ./rules/run { Mismatch }
import ./search/clauses { Counts }
import ./search/conditions { Scope }
import ./search/findings { Finding, Proposal }
import ./search/queue
import ./session
import ./words

pub table Tab | label: Str {
  review      | "Review"
  defects     | "Defects"
  unexplained | "Unexplained"
  totals      | "Totals"
  strays      | "Unpaired"
}

// The explanation that's up for a decision. `gain` has the mismatches that it would take,
// tolerated or not.
pub data Hearing {
  finding: Size,
  explanation: Explanation,
  evidence: Evidence,
  gain: List<Mismatch>,
  // The conditions to choose from: the page's, and then the last one that she built.
  scopes: List<Scope>,
}

pub var tab = Tab.review

// The one column whose unexplained mismatches are listed, if she has chosen one.
pub var column: Size? = none

// The finding that she has picked from the queue.
var picked: Size? = none

// The condition that she last gave each habit in each column.
var chosen = Map<(Size, Habit), Condition>()

// The one that she last built for each, which stays on offer while she looks at others.
var built = Map<(Size, Habit), Condition>()

pub live proposals = queue.proposals(
  session.analysis.run, session.analysis.findings, session.review, session.ledger.untaken,
)

pub live hearing: Hearing? = @current.map(hear)

live current: Proposal? =
  @proposals.first_where(it => @picked == it.finding) else @proposals.first()

fn hear(proposal: Proposal) -> Hearing {
  (run, all) = (session.analysis.run, session.analysis.findings)
  found = all[proposal.finding]
  var scopes = proposal.choices(all), explanation = proposal.explanation(all)
  subject = subject_of(explanation)
  if @built.get(subject) is some(own) { _ = offer(edit scopes, found, own) }
  if @chosen.get(subject) is some(own) { explanation.condition = offer(edit scopes, found, own) }

  gain = session.ledger.untaken.filter(mismatch => explanation.covers(run, mismatch))
  Hearing {
    finding: proposal.finding,
    explanation,
    evidence: explanation.evidence(run),
    gain,
    scopes,
  }
}

// Adds a condition of hers to the choices, unless one says the same. Returns it as it's listed.
fn offer(edit scopes: List<Scope>, found: Finding, condition: Condition) -> Condition {
  if conditions.among(scopes, condition) is some(listed) { return listed.condition }
  scopes.push(found.scope_for(session.analysis.run, condition))
  condition
}

fn subject_of(explanation: Explanation) -> (Size, Habit) { (explanation.column, explanation.habit) }

pub fn show(next: Tab) { @tab = next }

pub fn show_unexplained(only: Size?) { (@tab, @column) = (:unexplained, only) }

pub fn pick(finding: Size) { @picked = finding }

pub fn choose_condition(finding: Size, condition: Condition) {
  @picked = finding
  @chosen[subject_of(session.analysis.findings[finding].anywhere())] = condition
}

pub fn build_condition(finding: Size, condition: Condition) {
  @built[subject_of(session.analysis.findings[finding].anywhere())] = condition
  choose_condition(finding, condition)
}

// A condition that the page doesn't offer counts as hers, though she built it before a reload. One
// that no longer suits its columns gives way to the page's own.
pub fn reopen(explanation: Explanation) {
  session.reopen(explanation)
  if not explanation.condition.suits(session.analysis.run.columns) { return }

  is_offered = session.analysis.findings.any(
    it => it.anywhere().is_about_same(explanation)
      and conditions.among(it.scopes, explanation.condition) is not none
  )
  if not is_offered { @built[subject_of(explanation)] = explanation.condition }
  @chosen[subject_of(explanation)] = explanation.condition
}

pub action offer_undo(explanation: Explanation, verb: Text) {
  restart if running

  title = words.title(explanation, session.analysis.run.columns)
  if await toasts.show_with_button("{verb}: {title}", "Undo") { reopen(explanation) }
}

// A new analysis numbers its findings afresh, and may have other columns for an Undo to strike.
pub fn clear() {
  offer_undo.stop()
  (@tab, @picked, @chosen, @built, @column) = (:review, none, Map(), Map(), none)
}

pub fn Hearing.counts(self) -> Counts { findings.counts_of(@evidence) }
