// Makes runs, cases and analyses for the tests that don't open the page.
import ../casefile { Case, Format }
import ../reading/pairing
import ../reading/sheet { Sheet }
import ../reading/sources { Treatment }
import ../rules/explanation { Explanation }
import ../rules/ledger
import ../rules/review { Review }
import ../rules/run { Both, Run }
import ../rules/tolerance { Tolerance }
import ../sample/sample
import ../search/analysis { Analysis }
import ../search/findings { Finding, Proposal }
import ../search/queue
import ../words

// In these outputs, a space ends a line and a comma ends a cell.
pub fn run_of(
  legacy: Str,
  replacement: Str,
  treatments: [(Text, Treatment)] = [],
  tolerances: [(Text, Text)] = [],
) -> Run {
  sheets = Both { legacy: Sheet.read(lines(legacy)), replacement: Sheet.read(lines(replacement)) }
  pairing.pair(sheets, Map.of(treatments, it => it), tolerances: tolerances_of(tolerances))
}

pub fn tolerances_of(typed: [(Text, Text)]) -> Map<Text, Tolerance> {
  var tolerances = Map<Text, Tolerance>()
  for (name, text) in typed { tolerances[name] = Tolerance.read(text) else continue }
  tolerances
}

pub fn lines(spaced: Str) -> Text { spaced.replace(" ", "\n") }

pub fn sample_run() -> Run {
  outputs = sample.outputs()
  sheets = Both { legacy: Sheet.read(outputs.legacy), replacement: Sheet.read(outputs.replacement) }
  pairing.pair(sheets, Map())
}

// These outputs are taken as they are. The copybook is the old one's.
pub fn case_of(legacy: Str, replacement: Str, copybook: Str = "") -> Case {
  formats = Both { legacy: Format { copybook }, replacement: Format {} }
  Case { outputs: Both { legacy, replacement }, formats }
}

pub fn analyzed(case: Case) -> Analysis {
  :analyzed(found) = case.examine() else panic("the outputs weren't compared")
  found
}

// Each mismatch, as in "001 fee: 1.50 ≠ 1.51".
pub fn differences(paired: Run) -> List<Text> {
  paired.mismatches.map(it => {
    place = "{paired.records[it.record].label} {paired.columns[it.column].name}"
    "{place}: {paired.pretty(it, :legacy)} ≠ {paired.pretty(it, :replacement)}"
  })
}

pub fn at_its_best(finding: Finding) -> Explanation { finding.under(finding.scopes[0].condition) }

// The queue, once these decisions have been made.
pub fn proposed(found: Analysis, review: Review = Review {}) -> List<Proposal> {
  untaken = ledger.tally(found.run, review.approved).untaken
  queue.proposals(found.run, found.findings, review, untaken)
}

// Each proposal for a run, as how many it would take and what its habit is.
pub fn proposed_habits(paired: Run) -> List<Text> {
  found = analysis.analyze(paired, Map())
  proposed(found).map(it => {
    "{it.gain}: {words.sentence(found.findings[it.finding].habit, paired.columns)}"
  })
}
