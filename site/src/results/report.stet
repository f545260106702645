// The download of the defect list, as Markdown.
import ../rules/formula { Formula }
import ../rules/ledger { Ledger }
import ../rules/run { Mismatch, Run }
import ../words
import ./balances { Accident, Balance }
import ./clues { Remainder }
import ./defects { Defect }
import ./markdown { Section, figure, states }
import ./summary

const max_examples = 3

// The defect list, followed by all that's still open.
pub fn write(run: Run, formulas: [Formula?], listed: [Defect], ledger: Ledger) -> Text {
  "{sections(run, formulas, listed, ledger).map(section => section.write()).join("\n\n")}\n"
}

// After the summary, there's one for each defect, each column with something unexplained, each
// total that hides errors, and each calculated column that does.
fn sections(run: Run, formulas: [Formula?], listed: [Defect], ledger: Ledger) -> List<Section> {
  spec open = clues.remainders(run, ledger.unexplained)
  spec hidden = balances.hidden(run)
  spec accidents = balances.accidents(run, formulas)
  claim result.size == 1 + listed.size + open.size + hidden.size + accidents.size
  claim summary.tells_all(result[0].facts, run, ledger)
  claim every at, defect in listed { is_about(result[1 + at], defect) }
  claim every at, remainder in open { counts(result[1 + listed.size + at], remainder.cells) }
  claim every at, balance in hidden {
    counts(result[1 + listed.size + open.size + at], balance.cells)
  }

  claim every at, accident in accidents {
    counts_both(result[1 + listed.size + open.size + hidden.size + at], accident)
  }

  [Section { heading: "# Parallel run: defect list", facts: summary.facts(run, ledger) }]
    + listed.map(defect => about_defect(run, defect))
    + clues.remainders(run, ledger.unexplained).map(remainder => about_remainder(run, remainder))
    + balances.hidden(run).map(balance => about_balance(run, balance))
    + balances.accidents(run, formulas).map(accident => about_accident(run, accident))
}

spec fn counts(section: Section, cells: [Mismatch]) -> Bool {
  states(section.facts, "Mismatches", cells.size)
}

spec fn counts_both(section: Section, accident: Accident) -> Bool {
  states(section.facts, "Records", accident.records.size) and counts(section, accident.cells)
}

spec fn is_about(section: Section, defect: Defect) -> Bool {
  section.heading.starts_with("## D{defect.position + 1}. ")
    and counts(section, defect.cells)
    and states(section.facts, "Counterexamples", defect.counterexamples.size)
}

fn about_defect(run: Run, defect: Defect) -> Section {
  claim is_about(result, defect)

  explanation = defect.explanation
  var lines: List<Text> = [
    "- Where: {explanation.condition.write(run.columns)}",
    figure("Counterexamples", defect.counterexamples.size),
  ]

  if not defect.causes.is_empty() {
    lines.push("- {words.follows_from(explanation.habit)}: {words.causes(defect.causes)}")
  }

  var prose: List<Text> = [words.sentence(explanation.habit, run.columns)]
  if words.lapse(defect.position, explanation.condition, run.columns) is some(note) {
    prose.push(note)
  }

  Section {
    heading: "## {words.defect_name(defect.position)}. {words.title(explanation, run.columns)}",
    prose,
    facts: lines + facts(run, explanation.column, defect.cells),
  }
}

fn about_remainder(run: Run, remainder: Remainder) -> Section {
  claim counts(result, remainder.cells)

  column = run.columns[remainder.column]
  Section {
    heading: "## Unexplained in {column.name}",
    prose: remainder.clues.map(clue => words.clue(clue, column, run.columns)),
    facts: facts(run, remainder.column, remainder.cells),
  }
}

fn about_balance(run: Run, balance: Balance) -> Section {
  claim counts(result, balance.cells)

  Section {
    heading: "## Errors that cancel in the total of {run.columns[balance.column].name}",
    facts: facts(run, balance.column, balance.cells),
  }
}

fn about_accident(run: Run, accident: Accident) -> Section {
  claim counts_both(result, accident)

  name = run.columns[accident.column].name
  figures: List<Text> = [
    figure("Records", accident.records.size),
    figure("Mismatches", accident.cells.size),
  ]
  shown = accident.records[..min(accident.records.size, max_examples)]
  Section {
    heading: "## Errors that cancel among the parts of {name}",
    prose: ["In these records, {name} agrees but its parts don’t."],
    facts: figures + shown.map(record => example_of_parts(run, record, accident.parts)),
  }
}

// A part that's left out under Columns is no mismatch, but it's shown, since it does the
// cancelling.
fn example_of_parts(run: Run, record: Size, parts: [Size]) -> Text {
  differences = parts
    .filter(column => run.records[record].differs(column))
    .map(column => "{run.columns[column].name}: {old_and_new(run, Mismatch { record, column })}")
  "- Example: record {run.records[record].label}; {differences.join("; ")}"
}

fn old_and_new(run: Run, cell: Mismatch) -> Text {
  "old {run.pretty(cell, :legacy)}, new {run.pretty(cell, :replacement)}"
}

fn facts(run: Run, column: Size, cells: [Mismatch]) -> List<Text> {
  claim result.size > 0 and result[0] == "- Mismatches: " + decimal_with_commas(cells.size)

  var lines: List<Text> = [figure("Mismatches", cells.size)]
  if defects.total_of(run, column, cells) is some(total) {
    places = run.columns[column].most_places()
    lines.push("- Net {total.net().signed(places)}, gross {total.gross().pretty(places)}")
  }

  for cell in cells[..min(cells.size, max_examples)] {
    lines.push("- Example: record {run.records[cell.record].label}, {old_and_new(run, cell)}")
  }

  lines
}
