// The files that the analyst can hand on.
import csv
import ../rules/ledger { Ledger }
import ../rules/run { Mismatch, Run }
import ../words
import ./balances
import ./clues
import ./defects { Defect }
import ./pairing_notes

const max_examples = 3

// One row for each mismatch, and one for each record that has no partner.
pub fn spreadsheet(run: Run, listed: [Defect], ledger: Ledger) -> Text {
  claim csv.Writer.write_row.calls.size == 1 + run.mismatches.size + run.strays.size
  claim before csv.Writer.write_row(_, row) {
    belongs_at(row, csv.Writer.write_row.calls.size - 1, run, ledger)
  }

  var out = csv.Writer.for_people(',')
  out.write_row(["record", "column", "old", "new", "difference", "defect", "explanation"])
  owners = ledger.owners()
  for cell in run.mismatches { out.write_row(row_of(run, listed, cell, owners.get(cell))) }
  for stray in run.strays {
    out.write_row([stray.label, "", "", "", "", "", "Only in {stray.side.phrase}"])
  }

  // Excel needs this mark to read the file as UTF-8.
  "\u{feff}{out.take_text()}"
}

// Whether this is the right row for a place under the header: first each of the run's mismatches,
// under the defect that the ledger has it under, and then each record that has no partner.
spec fn belongs_at(row: [Text], at: Int, run: Run, ledger: Ledger) -> Bool {
  if at < 0 { return true }
  if run.mismatches.get(at) is some(cell) {
    return any owner: Size? { ledger.puts(cell, owner) and tells_of(row, run, cell, owner) }
  }

  run.strays.get(at - run.mismatches.size) is some(stray)
    and row.size == 7
    and row[0] == stray.label
    and row[5] == ""
}

spec fn tells_of(row: [Text], run: Run, cell: Mismatch, owner: Size?) -> Bool {
  row.size == 7
    and run.records.get(cell.record)?.label == row[0]
    and run.columns.get(cell.column)?.name == row[1]
    and if owner is some(at) {
      row[5] == "D{at + 1}"
    } else {
      row[5] == "" and row[6] == "Unexplained"
    }
}

fn row_of(run: Run, listed: [Defect], cell: Mismatch, owner: Size?) -> List<Text> {
  claim tells_of(result, run, cell, owner)

  (record, column) = (run.records[cell.record], run.columns[cell.column])
  [
    record.label,
    column.name,
    record.value(:legacy, cell.column).plain(column.places.legacy),
    record.value(:replacement, cell.column).plain(column.places.replacement),
    run.gap(cell)?.plain(column.most_places()) else "",
    owner.map(words.defect_name) else "",
    owner.map(at => words.title(listed[at].explanation, run.columns)) else "Unexplained",
  ]
}

// The defect list in Markdown, followed by all that's still open.
pub fn report(run: Run, listed: [Defect], ledger: Ledger) -> Text {
  left = ledger.unexplained.size
  var summary: List<Text> = [
    "- Records compared: {run.records.size.with_commas()}",
    "- Records with no partner: {run.strays.size.with_commas()}",
    "- Mismatches: {run.mismatches.size.with_commas()}",
    "- Explained: {(run.mismatches.size - left).with_commas()}",
    "- Unexplained: {left.with_commas()}",
  ]

  if pairing_notes.uncompared(run) is some(uncompared) {
    summary.push("- {uncompared.heading()}:")
    summary.extend(uncompared.lines.map(line => "  - {line}"))
  }

  var parts: List<Text> = ["# Parallel run: defect list", summary.join("\n")]
  for defect in listed { parts.extend(about_defect(run, defect)) }
  for remainder in clues.remainders(run, ledger.unexplained) {
    column = run.columns[remainder.column]
    parts.push("## Unexplained in {column.name}")
    parts.extend(remainder.clues.map(clue => words.clue(clue, column, run.columns)))
    parts.push(facts(run, remainder.column, remainder.cells).join("\n"))
  }

  for balance in balances.hidden(run) {
    parts.push("## Errors that cancel in the total of {run.columns[balance.column].name}")
    parts.push(facts(run, balance.column, balance.cells).join("\n"))
  }

  "{parts.join("\n\n")}\n"
}

fn about_defect(run: Run, defect: Defect) -> List<Text> {
  explanation = defect.explanation
  var lines: List<Text> = [
    "- Where: {explanation.condition.write(run.columns)}",
    "- Counterexamples: {defect.counterexamples.size.with_commas()}",
  ]

  if not defect.causes.is_empty() { lines.push("- Follows from: {words.causes(defect.causes)}") }
  [
    "## {words.defect_name(defect.position)}. {words.title(explanation, run.columns)}",
    words.sentence(explanation.habit, run.columns),
    (lines + facts(run, explanation.column, defect.cells)).join("\n"),
  ]
}

fn facts(run: Run, column: Size, cells: [Mismatch]) -> List<Text> {
  var lines: List<Text> = ["- Mismatches: {cells.size.with_commas()}"]
  if defects.total_of(run, column, cells) is some(total) {
    places = run.columns[column].most_places()
    lines.push("- Net {total.net().signed(places)}, gross {total.gross().pretty(places)}")
  }

  for cell in cells[..min(cells.size, max_examples)] {
    values = "old {run.pretty(cell, :legacy)}, new {run.pretty(cell, :replacement)}"
    lines.push("- Example: record {run.records[cell.record].label}, {values}")
  }

  lines
}
