// The files that the analyst can hand on.
import csv
import ../rules/formula { Formula }
import ../rules/ledger { Ledger }
import ../rules/run { Mismatch, Run, Side }
import ../words
import ./allowances
import ./balances { Accident, Balance }
import ./clues { Remainder }
import ./defects { Defect }
import ./pairing_notes

const max_examples = 3

// One row for each mismatch, tolerated or not, and one for each record that has no partner.
pub fn spreadsheet(run: Run, formulas: [Formula?], listed: [Defect], ledger: Ledger) -> Text {
  claim csv.Writer.write_row.calls.size == 1 + run.mismatches.size + run.strays.size
  claim before csv.Writer.write_row(_, row) {
    belongs_at(row, csv.Writer.write_row.calls.size - 1, run, formulas, ledger)
  }

  var out = csv.Writer.for_people(',')
  out.write_row(["record", "column", "old", "new", "difference", "defect", "explanation"])
  owners = ledger.owners()
  tolerated = Set.of(ledger.tolerated)
  cancelling = if ledger.tolerated.is_empty() { Set() } else { balances.cancelling(run, formulas) }
  for cell in run.mismatches {
    status = status_of(tolerated.has(cell), cancelling.has(cell))
    out.write_row(row_of(run, listed, cell, owners.get(cell), status))
  }

  for stray in run.strays {
    out.write_row([stray.label, "", "", "", "", "", "Only in {stray.side.phrase}"])
  }

  // Excel needs this mark to read the file as UTF-8.
  "\u{feff}{out.take_text()}"
}

// What a row says of a mismatch that no defect takes.
table status_of(is_tolerated: Bool, cancels: Bool) -> Str {
  false | _     => "Unexplained"
  true  | false => "Tolerated"
  true  | true  => "Tolerated, but cancels in a total"
}

// Whether this is the right row for a place under the header: first each mismatch, as the ledger
// counts it, and then each record that has no partner.
spec fn belongs_at(row: [Text], at: Int, run: Run, formulas: [Formula?], ledger: Ledger) -> Bool {
  if at < 0 { return true }
  if run.mismatches.get(at) is some(cell) {
    status = match (ledger.tolerated.has(cell), balances.cancels(run, formulas, cell)) {
      (false, _) => "Unexplained"
      (true, false) => "Tolerated"
      (true, true) => "Tolerated, but cancels in a total"
    }

    return any owner: Size? {
      ledger.puts(cell, owner) and tells_of(row, run, cell, owner, status)
    }
  }

  run.strays.get(at - run.mismatches.size) is some(stray)
    and row.size == 7
    and row[0] == stray.label
    and row[5] == ""
}

spec fn tells_of(row: [Text], run: Run, cell: Mismatch, owner: Size?, status: Str) -> Bool {
  row.size == 7
    and run.records.get(cell.record)?.label == row[0]
    and run.columns.get(cell.column)?.name == row[1]
    and if owner is some(at) { row[5] == "D{at + 1}" } else { row[5] == "" and row[6] == status }
}

fn row_of(run: Run, listed: [Defect], cell: Mismatch, owner: Size?, status: Str) -> List<Text> {
  claim tells_of(result, run, cell, owner, status)

  (record, column) = (run.records[cell.record], run.columns[cell.column])
  [
    record.label,
    column.name,
    column.plain(record.value(:legacy, cell.column), :legacy),
    column.plain(record.value(:replacement, cell.column), :replacement),
    run.gap(cell)?.plain(column.most_places()) else "",
    owner.map(words.defect_name) else "",
    owner.map(at => words.title(listed[at].explanation, run.columns)) else status,
  ]
}

// One part of the Markdown. Each of the `facts` is a line of a list.
data Section { heading: Text, prose: List<Text> = [], facts: List<Text> }

// The defect list in Markdown, followed by all that's still open.
pub fn report(run: Run, formulas: [Formula?], listed: [Defect], ledger: Ledger) -> Text {
  "{sections(run, formulas, listed, ledger).map(section => section.write()).join("\n\n")}\n"
}

fn Section.write(self) -> Text {
  paragraphs = ([@heading] + @prose).map(line => escaped(line))
  (paragraphs + [@facts.map(line => escaped(line)).join("\n")]).join("\n\n")
}

// A line has pasted text in it, which mustn't start a line of its own, or vanish as markup when
// the Markdown is shown. Marks that are harmless, as in `late_fee < 5`, are left as they are.
fn escaped(line: Str) -> Text {
  var out = List<u8>()
  for at, byte in line.bytes {
    is_markup = match byte {
      '\\' | '`' | '*' | '[' | '~' => true
      '<' | '&' => line.bytes.get(at + 1) != ' '
      '#' => at + 1 == line.size
      '_' => not (is_in_word(line, at - 1) and is_in_word(line, at + 1))
      else => false
    }

    if is_markup { out.push('\\') }
    out.push(byte)
  }

  out.utf8_lossy().replace("\r", "␍").replace("\n", "␊")
}

fn is_in_word(line: Str, at: Int) -> Bool {
  line.bytes.get(at) is some('a'..='z' | 'A'..='Z' | '0'..='9')
}

// After the summary, there's one for each defect, each column with something unexplained, each
// total that hides errors, and each calculated column that does.
fn sections(run: Run, formulas: [Formula?], listed: [Defect], ledger: Ledger) -> List<Section> {
  spec open = clues.remainders(run, ledger.unexplained)
  spec hidden = balances.hidden(run)
  spec accidents = balances.accidents(run, formulas)
  claim result.size == 1 + listed.size + open.size + hidden.size + accidents.size
  claim result[0].sums_up(run, ledger) and result[0].tells_of_guesses(run, ledger)
  claim tells_of_setup(result[0].facts, run)
  claim every at, defect in listed { result[1 + at].is_about(defect) }
  claim every at, remainder in open { result[1 + listed.size + at].counts(remainder.cells) }
  claim every at, balance in hidden {
    result[1 + listed.size + open.size + at].counts(balance.cells)
  }

  claim every at, accident in accidents {
    result[1 + listed.size + open.size + hidden.size + at].counts_both(accident)
  }

  [summary(run, ledger)]
    + listed.map(defect => about_defect(run, defect))
    + clues.remainders(run, ledger.unexplained).map(remainder => about_remainder(run, remainder))
    + balances.hidden(run).map(balance => about_balance(run, balance))
    + balances.accidents(run, formulas).map(accident => about_accident(run, accident))
}

spec fn Section.states(self, label: Str, count: Int) -> Bool {
  count >= 0 and any fact in @facts { fact == "- {label}: " + decimal_with_commas(count) }
}

spec fn Section.counts(self, cells: [Mismatch]) -> Bool { @states("Mismatches", cells.size) }

spec fn Section.counts_both(self, accident: Accident) -> Bool {
  @states("Records", accident.records.size) and @counts(accident.cells)
}

spec fn Section.is_about(self, defect: Defect) -> Bool {
  @heading.starts_with("## D{defect.position + 1}. ")
    and @counts(defect.cells)
    and @states("Counterexamples", defect.counterexamples.size)
}

spec fn Section.sums_up(self, run: Run, ledger: Ledger) -> Bool {
  @states("Records compared", run.records.size)
    and @states("Records with no partner", run.strays.size)
    and @counts(run.mismatches)
    and @states("Explained", ledger.counted.sum(cells => cells.size))
    and (ledger.tolerated.is_empty() or @states("Tolerated", ledger.tolerated.size))
    and (every allowance in allowances.of_columns(run, ledger.tolerated) {
      @facts.has("  - {allowance.line(run)}")
    })
    and @states("Unexplained", ledger.unexplained.size)
    and if pairing_notes.uncompared(run) is some(uncompared) {
      every line in uncompared.lines {
        any fact in @facts { fact == "  - {line}" }
      }
    } else {
      true
    }
}

// It says how the records were paired and which dates were read in opposite orders. With nothing
// left unexplained, it also says what a guessed identifier could hide.
spec fn Section.tells_of_guesses(self, run: Run, ledger: Ledger) -> Bool {
  @facts.has("- Records were {pairing_notes.basis(run)}")
    and (every line in pairing_notes.opposed_dates(run) { @facts.has("- Date order: {line}") })
    and if ledger.unexplained.is_empty() and pairing_notes.blind_spot(run) is some(caution) {
      @facts.has("  - {caution}")
    } else {
      true
    }
}

// They count each output's skipped lines, and give both names of each matched column.
spec fn tells_of_setup(lines: [Text], run: Run) -> Bool {
  (every side: Side {
    if pairing_notes.skipped(run, side) is some(note) { lines.has("- {note}") } else { true }
  })
    and every column in run.columns {
      if column.old_name is some(name) {
        lines.has("- Matched: {name} with {column.name}")
      } else {
        true
      }
    }
}

fn summary(run: Run, ledger: Ledger) -> Section {
  claim result.sums_up(run, ledger) and result.tells_of_guesses(run, ledger)
  claim tells_of_setup(result.facts, run)

  var lines: List<Text> = ["- Records were {pairing_notes.basis(run)}"]
  if ledger.unexplained.is_empty() and pairing_notes.blind_spot(run) is some(caution) {
    lines.push("  - {caution}")
  }

  // The label keeps a name such as "# of days" from starting an item, where it would be markup.
  lines.extend(pairing_notes.opposed_dates(run).map(line => "- Date order: {line}"))
  Section {
    heading: "# Parallel run: defect list",
    facts: lines + setup(run) + tallies(run, ledger),
  }
}

fn setup(run: Run) -> List<Text> {
  claim tells_of_setup(result, run)

  var lines = List<Text>()
  for side in Side.all {
    if pairing_notes.skipped(run, side) is some(note) { lines.push("- {note}") }
  }

  for column in run.columns {
    if column.old_name is some(name) { lines.push("- Matched: {name} with {column.name}") }
  }

  lines
}

fn tallies(run: Run, ledger: Ledger) -> List<Text> {
  claim Section { heading: "", facts: result }.sums_up(run, ledger)

  var lines: List<Text> = [
    figure("Records compared", run.records.size),
    figure("Records with no partner", run.strays.size),
    figure("Mismatches", run.mismatches.size),
    figure("Explained", ledger.counted.sum(cells => cells.size)),
  ]

  if not ledger.tolerated.is_empty() { lines.push(figure("Tolerated", ledger.tolerated.size)) }
  lines.extend(allowances.of_columns(run, ledger.tolerated).map(it => "  - {it.line(run)}"))
  lines.push(figure("Unexplained", ledger.unexplained.size))
  if pairing_notes.ambiguity(run) is some(warning) { lines.push("- {warning}") }
  if pairing_notes.uncompared(run) is some(uncompared) {
    lines.push("- {uncompared.heading()}:")
    for line in uncompared.lines { lines.push("  - {line}") }
  }

  lines
}

fn about_defect(run: Run, defect: Defect) -> Section {
  claim result.is_about(defect)

  explanation = defect.explanation
  var lines: List<Text> = [
    "- Where: {explanation.condition.write(run.columns)}",
    figure("Counterexamples", defect.counterexamples.size),
  ]

  if not defect.causes.is_empty() {
    lines.push("- {words.follows_from(explanation.habit)}: {words.causes(defect.causes)}")
  }

  var prose: List<Text> = [words.sentence(explanation.habit, run.columns)]
  if words.lapse(defect.position, explanation.condition, run.columns) is some(note) {
    prose.push(note)
  }

  Section {
    heading: "## {words.defect_name(defect.position)}. {words.title(explanation, run.columns)}",
    prose,
    facts: lines + facts(run, explanation.column, defect.cells),
  }
}

fn about_remainder(run: Run, remainder: Remainder) -> Section {
  claim result.counts(remainder.cells)

  column = run.columns[remainder.column]
  Section {
    heading: "## Unexplained in {column.name}",
    prose: remainder.clues.map(clue => words.clue(clue, column, run.columns)),
    facts: facts(run, remainder.column, remainder.cells),
  }
}

fn about_balance(run: Run, balance: Balance) -> Section {
  claim result.counts(balance.cells)

  Section {
    heading: "## Errors that cancel in the total of {run.columns[balance.column].name}",
    facts: facts(run, balance.column, balance.cells),
  }
}

fn about_accident(run: Run, accident: Accident) -> Section {
  claim result.counts_both(accident)

  name = run.columns[accident.column].name
  figures: List<Text> = [
    figure("Records", accident.records.size),
    figure("Mismatches", accident.cells.size),
  ]
  shown = accident.records[..min(accident.records.size, max_examples)]
  Section {
    heading: "## Errors that cancel among the parts of {name}",
    prose: ["In these records, {name} agrees but its parts don’t."],
    facts: figures + shown.map(record => example_of_parts(run, record, accident.parts)),
  }
}

// A part that's left out under Columns is no mismatch, but it's shown, since it does the
// cancelling.
fn example_of_parts(run: Run, record: Size, parts: [Size]) -> Text {
  differences = parts
    .filter(column => run.records[record].differs(column))
    .map(column => "{run.columns[column].name}: {old_and_new(run, Mismatch { record, column })}")
  "- Example: record {run.records[record].label}; {differences.join("; ")}"
}

fn old_and_new(run: Run, cell: Mismatch) -> Text {
  "old {run.pretty(cell, :legacy)}, new {run.pretty(cell, :replacement)}"
}

fn figure(label: Str, count: Int) -> Text { "- {label}: {count.with_commas()}" }

fn facts(run: Run, column: Size, cells: [Mismatch]) -> List<Text> {
  claim result.size > 0 and result[0] == "- Mismatches: " + decimal_with_commas(cells.size)

  var lines: List<Text> = [figure("Mismatches", cells.size)]
  if defects.total_of(run, column, cells) is some(total) {
    places = run.columns[column].most_places()
    lines.push("- Net {total.net().signed(places)}, gross {total.gross().pretty(places)}")
  }

  for cell in cells[..min(cells.size, max_examples)] {
    lines.push("- Example: record {run.records[cell.record].label}, {old_and_new(run, cell)}")
  }

  lines
}
