// The download of every mismatch, as CSV.
import csv
import ../rules/formula { Formula }
import ../rules/ledger { Ledger }
import ../rules/run { Mismatch, Run }
import ../words
import ./balances
import ./defects { Defect }

// One row for each mismatch, tolerated or not, and one for each record that has no partner.
pub fn write(run: Run, formulas: [Formula?], listed: [Defect], ledger: Ledger) -> Text {
  claim csv.Writer.write_row.calls.size == 1 + run.mismatches.size + run.strays.size
  claim before csv.Writer.write_row(_, row) {
    belongs_at(row, csv.Writer.write_row.calls.size - 1, run, formulas, ledger)
  }

  var out = csv.Writer.for_people(',')
  out.write_row(["record", "column", "old", "new", "difference", "defect", "explanation"])
  owners = ledger.owners()
  tolerated = Set.of(ledger.tolerated)
  cancelling = if ledger.tolerated.is_empty() { Set() } else { balances.cancelling(run, formulas) }
  for cell in run.mismatches {
    status = status_of(tolerated.has(cell), cancelling.has(cell))
    out.write_row(row_of(run, listed, cell, owners.get(cell), status))
  }

  for stray in run.strays {
    out.write_row([stray.label, "", "", "", "", "", "Only in {stray.side.phrase}"])
  }

  // Excel needs this mark to read the file as UTF-8.
  "\u{feff}{out.take_text()}"
}

// What a row says of a mismatch that no defect takes.
table status_of(is_tolerated: Bool, cancels: Bool) -> Str {
  false | _     => "Unexplained"
  true  | false => "Tolerated"
  true  | true  => "Tolerated, but cancels in a total"
}

// Whether this is the right row for a place under the header: first each mismatch, as the ledger
// counts it, and then each record that has no partner.
spec fn belongs_at(row: [Text], at: Int, run: Run, formulas: [Formula?], ledger: Ledger) -> Bool {
  if at < 0 { return true }
  if run.mismatches.get(at) is some(cell) {
    status = match (ledger.tolerated.has(cell), balances.cancels(run, formulas, cell)) {
      (false, _) => "Unexplained"
      (true, false) => "Tolerated"
      (true, true) => "Tolerated, but cancels in a total"
    }

    return any owner: Size? {
      ledger.puts(cell, owner) and tells_of(row, run, cell, owner, status)
    }
  }

  run.strays.get(at - run.mismatches.size) is some(stray)
    and row.size == 7
    and row[0] == stray.label
    and row[5] == ""
}

spec fn tells_of(row: [Text], run: Run, cell: Mismatch, owner: Size?, status: Str) -> Bool {
  row.size == 7
    and run.records.get(cell.record)?.label == row[0]
    and run.columns.get(cell.column)?.name == row[1]
    and if owner is some(at) { row[5] == "D{at + 1}" } else { row[5] == "" and row[6] == status }
}

fn row_of(run: Run, listed: [Defect], cell: Mismatch, owner: Size?, status: Str) -> List<Text> {
  claim tells_of(result, run, cell, owner, status)

  (record, column) = (run.records[cell.record], run.columns[cell.column])
  [
    record.label,
    column.name,
    column.plain(record.value(:legacy, cell.column), :legacy),
    column.plain(record.value(:replacement, cell.column), :replacement),
    run.gap(cell)?.plain(column.most_places()) else "",
    owner.map(words.defect_name) else "",
    owner.map(at => words.title(listed[at].explanation, run.columns)) else status,
  ]
}
