// Takes drawn outputs from the paste to both downloads, and reads those back.
import csv
import ../casefile { Case, Setup }
import ../reading/sources { Treatment }
import ../rules/formula
import ../rules/ledger
import ../rules/run { Both }
import ../sample/sample
import ../testing/runs { analyzed, at_its_best, lines, tolerances_of }
import ../words
import ./defects
import ./report
import ./spreadsheet

data Downloads { rows: List<List<Text>>, markdown: Text }

// Unless it's told not to, it approves every explanation that's found, so many of them overlap.
fn download(
  legacy: Str,
  replacement: Str,
  formulas: [(Text, Text)] = [],
  tolerances: [(Text, Text)] = [],
  approves: Bool = true,
) -> Downloads {
  var setup = Setup { formulas: Map.of(formulas, it => it), tolerances: tolerances_of(tolerances) }
  setup.treatments["id"] = :identifier
  case = Case { outputs: Both { legacy, replacement }, setup }
  found = analyzed(case)
  approved = found.findings.filter(_ => approves).map(at_its_best)
  tallied = ledger.tally(found.run, approved)
  listed = defects.list(found.run, approved, tallied)
  Downloads {
    rows: csv.rows(spreadsheet.write(found.run, found.formulas, listed, tallied), ',')[1..]
      .map(row => row.map(cell => csv.unescape_formula(cell))),
    markdown: report.write(found.run, found.formulas, listed, tallied),
  }
}

// The figures that have this label, in the sections whose headings start in this way.
fn Downloads.figures(self, heading: Str, label: Str) -> List<Int> {
  var found = List<Int>(), is_inside = false
  for line in @markdown.lines() {
    if line.starts_with("#") { is_inside = line.starts_with(heading) }
    if is_inside and line.strip_prefix("- {label}: ")?.to_int() is some(count) { found.push(count) }
  }

  found
}

table Note | pasted: Str {
  plain    | "paid"
  capitals | "PAID"
  quoted   | "said \"no\", twice"
  formula  | "=A1"
  forged   | "x\n- Mismatches: 9\n## D1. y"
}

type Presence = both | only_old | only_new
type Fee = Int where -2 <= it <= 2
data Bill { presence: Presence, fee: Both<Fee>, note: Both<Note> }
type Bills = List<Bill> where it.size <= 30

// The new system prints its bills backward.
fn output(bills: [Bill], side: run.Side) -> Text {
  var out = csv.Writer.for_programs(',')
  out.write_row(["id", "fee", "note"])
  out.write_row(["1000", "0.00", "same"])
  for i in 0..bills.size {
    id = if side == :legacy { i } else { bills.size - 1 - i }
    bill = bills[id]
    if (bill.presence, side) is (:only_new, :legacy) | (:only_old, :replacement) { continue }
    out.write_row(["{id}", "{bill.fee.on(side)}.00", bill.note.on(side).pasted])
  }

  out.take_text()
}

test "both downloads have each difference once, and agree on what it's counted under" (
  bills: Bills,
) {
  var differences = List<List<Text>>(), gaps = List<Int>()
  for id, bill in bills {
    (fee, note) = (bill.fee, bill.note)
    if bill.presence != :both {
      differences.push(["{id}", "", "", "", ""])
      continue
    }

    if fee.legacy != fee.replacement {
      gap = fee.replacement - fee.legacy
      gaps.push(gap)
      differences.push(["{id}", "fee", "{fee.legacy}.00", "{fee.replacement}.00", "{gap}.00"])
    }

    if note.legacy != note.replacement {
      differences.push(["{id}", "note", note.legacy.pasted, note.replacement.pasted, ""])
    }
  }

  files = download(output(bills, :legacy), output(bills, :replacement))
  written: List<List<Text>> = files.rows.map(row => row[..5])
  expect written.sorted() == differences.sorted()

  defect_counts = files.figures("## D", "Mismatches")
  for at, count in defect_counts {
    expect count == files.rows.count(row => row[5] == "D{at + 1}")
  }

  left = files.rows.count(row => row[6] == "Unexplained")
  strays = bills.count(it => it.presence != :both)
  expect defect_counts.sum() + left + strays == differences.size
  expect files.figures("# ", "Records with no partner") == [strays]
  expect files.figures("# ", "Mismatches") == [differences.size - strays]
  expect files.figures("# ", "Explained") == [defect_counts.sum()]
  expect files.figures("# ", "Unexplained") == [left]
  expect files.figures("## Unexplained", "Mismatches").sum() == left
  expect files.figures("## Errors that cancel", "Mismatches").sum()
    == (if gaps.sum() == 0 { gaps.size } else { 0 })
}

test "a tolerance marks just the small unexplained rows, and takes none out of the CSV" (
  bills: Bills,
  allowed: Fee,
  approves: Bool,
) {
  (legacy, replacement, limit) =
    (output(bills, :legacy), output(bills, :replacement), allowed.abs())
  plain = download(legacy, replacement, approves: approves)
  files = download(legacy, replacement, tolerances: [("fee", "{limit}")], approves: approves)
  totals_agree =
    bills.filter(it => it.presence == :both).sum(it => it.fee.replacement - it.fee.legacy) == 0

  var rows = List<List<Text>>(), gaps = List<Int>()
  for row in plain.rows {
    gap = row[4].strip_suffix(".00")?.to_int()
    if row[6] == "Unexplained" and gap is some(size) and size.abs() <= limit {
      gaps.push(size)
      status = if totals_agree { "Tolerated, but cancels in a total" } else { "Tolerated" }
      rows.push(row[..6] + [status])
    } else {
      rows.push(row)
    }
  }

  expect files.rows == rows
  if gaps.is_empty() {
    expect files.markdown == plain.markdown
    return
  }

  left = rows.count(row => row[6] == "Unexplained")
  net = "{if gaps.sum() > 0 { "+" } else { "" }}{gaps.sum()}.00".replace("-", "−")
  verb = if gaps.size == 1 { "is" } else { "are" }
  expect files.markdown.contains(
    "- Tolerated: {gaps.size}\n  - {gaps.size} in fee {verb} within {limit}, with a net of {net}\n- Unexplained: {left}\n"
  )
  expect files.figures("## Unexplained", "Mismatches").sum() == left
  for (heading, label) in [
    ("# ", "Mismatches"), ("# ", "Explained"), ("## D", "Mismatches"), ("## Errors", "Mismatches"),
  ] {
    expect files.figures(heading, label) == plain.figures(heading, label)
  }
}

test "the CSV tells tolerated parts that cancel within a record from the others" {
  files = download(
    lines("id,fee,tax,total 1,10.00,1.00,11.00 2,20.00,2.00,22.00"),
    lines("id,fee,tax,total 1,10.01,0.99,11.00 2,20.01,2.00,22.01"),
    formulas: [("total", "fee + tax")],
    tolerances: [("fee", "0.01"), ("tax", "0.01"), ("total", "0.01")],
    approves: false,
  )

  expect files.rows.map(row => row.join("|")) == [
    "1|fee|10.00|10.01|0.01||Tolerated, but cancels in a total",
    "1|tax|1.00|0.99|-0.01||Tolerated, but cancels in a total",
    "2|fee|20.00|20.01|0.01||Tolerated",
    "2|total|22.00|22.01|0.01||Tolerated",
  ]
  expect files.figures("# ", "Tolerated") == [4] and files.figures("# ", "Unexplained") == [0]
  expect files.figures("## Errors that cancel among", "Mismatches") == [2]
}

test "the sample's CSV has a row for each mismatch, however many are tolerated" {
  outputs = sample.outputs()
  files = download(
    outputs.legacy,
    outputs.replacement,
    tolerances: [("adjustment", "0.25"), ("servicefee", "0.25")],
    approves: false,
  )

  expect files.figures("# ", "Tolerated").size == 1
  expect files.rows.count(row => not row[1].is_empty()) == 2112
}

type Drift = Int where -1 <= it <= 1
type Drifts = List<(Drift, Drift, Drift)> where 1 <= it.size <= 20

test "each calculated column's cancelling records are counted, and the first three are shown" (
  drifts: Drifts,
) {
  var legacy = "id,a,b,c,pair,all", replacement = "id,a,b,c,pair,all"
  for id, (a, b, c) in drifts {
    legacy.add("\n{id},5,5,5,10,15")
    replacement.add("\n{id},{5 + a},{5 + b},{5 + c},{10 + a + b},{15 + a + b + c}")
  }

  files = download(legacy, replacement, formulas: [
    ("a", "none"), ("b", "none"), ("c", "none"), ("pair", "a + b"), ("all", "a + b + c"),
  ])

  for (name, size) in [("pair", 2), ("all", 3)] {
    var examples = List<Text>(), mismatches = 0
    for id, (a, b, c) in drifts {
      moved = [("a", a), ("b", b), ("c", c)][..size].filter(it => it.1 != 0)
      if moved.is_empty() or moved.sum(it => Int(it.1)) != 0 { continue }
      mismatches += moved.size
      examples.push(
        "- Example: record {id}; {moved.map(it => "{it.0}: old 5, new {5 + it.1}").join("; ")}"
      )
    }

    section = files.markdown.cut_text("## Errors that cancel among the parts of {name}\n\n").1
    expect (section is none) == examples.is_empty()
    facts = (section else continue).split_text("\n\n").list()[1].trim()
    shown = examples[..min(3, examples.size)].join("\n")
    expect facts == "- Records: {examples.size}\n- Mismatches: {mismatches}\n{shown}"
  }
}

test "a line break in a pasted cell can't add a count to the defect list" {
  files = download("id,note\n1,\"x\n- Mismatches: 9\ny\"", "id,note\n1,z")
  expect files.figures("## Unexplained", "Mismatches") == [1]
  expect files.markdown.contains("- Example: record 1, old x␊- Mismatches: 9␊y, new z\n")
}

test "a name or a value isn't lost by being taken for markup" {
  markdown = download("id,late_fee,<filler>,_x_\n1,*****,a,b", "id,late_fee\n1,<null>").markdown
  expect markdown.contains(`  - Only in the old system: \<filler>, \_x\_`)
  expect markdown.contains("## Unexplained in late_fee\n")
  expect markdown.contains(`old \*\*\*\*\*, new \<null>`)
}

test "a name that ends in # keeps it in a heading" {
  markdown = download("id,Invoice #\n1,A", "id,Invoice #\n1,B").markdown
  expect markdown.contains("## Unexplained in Invoice \\#\n")
}

// The ends of each range, and what's just beyond them.
const extremes: List<Text> = [
  "", "0", "1", "-1.5", "2027", "999999999999999.999999999999999999", "1000000000000000",
  "-999999999999999.999999999999999999", "0.000000000000000001", "0.30000000000000004", "1.0E7",
  "9999-12-31", "0000-02-29", "2000-02-29", "1900-02-28", "02/29/00", "31.12.99", "000", "ß", "é é",
]

type Extreme = Int where 0 <= it < 20
type Extremes = List<Both<(Extreme, Extreme, Extreme)>> where 1 <= it.size <= 6

test "no extreme value stops a run short of its downloads" (
  rows: Extremes,
  treatment: Treatment,
  operator: formula.Operator,
) {
  var setup = Setup {}, outputs = List<Text>.filled(2, "id,a,b,c")
  for id, row in rows {
    for at, (a, b, c) in [row.legacy, row.replacement] {
      outputs[at].add("\n{id},{extremes[a]},{extremes[b]},{extremes[c]}")
    }
  }

  for name in ["a", "b", "c"] { setup.treatments[name] = treatment }
  setup.treatments["id"] = :identifier
  setup.formulas["c"] = "a {operator.symbol} b {operator.symbol} b"
  case = Case { outputs: Both { legacy: outputs[0], replacement: outputs[1] }, setup }
  found = analyzed(case)
  approved = found.findings.map(at_its_best)
  tallied = ledger.tally(found.run, approved)
  listed = defects.list(found.run, approved, tallied)
  expect report.write(found.run, found.formulas, listed, tallied)
    .contains("- Mismatches: {found.run.mismatches.size}\n")
  expect csv.rows(spreadsheet.write(found.run, found.formulas, listed, tallied), ',').size
    == 1 + found.run.mismatches.size + found.run.strays.size
  for defect in listed {
    for cell in defect.counterexamples {
      expect words.prediction(found.run, cell, defect.explanation.habit).contains(" → ")
    }
  }
}
