// What becomes of a condition when one of its columns is compared as another kind, even if it
// was saved before clauses had kinds.
import csv
import json
import test_tabs { BrowserTab, css, wait }
import ../casefile { Decisions }
import ../earlier_clauses
import ../reading/clause_text { Relation }
import ../reading/sources { Treatment }
import ../results/defects
import ../search/analysis
import ../testing/runs { run_of }
import ../testing/scenes {
  add_clause, decide, download, headline, open_with, queued, reload, rerun, set_columns, show,
}
import ../words
import ./condition { Clause, Condition }
import ./explanation { Explanation }
import ./ledger
import ./run { Kind, Run }

const old_branches = "id,branch,adj 1,12,-1.00 2,12,-2.00 3,13,-3.00 4,14,-4.00"
const new_branches = "id,branch,adj 1,12,1.00 2,12,2.00 3,13,3.00 4,14,-4.00"

fn lettered(output: Str) -> Text { output.replace("13", "1A").replace("14", "1B") }

fn approve_where(tab: BrowserTab, relation: Str, value: Str) {
  tab.click("Adjust")
  add_clause(tab, "branch", relation, value)
  decide(tab, css(".decision .primary"))
}

// D1 has these of the three mismatches. `kind` is what its note says that branch is now, if any.
fn expect_defect(tab: BrowserTab, records: [Text], kind: Str? = none) {
  expect headline(tab) == "{3 - records.size} unexplained"
  rows = csv.rows(download(tab, "Every mismatch (CSV)"), ',')
  expect rows.filter(row => row[5] == "D1").map(row => row[0]) == records

  notes = [kind].filter_map(it => "D1’s condition doesn’t apply because branch is now {try it}.")
  show(tab, "Defects")
  expect tab.texts(css(".facts dd"))[0] == "{records.size}"
  expect tab.texts(css(".defect .alert")) == notes
  markdown = download(tab, "Defect list (Markdown)")
  expect markdown.lines().filter(it => it.contains("apply")).map(it => Text(it)) == notes
}

test "a defect takes nothing while she compares its condition's column as another kind"
    with test_tabs {
  relation = each("isn’t", "is", "≤")
  records: List<Text> = if relation == "isn’t" { ["3"] } else { ["1", "2"] }
  tab = open_with(old_branches, new_branches)
  approve_where(tab, relation, "12")
  expect_defect(tab, records)

  set_columns(tab, [("Use of branch", "Compare as text")])
  expect_defect(tab, [], kind: "text")
  wait(1s)
  reload(tab)
  expect_defect(tab, [], kind: "text")

  set_columns(tab, [("Use of branch", "Compare as numbers")])
  expect_defect(tab, records)
}

test "a rerun does the same, and the defect reopens with the page's own condition" with test_tabs {
  tab = open_with(old_branches, new_branches)
  approve_where(tab, "isn’t", "12")
  rerun(tab, lettered(old_branches), lettered(new_branches))
  expect_defect(tab, [], kind: "text")

  tab.click("Reopen Lost sign in adj")
  show(tab, "Review")
  expect queued(tab) == ["Lost sign in adj"]
  expect tab.texts(css(".scope .wording")) == ["any record"] and tab.is_checked("any record")
  approve_where(tab, "isn’t", "12")
  expect_defect(tab, ["3"])

  rerun(tab, old_branches, new_branches)
  expect_defect(tab, [], kind: "numbers")
}

test "a clause that only names blank suits every kind" with test_tabs {
  tab = open_with(old_branches, new_branches)
  approve_where(tab, "isn’t", "blank")
  expect_defect(tab, ["1", "2", "3"])
  rerun(tab, lettered(old_branches), lettered(new_branches))
  expect_defect(tab, ["1", "2", "3"])
}

table Code | printed: Str {
  twelve   | "12"
  padded   | "012"
  thirteen | "13"
  lettered | "1A"
  missing  | "N/A"
  iso      | "2027-01-08"
  bare     | "20270109"
  blank    | ""
}

data Group { code: Code, is_struck: Bool }
type Groups = List<Group> where 1 <= it.size <= 4

// Each group has eight records, which is enough for the page to find conditions of its own.
fn coded_run(groups: Groups, kind: Kind) -> Run {
  var legacy = "id,code,adj", replacement = "id,code,adj"
  for id in 0..8 * groups.size {
    group = groups[id % groups.size]
    legacy.add(" {id},{group.code.printed},-1.37")
    replacement.add(" {id},{group.code.printed},{if group.is_struck { "" } else { "-" }}1.37")
  }

  treatment = Treatment.all.first_where(it => it.kind == kind) else panic("each has one")
  run_of(legacy, replacement, treatments: [("code", treatment)])
}

// The page's own conditions about the code, and each clause about it that she could type.
fn conditions_in(paired: Run) -> List<Condition> {
  var all = analysis.analyze(paired, Map()).findings
    .flat_map(found => found.scopes.map(it => it.condition))
    .filter(it => it.clauses.size == 1 and it.clauses[0].column == 1)
  column = paired.columns[1]
  for relation in Relation.all {
    for typed in Code.all.map(it => Text(it.printed)) + ["blank", "blank or 12"] {
      check = clause_text.parse(column, relation, typed) catch _ { continue }
      all.push(Condition { clauses: [Clause { column: 1, check, kind: column.kind }] })
    }
  }

  all
}

fn lost_where(condition: Condition) -> Explanation {
  Explanation { column: 2, habit: :slip(:replacement, :sign_lost), condition }
}

// The records that a defect takes, and those that it has as counterexamples.
fn borne_on(paired: Run, approved: Explanation) -> (List<Size>, List<Size>) {
  defect = defects.list(paired, [approved], ledger.tally(paired, [approved]))[0]
  (defect.cells.map(it => it.record), defect.counterexamples.map(it => it.record))
}

test "a defect has the records that its condition was approved for, or else none" (
  groups: Groups,
  first: Kind,
  second: Kind,
) {
  (before, after) = (coded_run(groups, first), coded_run(groups, second))
  for condition in conditions_in(before) {
    inside = List<Size>
      .filled_by(before.records.size, at => at)
      .filter(at => condition.holds(before.records[at].values.legacy))
    approved_for = (
      inside.filter(at => groups[at % groups.size].is_struck),
      inside.filter(at => not groups[at % groups.size].is_struck),
    )

    only_blank = ["code is blank", "code isn’t blank"].has(condition.write(before.columns))
    expect borne_on(after, lost_where(condition))
      == (if first == second or only_blank { approved_for } else { ([], []) })
  }
}

test "the note names each column that has changed, once" {
  output = "id,code,adj,due 1,1A,-1.37,2027-01-08"
  clauses = [(Size(1), Kind.number), (1, :date), (2, :number), (3, :text)].map(
    ((column, kind)) => Clause { column, check: :outside([:text("N/A")]), kind }
  )
  expect words.lapse(1, Condition { clauses }, run_of(output, output).columns)
    == "D2’s condition doesn’t apply because code is now text and due is now dates."
}

// A decision as it was saved before clauses had kinds, and as it's now opened for this run.
fn saved_earlier(condition: Condition, paired: Run) -> Explanation {
  var decisions = Decisions {}
  decisions.review_of(casefile.layout_of(paired.columns)).approve(lost_where(condition))
  var saved = casefile.write_decisions(decisions)
  for kind in Kind.all { saved = saved.replace(",\"kind\":\"{kind.name}\"", "") }
  expect not saved.contains("kind")
  opened = json.try_decode<Decisions>(saved) else panic("it doesn't open")
  earlier_clauses.with_kinds(opened.reviews.values()[0], paired).approved[0]
}

test "a condition that was saved with no kind still works, and never takes other records" (
  groups: Groups,
  first: Kind,
  second: Kind,
) {
  (before, after) = (coded_run(groups, first), coded_run(groups, second))
  for condition in conditions_in(before) {
    approved_for = borne_on(before, lost_where(condition))
    expect borne_on(before, saved_earlier(condition, before)) == approved_for
    later = saved_earlier(condition, after)
    expect borne_on(after, later)
      == (if later.condition.suits(after.columns) { approved_for } else { ([], []) })
  }
}

test "the page opens a defect that was saved with no kind, though it names an odd cell"
    with test_tabs {
  legacy = "id,branch,adj 1,12,-1.00 2,12,-2.00 3,2027-01-08,-3.00 4,14,-4.00"
  tab = open_with(legacy, legacy.replace(",-", ",").replace("4.00", "-4.00"))
  value = each("12", "blank")
  approve_where(tab, "isn’t", value)
  wait(1s)
  saved = tab.stored(:local, "decisions") else panic("nothing was saved")
  expect saved.contains(`,"kind":"number"`)
  earlier = saved.replace(`,"kind":"number"`, "").replace(`["blank"]`, `[{"text":"2027-01-08"}]`)
  tab.store(:local, "decisions", earlier)
  reload(tab)
  expect_defect(tab, if value == "12" { ["3"] } else { ["1", "2"] })
}
