// What becomes of a condition when one of its columns is compared as another kind.
import csv
import test_tabs { BrowserTab, css, wait }
import ./scenes {
  add_clause, compare, decide, download, headline, open_with, queued, set_columns, settle, show,
}

const old_branches = "id,branch,adj 1,12,-1.00 2,12,-2.00 3,13,-3.00 4,14,-4.00"
const new_branches = "id,branch,adj 1,12,1.00 2,12,2.00 3,13,3.00 4,14,-4.00"

fn lettered(output: Str) -> Text { output.replace("13", "1A").replace("14", "1B") }

fn approve_where(tab: BrowserTab, relation: Str, value: Str) {
  tab.click("Adjust")
  add_clause(tab, "branch", relation, value)
  decide(tab, css(".decision .primary"))
}

fn rerun(tab: BrowserTab, legacy: Str, replacement: Str) {
  tab.click("Outputs")
  compare(tab, legacy, replacement)
}

// D1 has these of the three mismatches. `kind` is what its note says that branch is now, if any.
fn expect_defect(tab: BrowserTab, records: [Text], kind: Str? = none) {
  expect headline(tab) == "{3 - records.size} unexplained"
  rows = csv.rows(download(tab, "Every mismatch (CSV)"), ',')
  expect rows.filter(row => row[5] == "D1").map(row => row[0]) == records

  notes = [kind].filter_map(it => "D1’s condition doesn’t apply because branch is now {try it}.")
  show(tab, "Defects")
  expect tab.texts(css(".facts dd"))[0] == "{records.size}"
  expect tab.texts(css(".defect .alert")) == notes
  markdown = download(tab, "Defect list (Markdown)")
  expect markdown.lines().filter(it => it.contains("apply")).map(it => Text(it)) == notes
}

test "a defect takes nothing while she compares its condition's column as another kind"
    with test_tabs {
  relation = each("isn’t", "is", "≤")
  records: List<Text> = if relation == "isn’t" { ["3"] } else { ["1", "2"] }
  tab = open_with(old_branches, new_branches)
  approve_where(tab, relation, "12")
  expect_defect(tab, records)

  set_columns(tab, [("Use of branch", "Compare as text")])
  expect_defect(tab, [], kind: "text")
  wait(1s)
  tab.reload()
  settle(tab)
  expect_defect(tab, [], kind: "text")

  set_columns(tab, [("Use of branch", "Compare as numbers")])
  expect_defect(tab, records)
}

test "a rerun does the same, and the defect reopens with the page's own condition" with test_tabs {
  tab = open_with(old_branches, new_branches)
  approve_where(tab, "isn’t", "12")
  rerun(tab, lettered(old_branches), lettered(new_branches))
  expect_defect(tab, [], kind: "text")

  tab.click("Reopen Lost sign in adj")
  show(tab, "Review")
  expect queued(tab) == ["Lost sign in adj"]
  expect tab.texts(css(".scope .wording")) == ["any record"] and tab.is_checked("any record")
  approve_where(tab, "isn’t", "12")
  expect_defect(tab, ["3"])

  rerun(tab, old_branches, new_branches)
  expect_defect(tab, [], kind: "numbers")
}

test "a clause that only names blank suits every kind" with test_tabs {
  tab = open_with(old_branches, new_branches)
  approve_where(tab, "isn’t", "blank")
  expect_defect(tab, ["1", "2", "3"])
  rerun(tab, lettered(old_branches), lettered(new_branches))
  expect_defect(tab, ["1", "2", "3"])
}
