// What the page and the defect list say about the columns that weren't compared.
import test_tabs { BrowserTab, css }
import ../testing/bills { new_adjusted, old_adjusted }
import ../testing/scenes {
  all_clears, approve, download, headline, open_with, rows, set_columns, show, summary, tabs,
}

with test_tabs

// The bill of account 2 differs, in a column that the two systems call by different names.
fn open_renamed() -> BrowserTab {
  open_with(
    "ACCT,BILL-AMT,TAX 1,10.00,0.80 2,20.00,1.60 3,30.00,2.40",
    "acct,amount,tax 1,10.00,0.80 2,99.00,1.60 3,30.00,2.40",
  )
}

// What shows beside the count of mismatches.
fn notice(tab: BrowserTab) -> List<Text> { tab.texts(css(".count .uncompared :is(summary, li)")) }

test "a column that only one output has is named on every tab, and in the defect list" {
  tab = open_renamed()
  expect tab.is_visible("of 0 mismatches in 3 records, paired by acct (a guess)")
  for name in tabs {
    show(tab, name)
    expect notice(tab) == [
      "2 columns weren’t compared",
      "Only in the old system: BILL-AMT",
      "Only in the new system: amount",
    ]
  }

  expect summary(tab) == """
    - Records were paired by acct (a guess)
      - Pairing by acct is a guess, and differences in acct wouldn’t show as mismatches.
    - Records compared: 3
    - Records with no partner: 0
    - Mismatches: 0
    - Explained: 0
    - Unexplained: 0
    - 2 columns weren’t compared:
      - Only in the old system: BILL-AMT
      - Only in the new system: amount
    """

  expect download(tab, "Every mismatch (CSV)")
    == "record,column,old,new,difference,defect,explanation"
}

test "each all-clear speaks only of the columns that were compared" {
  tab = open_renamed()
  set_columns(tab, [])
  expect all_clears(tab) == [
    "Every record that was paired has the same values in the columns that were compared.",
    "Nothing is unexplained in the columns that were compared.",
    "No column of numbers differs, among those that were compared.",
  ]
}

test "a run in which every column was compared has no notice, and a plain all-clear" {
  tab = open_with(old_adjusted, old_adjusted)
  set_columns(tab, [])
  expect notice(tab).is_empty() and summary(tab).ends_with("- Unexplained: 0")
  expect all_clears(tab) == [
    "Every record that was paired has the same values in both outputs.",
    "Nothing is unexplained.",
    "No column of numbers differs.",
  ]
}

test "a column that's left out is named until it's compared again, whatever else differs" {
  tab = open_with(old_adjusted, new_adjusted)
  set_columns(tab, [("Use of total", "Leave out")])
  left_out: List<Text> = ["1 column wasn’t compared", "Left out under Columns: total"]
  in_summary = "- 1 column wasn’t compared:\n  - Left out under Columns: total"
  expect headline(tab) == "2 unexplained"
  expect notice(tab) == left_out and summary(tab).ends_with(in_summary)

  approve(tab, "Lost sign in adj")
  expect headline(tab) == "0 unexplained"
  expect notice(tab) == left_out and summary(tab).ends_with(in_summary)
  expect tab.is_visible("Every mismatch is explained")
    and tab.is_visible("That’s only for the columns that were compared.")

  set_columns(tab, [("Use of total", "Compare as numbers")])
  expect notice(tab).is_empty() and summary(tab).ends_with("- Unexplained: 2")
}

test "a long list is folded behind its count, and the defect list has it whole" {
  names = List.filled_by(99, i => "c{i}")
  tab = open_with("id,{names.join(",")} 1{",5".repeat(99)}", "id,other 1,5")
  line = "Only in the old system: {names.join(", ")}"
  expect tab.is_visible("100 columns weren’t compared") and not tab.is_visible(line)
  tab.click("100 columns weren’t compared")
  expect tab.is_visible(line) and summary(tab).contains("\n  - {line}\n")
}

table Fate | reason: Str {
  compared | ""
  only_old | "Only in the old system"
  only_new | "Only in the new system"
  left_out | "Left out under Columns"
}

data Drawn { fate: Fate, differs: Bool }
type Layout = List<Drawn> where it.size <= 9

// The reasons that some lines give for a column's not being compared.
fn reasons_for(name: Str, lines: [Text]) -> List<Text> {
  lines.filter_map(line => {
    (reason, names) = line.replace("  - ", "").cut_text(": ")
    if (try names).split_text(", ").list().has(name) { Text(reason) } else { none }
  })
}

test "every column is either compared, or named with the reason that it wasn't" (layout: Layout) {
  set_time_limit(480s)  // Each layout opens a page of its own.
  var headers = List<Text>.filled(2, "id"), records = List<Text>.filled(2, "1")
  var left_out = List<(Text, Text)>()
  for at, column in layout {
    for side, missing in [Fate.only_new, :only_old] {
      if column.fate == missing { continue }
      headers[side].add(",c{at}")
      records[side].add(if column.differs and side == 1 { ",99.00" } else { ",20.00" })
    }

    if column.fate == :left_out { left_out.push(("Use of c{at}", "Leave out")) }
  }

  tab = open_with("{headers[0]} {records[0]}", "{headers[1]} {records[1]}")
  if not left_out.is_empty() { set_columns(tab, left_out) }
  expect headline(tab) == "{layout.count(it => it.fate == :compared and it.differs)} unexplained"
  if layout.count(it => it.fate != :compared) == 9 { tab.click("9 columns weren’t compared") }
  (on_page, in_summary) = (notice(tab), summary(tab).lines().map(line => Text(line)))
  for at, column in layout {
    reasons: List<Text> = if column.fate == :compared { [] } else { [column.fate.reason] }
    expect reasons_for("c{at}", on_page) == reasons and reasons_for("c{at}", in_summary) == reasons
  }
}

test "a record shows every column, though the two outputs have more than 100 between them" {
  names = List.filled_by(98, i => "c{i}")
  tab = open_with("id,fee,{names.join(",")} 1,-2.50{",5".repeat(98)}", "id,fee,other 1,2.50,7")
  tab.click(css(".example .link", text: "1"))
  expect rows(tab, ".record").last() == "other |  | 7 | Not compared"
}
