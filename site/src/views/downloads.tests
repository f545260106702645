import csv
import test_tabs
import ../testing/scenes {
  approve, download, open_bills, open_with, rows, set_columns, show, summary,
}

with test_tabs

test "the spreadsheet has each mismatch once, under its own defect" {
  tab = open_bills()
  approve(tab, "Lost sign in credit")
  approve(tab, "Truncation in charge")
  cells = csv.rows(download(tab, "Every mismatch (CSV)"), ',')
  expect cells.map(row => row.join(",")).join("\n") == """
    record,column,old,new,difference,defect,explanation
    01,charge,1.01,1.00,-0.01,D2,Truncation in charge
    01,total,1.01,1.00,-0.01,,Unexplained
    02,credit,-0.50,0.50,1.00,D1,Lost sign in credit
    02,total,2.37,3.37,1.00,,Unexplained
    03,paid,7.39,3.26,-4.13,,Unexplained
    04,paid,3.26,7.39,4.13,,Unexplained
    05,charge,1.87,1.86,-0.01,D2,Truncation in charge
    05,total,1.87,1.86,-0.01,,Unexplained
    08,,,,,,Only in the old system
    """
}

test "a pasted cell can't become a spreadsheet's formula" {
  tab = open_with("id,name 1,=A1", "id,name 1,x")
  expect download(tab, "Every mismatch (CSV)").contains("'=A1")
}

test "the report has the defects, what's unexplained and what cancels" {
  tab = open_bills()
  approve(tab, "Truncation in charge")
  approve(tab, "Knock-on effect in total")
  sections =
    download(tab, "Defect list (Markdown)").replace("\n\n", "\n").split_text("\n## ").list()
  expect sections[0].ends_with(
    "compared: 7\n- Records with no partner: 1\n- Mismatches: 8\n- Explained: 5\n- Unexplained: 3"
  )
  expect sections[1] == """
    D1. Truncation in charge
    In working out usage × rate to 2 places, the old system rounds half up and the new one truncates.
    - Where: any record
    - Counterexamples: 1
    - Mismatches: 2
    - Net −0.02, gross 0.02
    - Example: record 01, old 1.01, new 1.00
    - Example: record 05, old 1.87, new 1.86
    """

  expect sections[2].contains("- Follows from: D1 and differences that aren’t explained")
  expect sections[3..].map(it => it.cut('\n').0)
    == ["Unexplained in credit", "Unexplained in paid", "Errors that cancel in the total of paid"]
  expect sections[5].contains("- Net 0.00, gross 8.26")
}

const old_parts = "id,fee,tax,total 1,10.00,1.00,11.00 2,20.00,2.50,22.50 3,30.00,3.25,33.25 4,41.10,7.77,48.87 5,12.34,0.66,13.00 6,7.00,0.35,7.35"
const new_parts = old_parts.replace("10.00,1.00", "10.25,0.75").replace("30.00,3.25", "30.40,2.85")

fn last_section(tab: test_tabs.BrowserTab) -> Text {
  sections =
    download(tab, "Defect list (Markdown)").replace("\n\n", "\n").split_text("\n## ").list()
  sections[sections.size - 1]
}

test "the report groups the errors that cancel within a record, and counts them once" {
  tab = open_with(old_parts, new_parts)
  expect summary(tab).ends_with("- Mismatches: 4\n- Explained: 0\n- Unexplained: 4")
  expect last_section(tab) == """
    Errors that cancel among the parts of total
    In these records, total agrees but its parts don’t.
    - Records: 2
    - Mismatches: 4
    - Example: record 1; fee: old 10.00, new 10.25; tax: old 1.00, new 0.75
    - Example: record 3; fee: old 30.00, new 30.40; tax: old 3.25, new 2.85
    """
}

test "a part that's left out is shown, though it isn't counted, as on the Totals tab" {
  tab = open_with(old_parts, new_parts)
  set_columns(tab, [("Use of tax", "Leave out")])
  expect last_section(tab).contains(
    "- Records: 2\n- Mismatches: 2\n- Example: record 1; fee: old 10.00, new 10.25; tax: old 1.00, new 0.75\n"
  )

  show(tab, "Totals")
  expect tab.is_visible("In 2 records, total agrees but its parts don’t")
  expect rows(tab, ".in-records").size == 2
}
