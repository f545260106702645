import csv
import test_tabs
import ../scenes { approve, download, open_bills, open_with }

with test_tabs

test "the spreadsheet has each mismatch once, under its own defect" {
  tab = open_bills()
  approve(tab, "Lost sign in credit")
  approve(tab, "Truncation in charge")
  cells = csv.rows(download(tab, "Every mismatch (CSV)"), ',')
  expect cells.map(row => row.join(",")).join("\n") == """
    record,column,old,new,difference,defect,explanation
    01,charge,1.01,1.00,-0.01,D2,Truncation in charge
    01,total,1.01,1.00,-0.01,,Unexplained
    02,credit,-0.50,0.50,1.00,D1,Lost sign in credit
    02,total,2.37,3.37,1.00,,Unexplained
    03,paid,7.39,3.26,-4.13,,Unexplained
    04,paid,3.26,7.39,4.13,,Unexplained
    05,charge,1.87,1.86,-0.01,D2,Truncation in charge
    05,total,1.87,1.86,-0.01,,Unexplained
    08,,,,,,Only in the old system
    """
}

test "a pasted cell can't become a spreadsheet's formula" {
  tab = open_with("id,name 1,=A1", "id,name 1,x")
  expect download(tab, "Every mismatch (CSV)").contains("'=A1")
}

test "the report has the defects, what's unexplained and what cancels" {
  tab = open_bills()
  approve(tab, "Truncation in charge")
  approve(tab, "Knock-on effect in total")
  sections =
    download(tab, "Defect list (Markdown)").replace("\n\n", "\n").split_text("\n## ").list()
  expect sections[0].ends_with(
    "compared: 7\n- Records with no partner: 1\n- Mismatches: 8\n- Explained: 5\n- Unexplained: 3"
  )
  expect sections[1] == """
    D1. Truncation in charge
    In working out usage × rate to 2 places, the old system rounds half up and the new one truncates.
    - Where: any record
    - Counterexamples: 1
    - Mismatches: 2
    - Net −0.02, gross 0.02
    - Example: record 01, old 1.01, new 1.00
    - Example: record 05, old 1.87, new 1.86
    """

  expect sections[2].contains("- Follows from: D1 and differences that aren’t explained")
  expect sections[3..].map(it => it.cut('\n').0)
    == ["Unexplained in credit", "Unexplained in paid", "Errors that cancel in the total of paid"]
  expect sections[5].contains("- Net 0.00, gross 8.26")
}
