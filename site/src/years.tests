// How many digits a date's year is shown with.
import test_tabs { css }
import ./scenes { approve, download, headline, open_with, rows, show }

test "the year 0001 is shown as it was printed, on the page and in both downloads" with test_tabs {
  rest = "2,2027-01-08 3,2026-12-31"
  tab = open_with("id,closed 1,0001-01-01 {rest}", "id,closed 1,2001-01-01 {rest}")
  expect headline(tab) == "1 unexplained"
  expect tab.texts(css(".example .figures"))
    == ["0001-01-01", "0001-01-01", "0001-01-01", "2001-01-01"]
  approve(tab, "Two-digit year in closed")
  expect headline(tab) == "0 unexplained"
  expect download(tab, "Defect list (Markdown)")
    .ends_with("record 1, old 0001-01-01, new 2001-01-01")
  expect download(tab, "Every mismatch (CSV)").contains("\n1,closed,0001-01-01,2001-01-01,")
}

test "a year that was printed with two digits is shown with two" with test_tabs {
  tab = open_with("id,closed 1,03/24/27", "id,closed 1,2027-03-24")
  show(tab, "Unexplained")
  expect rows(tab, ".cells") == ["1 | 27-03-24 | 2027-03-24"]
}
