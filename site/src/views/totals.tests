import test_tabs { css }
import ../testing/scenes { headline, open_bills, open_with, rows, show }

with test_tabs

test "each column's totals are of the paired records, with both directions shown" {
  tab = open_bills()
  show(tab, "Totals")
  expect rows(tab, ".sums") == [
    "charge | 27.30 | 27.28 | −0.02 | −0.02 in 2 |  | – | 0.02",
    "credit | −0.15 | 0.85 | +1.00 | – |  | +1.00 in 1 | 1.00",
    "total | 27.15 | 28.13 | +0.98 | −0.02 in 2 |  | +1.00 in 1 | 1.02",
    "paid | 41.76 | 41.76 | 0.00 | −4.13 in 1 |  | +4.13 in 1 | 8.26",
  ]

  expect bar(tab, 3, "lower").contains("width: 1%") and bar(tab, 3, "higher").contains("width: 50%")
}

fn bar(tab: test_tabs.BrowserTab, row: Int, direction: Str) -> Text {
  tab.attribute(css(".sums tbody tr:nth-child({row}) .{direction}"), "style") else ""
}

test "errors that cancel down a column are listed one by one" {
  tab = open_bills()
  show(tab, "Totals")
  expect tab.texts(css(".in-column h2")) == ["The totals of paid agree, but 2 records don’t"]
  expect rows(tab, ".in-column") == ["03 | 7.39 | 3.26 | −4.13", "04 | 3.26 | 7.39 | +4.13"]
}

test "errors that cancel within a record are listed one by one" {
  tab = open_with(
    "id,fee,tax,total 1,10.10,3.37,13.47 2,52.19,7.41,59.60",
    "id,fee,tax,total 1,10.10,3.37,13.47 2,52.44,7.16,59.60",
  )
  expect headline(tab) == "2 unexplained"
  show(tab, "Totals")
  expect tab.texts(css(".in-records h2")) == ["In 1 record, total agrees but its parts don’t"]
  expect rows(tab, ".in-records")
    == ["2 | fee | 52.19 | 52.44 | +0.25", "2 | tax | 7.41 | 7.16 | −0.25"]
}
