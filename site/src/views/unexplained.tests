import test_tabs { css }
import ../testing/scenes { approve, grains, open_bills, open_with, rows, show }

with test_tabs

test "the list has just what's still unexplained" {
  tab = open_bills()
  approve(tab, "Knock-on effect in total")
  approve(tab, "Truncation in charge")
  show(tab, "Unexplained")
  expect rows(tab, ".cells") == [
    "02 | credit | −0.50 | 0.50 | +1.00",
    "03 | paid | 7.39 | 3.26 | −4.13",
    "04 | paid | 3.26 | 7.39 | +4.13",
  ]

  expect tab.texts(css(".remainder h2")) == ["1 in credit", "2 in paid"]
  expect tab.texts(css(".clue"))
    == ["Both outputs have these same values, but in different records."]
  expect tab.texts(css("[role=tab]"))
    == ["Review 1", "Defects 2", "Unexplained 3", "Totals", "Unpaired 1"]
  expect (grains(tab, "unexplained"), grains(tab, "proposed")) == (3, 0)
  tab.click("Difference")
  expect tab.texts(css(".cells .link")) == ["03", "02", "04"]
  tab.type("Find a record", "04")
  expect rows(tab, ".cells") == ["04 | paid | 3.26 | 7.39 | +4.13"]
}

test "a heap leads to its own mismatches, until they're explained" {
  tab = open_bills()
  tab.click(css(".heaps button", showing: "credit"))
  expect rows(tab, ".cells") == ["02 | −0.50 | 0.50 | +1.00"]
  approve(tab, "Lost sign in credit")
  show(tab, "Unexplained")
  expect rows(tab, ".cells").size == 7
}

test "a common difference, and a column that goes with it, are clues" {
  tab = open_with(
    "id,a,b 1,1.11,7.13 2,2.22,3.17 3,3.33,9.19",
    "id,a,b 1,1.36,6.12 2,2.47,3.41 3,3.33,9.19",
  )
  show(tab, "Unexplained")
  expect tab.texts(css(".clue")) == [
    "2 differ by exactly +0.25.",
    "They go with unexplained differences in b.",
    "They go with unexplained differences in a.",
  ]
}

test "a record that one system lacks is listed" {
  tab = open_bills()
  tab.click("1 more record has no partner")
  expect rows(tab, ".strays")
    == ["08 | Old system | 08 | A | 1 | 0.1437 | 0.14 | 0.00 | 0.14 | 0.55"]
}
