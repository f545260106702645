// What the page and the defect list say about dates that are read in opposite orders.
import test_tabs { BrowserTab, css }
import ./scenes { headline, open_with, set_columns, show, summary, tabs }

const old_dues = "id,due 1,03/04/2027 2,25/06/2027 3,01/02/2027"
const swapped_dues = "id,due 1,04/03/2027 2,06/25/2027 3,02/01/2027"

// What shows beside the count of mismatches.
fn notice(tab: BrowserTab) -> List<Text> { tab.texts(css(".count .date-orders li")) }

test "a wholly swapped column agrees, and is named on every tab and in the defect list"
    with test_tabs {
  tab = open_with(old_dues, swapped_dues)
  line = "due is read day first in the old system and month first in the new."
  expect headline(tab) == "0 unexplained"
  for name in tabs {
    show(tab, name)
    expect notice(tab) == [line]
  }

  expect summary(tab).ends_with("\n- Date order: {line}")
}

test "nothing is said of dates with the year first, left out or compared as text" with test_tabs {
  use = each(none, some("Leave out"), some("Compare as text"))
  iso_dues = "id,due 1,2027-04-03 2,2027-06-25 3,2027-02-01"
  tab = open_with(old_dues, if use is none { iso_dues } else { swapped_dues })
  expect headline(tab) == "0 unexplained"
  if use is some(chosen) { set_columns(tab, [("Use of due", chosen)]) }
  expect notice(tab).is_empty() and not summary(tab).contains("first")
}
