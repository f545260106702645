// What the page and the defect list say about dates that are read in opposite orders.
import test_tabs { BrowserTab, css }
import ./reading/pairing { Treatment }
import ./results/exports
import ./rules/ledger
import ./rules/run { Both, Side }
import ./testing/runs { run_of }
import ./testing/scenes { approve, headline, open_with, rows, set_columns, show, summary, tabs }

const old_dues = "id,due 1,03/04/2027 2,25/06/2027 3,01/02/2027"
const swapped_dues = "id,due 1,04/03/2027 2,06/25/2027 3,02/01/2027"

// What shows beside the count of mismatches.
fn notice(tab: BrowserTab) -> List<Text> { tab.texts(css(".count .date-orders li")) }

test "a wholly swapped column agrees, and is named on every tab and in the defect list"
    with test_tabs {
  tab = open_with(old_dues, swapped_dues)
  line = "due is read day first in the old system and month first in the new."
  expect headline(tab) == "0 unexplained"
  for name in tabs {
    show(tab, name)
    expect notice(tab) == [line]
  }

  expect summary(tab).contains("\n- Date order: {line}\n")
}

test "nothing is said of dates with the year first, left out or compared as text" with test_tabs {
  use = each(none, some("Leave out"), some("Compare as text"))
  iso_dues = "id,due 1,2027-04-03 2,2027-06-25 3,2027-02-01"
  tab = open_with(old_dues, if use is none { iso_dues } else { swapped_dues })
  expect headline(tab) == "0 unexplained"
  if use is some(chosen) { set_columns(tab, [("Use of due", chosen)]) }
  expect notice(tab).is_empty() and not summary(tab).contains("first")
}

fn give(tab: BrowserTab, legacy: Str, replacement: Str) {
  set_columns(tab, [
    ("Old date order of due", "Old: {legacy}"),
    ("New date order of due", "New: {replacement}"),
  ])
}

test "each output is read in the order that she gives for it" with test_tabs {
  tab = open_with(
    "id,due 1,270108 2,510630 3,000000 4,271332",
    "id,due 1,01/08/27 2,06/30/51 3, 4,12/31/27",
  )
  give(tab, "year first", "month first")
  show(tab, "Unexplained")
  expect rows(tab, ".cells") == ["4 | 271332 | 27-12-31"] and notice(tab).is_empty()
}

test "one order for both outputs shows a swap, and opposite ones are named" with test_tabs {
  tab = open_with(old_dues, swapped_dues)
  give(tab, "day first", "day first")
  expect headline(tab) == "3 unexplained" and notice(tab).is_empty()
  approve(tab, "Swapped day and month in due")
  show(tab, "Unexplained")
  expect rows(tab, ".cells") == ["2 | 2027-06-25 | 06/25/2027"]

  give(tab, "day first", each("month first", "not given"))
  expect tab.is_visible("of 0 mismatches in 3 records, paired by id")
  expect notice(tab) == ["due is read day first in the old system and month first in the new."]
}

test "a date order and a column's use never contradict each other" with test_tabs {
  tab = open_with("id,due 1,270108", "id,due 1,270108")
  tab.click("Columns")
  for name in ["id", "due"] { tab.type("Old date order of {name}", "Old: year first") }
  expect tab.value("Use of due") == "date" and tab.value("Use of id") == "identifier"
  tab.type("Use of due", "Compare as text")
  expect tab.value("Old date order of due") == ""
}

// Ways to print the 3rd of April and the 25th of June, and the order that each shows.
table Printing    | april: Str   | june: Str    | order: Str {
  day_first       | "03/04/2027" | "25/06/2027" | "day first"
  dotted          | "3.4.27"     | "25.6.27"    | "day first"
  day_and_iso     | "2027-04-03" | "25-06-2027" | "day first"
  month_first     | "04/03/2027" | "06/25/2027" | "month first"
  month_and_blank | ""           | "06/25/27"   | "month first"
  iso             | "2027-04-03" | "2027/6/25"  | ""
  bare            | "20270403"   | "20270625"   | ""
  short_iso       | "27-04-03"   | "27-06-25"   | ""
  iso_and_text    | "2027-04-03" | "31/31/2027" | ""
  blank           | ""           | ""           | ""
}

data Dates { printed: Both<Printing>, treatment: Treatment }
type Layout = List<Dates> where 1 <= it.size <= 3

fn output(layout: [Dates], side: Side) -> Text {
  names = List.filled_by(layout.size, at => "c{at}")
  printed = layout.map(it => it.printed.on(side))
  "id,{names.join(",")} 1,{printed.map(it => it.april).join(",")} 2,{printed.map(it => it.june).join(",")}"
}

test "the defect list names just the columns whose dates are matched in opposite orders" (
  layout: Layout,
) {
  var treatments: List<(Text, Treatment)> = [("id", :identifier)], expected = List<Text>()
  for at, column in layout {
    treatments.push(("c{at}", column.treatment))
    (before, after) = (column.printed.legacy.order, column.printed.replacement.order)

    if column.treatment is :date | :identifier
        and before != after
        and before != ""
        and after != "" {
      expected.push(
        "- Date order: c{at} is read {before} in the old system and {after} in the new."
      )
    }
  }

  paired = run_of(output(layout, :legacy), output(layout, :replacement), treatments: treatments)
  markdown = exports.report(paired, [], [], ledger.tally(paired, []))
  expect markdown.lines().filter(line => line.contains(" first")).map(line => Text(line))
    == expected
}
