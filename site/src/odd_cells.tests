// A cell that only fits the other decimal mark, or the other date order.
import test_tabs
import ./casefile { Case }
import ./helpers { lines, run_of }
import ./results/pairing_notes
import ./rules/run { Both, Run }
import ./scenes { headline, open_with, queued, rows, set_columns, show }

fn differences(paired: Run) -> List<Text> {
  paired.mismatches.map(it => {
    place = "{paired.records[it.record].label} {paired.columns[it.column].name}"
    "{place}: {paired.pretty(it, :legacy)} {paired.pretty(it, :replacement)}"
  })
}

const old_usage = "id|usage|fee 1|1,204|10.00 2|2,913|20.00 3|3,250|30.00 4|12,345|40.00"
const new_usage = old_usage.replace("12,345", "12,34")

test "a garbled number is the only mismatch, and nothing is proposed" with test_tabs {
  tab = open_with(old_usage, new_usage)
  expect headline(tab) == "1 unexplained" and queued(tab).is_empty()
  show(tab, "Unexplained")
  expect rows(tab, ".cells") == ["4 | 12,345 | 12,34 | "]
}

test "it doesn't make a real error small enough to tolerate" with test_tabs {
  tab = open_with(old_usage, new_usage.replace("2,913", "2,993"))
  set_columns(tab, [("Tolerance for usage", "1")])
  show(tab, "Unexplained")
  expect rows(tab, ".cells") == ["2 | 2,913 | 2,993 | +80", "4 | 12,345 | 12,34 | "]
}

test "five garbled numbers among 4,000 are five mismatches" {
  var legacy = "id|usage|fee", replacement = "id|usage|fee"
  for id in 1..=4000 {
    usage = (1000 + id).with_commas()
    legacy.add(" {id}|{usage}|10.00")
    replacement.add(" {id}|{if id <= 5 { "12,34" } else { usage }}|10.00")
  }

  expect run_of(legacy, replacement).mismatches.map(it => it.record) == [0, 1, 2, 3, 4]
}

const third_due = " 3,04/01/2027,03/25/2027"

const old_dues =
  "id,due,read 1,02/01/2027,01/25/2027 2,03/01/2027,02/25/2027{third_due} 4,04/15/2027,03/26/2027"

const iso_dues = "id,due,read 1,2027-02-01,2027-01-25 2,2027-03-01,2027-02-25 3,2027-04-01,2027-03-25 4,2027-04-15,2027-03-26"
const new_dues = old_dues.replace("04/15", "15/04")

test "a swapped date is the only mismatch, however the old output prints its dates" {
  paired = run_of(each(old_dues, iso_dues), new_dues)
  expect differences(paired) == ["4 due: 2027-04-15 15/04/2027"]
  expect pairing_notes.opposed_dates(paired).is_empty()
}

test "one that's only outnumbered two to one decides its column's order" {
  paired = run_of(old_dues.replace(third_due, ""), new_dues.replace(third_due, ""))
  expect differences(paired) == ["1 due: 2027-02-01 2027-01-02", "2 due: 2027-03-01 2027-01-03"]
  expect pairing_notes.opposed_dates(paired)
    == ["due is read month first in the old system and day first in the new."]
}

test "an order that she gives still wins" {
  var case = Case { outputs: Both { legacy: lines(old_dues), replacement: lines(new_dues) } }
  case.setup.date_orders.replacement["due"] = :day_first
  expect case.examine() is :analyzed(found)
    and found.run.mismatches.map(it => it.record) == [0, 1, 2]
}
