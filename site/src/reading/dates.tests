// How dates are read and shown. The drawn tests of guessing, which are for numbers too, are in
// guesses.tests.
import csv
import test_tabs { BrowserTab, css }
import ../results/pairing_notes
import ../results/report
import ../results/spreadsheet
import ../rules/condition { Clause }
import ../rules/ledger
import ../rules/run { Both, Mismatch, Side }
import ../testing/runs { analyzed, case_of, differences, lines, run_of }
import ../testing/scenes {
  approve, download, headline, open_with, rows, set_columns, show, summary, tabs,
}
import ../words
import ./clause_text
import ./notation { Notation }
import ./sources { Treatment }

// With no order given

fn guessed(cell: Str, notation: Notation = :month_first) -> Text? {
  notation.parse(cell)?.pretty(years: :short)
}

test "dates are read in the usual orders" {
  for cell in ["2027-03-04", "20270304", "2027/3/4", "03/04/2027"] {
    expect guessed(cell) == "2027-03-04"
  }

  expect guessed("04.03.2027", notation: :day_first) == "2027-03-04"
  expect guessed("03/04/27") == "27-03-04"
  expect guessed("27-03-04") == "27-03-04"
  for cell in ["2027-02-30", "10010101", "3/4", "2027--04", "1.5"] { expect guessed(cell) is none }
}

test "eight bare digits are only guessed to be a date in a likely year" with test_tabs {
  tab = open_with(
    "id,ends 1,18000101 2,22991231 3,99991231 4,17991231 5,23000101 6,00000000",
    "id,ends 1,1800-01-01 2,2299-12-31 3,9999-12-31 4,1799-12-31 5,2300-01-01 6,",
  )
  expect csv.rows(download(tab, "Every mismatch (CSV)"), ',')[1..].map(row => row[..4].join(","))
    == ["4,ends,17991231,1799-12-31", "5,ends,23000101,2300-01-01", "6,ends,00000000,"]

  set_columns(tab, [("Old date order of ends", "Old: year first")])
  expect tab.is_visible("of 0 mismatches in 6 records, paired by id")
}

test "dates that are written alike are read alike, though only one output shows their order" {
  paired = run_of("id,due 1,03/04/2027 2,12/04/2027", "id,due 1,03/04/2027 2,13/04/2027")
  expect differences(paired) == ["2 due: 2027-04-12 ≠ 2027-04-13"]
}

const third_reading = " 3,04/01/2027,03/25/2027"

const old_readings = "id,due,read 1,02/01/2027,01/25/2027 2,03/01/2027,02/25/2027{third_reading} 4,04/15/2027,03/26/2027"

const iso_readings = "id,due,read 1,2027-02-01,2027-01-25 2,2027-03-01,2027-02-25 3,2027-04-01,2027-03-25 4,2027-04-15,2027-03-26"
const new_readings = old_readings.replace("04/15", "15/04")

test "a swapped date is the only mismatch, however the old output prints its dates" {
  paired = run_of(each(old_readings, iso_readings), new_readings)
  expect differences(paired) == ["4 due: 2027-04-15 ≠ 15/04/2027"]
  expect pairing_notes.opposed_dates(paired).is_empty()
}

test "one that's only outnumbered two to one decides its column's order" {
  paired = run_of(old_readings.replace(third_reading, ""), new_readings.replace(third_reading, ""))
  expect differences(paired) == ["1 due: 2027-02-01 ≠ 2027-01-02", "2 due: 2027-03-01 ≠ 2027-01-03"]
  expect pairing_notes.opposed_dates(paired)
    == ["due is read month first in the old system and day first in the new."]
}

test "two columns that would overrule each other each keep their own order" {
  output = "id,due,read 1,02/01/2027,01/02/2027 2,03/01/2027,01/03/2027 3,04/01/2027,01/04/2027 4,15/04/2027,01/25/2027"
  expect run_of(output, output).columns.map(it => it.date_orders.legacy)
    == [none, some(:day_first), some(:month_first)]
}

test "an order that she gives still wins" {
  var case = case_of(lines(old_readings), lines(new_readings))
  case.setup.date_orders.replacement["due"] = :day_first
  expect analyzed(case).run.mismatches.map(it => it.record) == [0, 1, 2]
}

// In an order that the analyst gives

fn given(order: DateOrder, cell: Str) -> Text {
  value = read_given(order, cell)
  if value == :text(cell) {
    "text"
  } else {
    value.pretty(years: if lacks_century(order, cell) { :short } else { :full })
  }
}

test given {
  :year_first, "270108"       => "27-01-08"
  :year_first, "27/1/8"       => "27-01-08"
  :year_first, "00010101"     => "0001-01-01"
  :year_first, "000000"       => "blank"
  :year_first, "0000-00-00"   => "blank"
  :year_first, "0"            => "blank"
  :year_first, ""             => "blank"
  :year_first, "--"           => "text"
  :year_first, "271332"       => "text"
  :year_first, "0270108"      => "text"
  :year_first, "08/01/2027"   => "text"
  :year_first, "2027-01/08"   => "text"
  :day_first, "30-06-21"      => "21-06-30"
  :day_first, "06/25/2027"    => "text"
  :day_first, "2027-01-08"    => "text"
  :month_first, "10827"       => "text"
  :year_and_day, "2027008"    => "2027-01-08"
  :year_and_day, "2028366"    => "2028-12-31"
  :year_and_day, "27008"      => "27-01-08"
  :year_and_day, "00060"      => "00-02-29"
  :year_and_day, "2027366"    => "text"
  :year_and_day, "2027000"    => "text"
  :year_and_day, "9999999"    => "text"
  :year_and_day, "2027-01-08" => "text"
}

test "a date reads back in the order that it was printed in" (date: time.Date, order: DateOrder) {
  (year, month, day) = (date.year.zero_pad(4), date.month.zero_pad(2), date.day.zero_pad(2))
  for dropped in [0, 2] {
    // Nothing can tell 1900's days from 2000's, and the year 00 is taken to have a leap day.
    if dropped == 2 and order == :year_and_day and date.year % 400 is 100 | 200 | 300 { continue }
    parts: List<Text> = match order {
      :year_first => [year[dropped..], month, day]
      :day_first => [day, month, year[dropped..]]
      :month_first => [month, day, year[dropped..]]
      :year_and_day => [year[dropped..], date.day_of_year().zero_pad(3)]
    }

    for mark in ["", "-", "/", "."] { expect given(order, parts.join(mark)) == "{date}"[dropped..] }
  }
}

test "any cell is a date, a blank or itself" (order: DateOrder, cell: Text) {
  value = read_given(order, cell)
  expect value is :date(_) | :blank or value == :text(cell)
}

fn give(tab: BrowserTab, legacy: Str, replacement: Str) {
  set_columns(tab, [
    ("Old date order of due", "Old: {legacy}"),
    ("New date order of due", "New: {replacement}"),
  ])
}

test "each output is read in the order that she gives for it" with test_tabs {
  tab = open_with(
    "id,due 1,270108 2,510630 3,000000 4,271332",
    "id,due 1,01/08/27 2,06/30/51 3, 4,12/31/27",
  )
  give(tab, "year first", "month first")
  show(tab, "Unexplained")
  expect rows(tab, ".cells") == ["4 | 271332 | 27-12-31"] and notice(tab).is_empty()
}

test "a field with S isn't guessed to be a date, but is compared as she says" {
  var case = case_of("A2027010H", "id,n\n1,2027-01-08", copybook: "05 ID PIC S9. 05 N PIC S9(8).")
  expect differences(analyzed(case).run) == ["1 n: 20,270,108 ≠ 2027-01-08"]
  expect analyzed(case).run.records[0].label == "1"
  case.setup.treatments["n"] = :text
  expect differences(analyzed(case).run) == ["1 n: 20270108 ≠ 2027-01-08"]
  case.setup.treatments["n"] = :date
  expect differences(analyzed(case).run).is_empty()
}

test "a field with S is read in a date order that she gives, or stays as it was printed" {
  legacy = "a01063\{\nb00000\{\nc01063}\nd01133A\ne01-6-3"
  var case =
    case_of(legacy, "id,n\na,01-06-30\nb,\nc,\nd,\ne,", copybook: "05 ID PIC X. 05 N PIC S9(6).")
  case.setup.date_orders.legacy["n"] = :year_first
  expect differences(analyzed(case).run)
    == ["c n: 01063} ≠ blank", "d n: 01133A ≠ blank", "e n: 01-6-3 ≠ blank"]
}

// Years of two digits

test "a two-digit year that comes out as the year 27 is a mismatch" {
  expect differences(run_of("id,due 1,03/24/27", "id,due 1,0027-03-24"))
    == ["1 due: 27-03-24 ≠ 0027-03-24"]
}

test "six bare digits have no century, whatever the column was compared as" {
  legacy = "a270108\nb270108\nc00270108\nd00270108"
  replacement = "id,n\na,2027-01-08\nb,0027-01-08\nc,0027-01-08\nd,2027-01-08"
  var case = case_of(legacy, replacement, copybook: "05 ID PIC X. 05 N PIC X(8).")
  case.setup.treatments["n"] = each(Treatment.number, :text, :date)
  case.setup.date_orders.legacy["n"] = :year_first
  expect differences(analyzed(case).run)
    == ["a n: 27-01-08 ≠ 2027-01-08", "b n: 27-01-08 ≠ 0027-01-08", "d n: 0027-01-08 ≠ 2027-01-08"]
}

test "the year 0001 is shown as it was printed, on the page and in both downloads" with test_tabs {
  rest = "2,2027-01-08 3,2026-12-31"
  tab = open_with("id,closed 1,0001-01-01 {rest}", "id,closed 1,2001-01-01 {rest}")
  expect headline(tab) == "1 unexplained"
  expect tab.texts(css(".example .figures"))
    == ["0001-01-01", "0001-01-01", "0001-01-01", "2001-01-01"]
  approve(tab, "Two-digit year in closed")
  expect headline(tab) == "0 unexplained"
  expect download(tab, "Defect list (Markdown)")
    .ends_with("record 1, old 0001-01-01, new 2001-01-01")
  expect download(tab, "Every mismatch (CSV)").contains("\n1,closed,0001-01-01,2001-01-01,")
}

test "a year that was printed with two digits is shown with two" with test_tabs {
  tab = open_with("id,closed 1,03/24/27", "id,closed 1,2027-03-24")
  show(tab, "Unexplained")
  expect rows(tab, ".cells") == ["1 | 27-03-24 | 2027-03-24"]
}

test "a dropped century still calls for two digits in a rerun that has none" {
  fixed = run_of("id,due 1,2027-03-24", "id,due 1,2027-03-24")
  cell = Mismatch { record: 0, column: 1 }
  expect words.prediction(fixed, cell, :slip(:replacement, :century_dropped))
    == "2027-03-24 → 27-03-24"
}

const years = [
  "00", "01", "27", "99", "0000", "0001", "0027", "0099", "0100", "1927", "2027", "9999",
]

type Year = Int where 0 <= it < 12
data Dated { year: Year, is_iso: Bool }
type Dates = List<Both<Dated>> where 1 <= it.size <= 4

// The Markdown has three examples at most.
type FewDates = Dates where it.size <= 3

fn Dated.shown(self) -> Text { "{years[@year]}-03-24" }

fn dated_output(all: [Both<Dated>], side: Side) -> Text {
  var text = "id,due"
  for id, both in all {
    date = both.on(side)
    text.add(if date.is_iso { " {id},{date.shown()}" } else { " {id},03/24/{years[date.year]}" })
  }

  text
}

test "two dates agree just when their years are printed with the same digits" (all: Dates) {
  paired = run_of(dated_output(all, :legacy), dated_output(all, :replacement))
  expect paired.records.map(it => it.differs(1))
    == all.map(it => it.legacy.year != it.replacement.year)
}

test "wherever a date is shown, its year has the digits that it was printed with" (all: FewDates) {
  paired = run_of(dated_output(all, :legacy), dated_output(all, :replacement))
  tallied = ledger.tally(paired, [])
  (markdown, cells) =
    (report.write(paired, [], [], tallied), spreadsheet.write(paired, [], [], tallied))
  for id, both in all {
    cell = Mismatch { record: id, column: 1 }
    for side in Side.all {
      expect paired.pretty(cell, side) == both.on(side).shown()
      clause = Clause { column: 1, check: :among([paired.value(cell, side)]), kind: :date }
      expect clause.write(paired.columns) == "due is {both.on(side).shown()}"
      expect clause_text.parse(paired.columns[1], :equal, both.on(side).shown()) == clause.check
    }

    (before, after) = (both.legacy.shown(), both.replacement.shown())
    called_for = words.prediction(paired, cell, :slip(:replacement, :century_guessed(100)))
    expect called_for.is_empty() or called_for.starts_with("{before} → 20")
    expect markdown.contains("record {id}, old {before}, new {after}\n") == (before != after)
    expect cells.contains("\n{id},due,{before},{after},") == (before != after)
  }
}

// Columns that are read in opposite orders

const old_dues = "id,due 1,03/04/2027 2,25/06/2027 3,01/02/2027"
const swapped_dues = "id,due 1,04/03/2027 2,06/25/2027 3,02/01/2027"

// What shows beside the count of mismatches.
fn notice(tab: BrowserTab) -> List<Text> { tab.texts(css(".count .date-orders li")) }

test "a wholly swapped column agrees, and is named on every tab and in the defect list"
    with test_tabs {
  tab = open_with(old_dues, swapped_dues)
  line = "due is read day first in the old system and month first in the new."
  expect headline(tab) == "0 unexplained"
  for name in tabs {
    show(tab, name)
    expect notice(tab) == [line]
  }

  expect summary(tab).contains("\n- Date order: {line}\n")
}

test "nothing is said of dates with the year first, left out or compared as text" with test_tabs {
  use = each(none, some("Leave out"), some("Compare as text"))
  iso_dues = "id,due 1,2027-04-03 2,2027-06-25 3,2027-02-01"
  tab = open_with(old_dues, if use is none { iso_dues } else { swapped_dues })
  expect headline(tab) == "0 unexplained"
  if use is some(chosen) { set_columns(tab, [("Use of due", chosen)]) }
  expect notice(tab).is_empty() and not summary(tab).contains("first")
}

test "one order for both outputs shows a swap, and opposite ones are named" with test_tabs {
  tab = open_with(old_dues, swapped_dues)
  give(tab, "day first", "day first")
  expect headline(tab) == "3 unexplained" and notice(tab).is_empty()
  approve(tab, "Swapped day and month in due")
  show(tab, "Unexplained")
  expect rows(tab, ".cells") == ["2 | 2027-06-25 | 06/25/2027"]

  give(tab, "day first", each("month first", "not given"))
  expect tab.is_visible("of 0 mismatches in 3 records, paired by id")
  expect notice(tab) == ["due is read day first in the old system and month first in the new."]
}

// Ways to print the 3rd of April and the 25th of June, and the order that each shows.
table Printing    | april: Str   | june: Str    | order: Str {
  day_first       | "03/04/2027" | "25/06/2027" | "day first"
  dotted          | "3.4.27"     | "25.6.27"    | "day first"
  day_and_iso     | "2027-04-03" | "25-06-2027" | "day first"
  month_first     | "04/03/2027" | "06/25/2027" | "month first"
  month_and_blank | ""           | "06/25/27"   | "month first"
  iso             | "2027-04-03" | "2027/6/25"  | ""
  bare            | "20270403"   | "20270625"   | ""
  short_iso       | "27-04-03"   | "27-06-25"   | ""
  iso_and_text    | "2027-04-03" | "31/31/2027" | ""
  blank           | ""           | ""           | ""
}

data DateColumn { printed: Both<Printing>, treatment: Treatment }
type Layout = List<DateColumn> where 1 <= it.size <= 3

fn output(layout: [DateColumn], side: Side) -> Text {
  names = List.filled_by(layout.size, at => "c{at}")
  printed = layout.map(it => it.printed.on(side))
  "id,{names.join(",")} 1,{printed.map(it => it.april).join(",")} 2,{printed.map(it => it.june).join(",")}"
}

test "the defect list names just the columns whose dates are matched in opposite orders" (
  layout: Layout,
) {
  var treatments: List<(Text, Treatment)> = [("id", :identifier)], expected = List<Text>()
  for at, column in layout {
    treatments.push(("c{at}", column.treatment))
    (before, after) = (column.printed.legacy.order, column.printed.replacement.order)

    if column.treatment is :date | :identifier
        and before != after
        and before != ""
        and after != "" {
      expected.push(
        "- Date order: c{at} is read {before} in the old system and {after} in the new."
      )
    }
  }

  paired = run_of(output(layout, :legacy), output(layout, :replacement), treatments: treatments)
  markdown = report.write(paired, [], [], ledger.tally(paired, []))
  expect markdown.lines().filter(line => line.contains(" first")).map(line => Text(line))
    == expected
}
