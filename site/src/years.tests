// How many digits a year is shown with, and what's proposed when it has only two.
import test_tabs { css }
import ./reading/clause_text
import ./results/exports
import ./rules/condition { Clause }
import ./rules/habit { Habit }
import ./rules/ledger
import ./rules/review { Review }
import ./rules/run { Both, Mismatch, Side }
import ./search/analysis
import ./search/queue
import ./testing/runs { proposed, proposed_habits, run_of }
import ./testing/scenes { approve, download, headline, open_with, queued, rerun, rows, show }
import ./words

test "the year 0001 is shown as it was printed, on the page and in both downloads" with test_tabs {
  rest = "2,2027-01-08 3,2026-12-31"
  tab = open_with("id,closed 1,0001-01-01 {rest}", "id,closed 1,2001-01-01 {rest}")
  expect headline(tab) == "1 unexplained"
  expect tab.texts(css(".example .figures"))
    == ["0001-01-01", "0001-01-01", "0001-01-01", "2001-01-01"]
  approve(tab, "Two-digit year in closed")
  expect headline(tab) == "0 unexplained"
  expect download(tab, "Defect list (Markdown)")
    .ends_with("record 1, old 0001-01-01, new 2001-01-01")
  expect download(tab, "Every mismatch (CSV)").contains("\n1,closed,0001-01-01,2001-01-01,")
}

test "a year that was printed with two digits is shown with two" with test_tabs {
  tab = open_with("id,closed 1,03/24/27", "id,closed 1,2027-03-24")
  show(tab, "Unexplained")
  expect rows(tab, ".cells") == ["1 | 27-03-24 | 2027-03-24"]
}

test "a dropped century still calls for two digits in a rerun that has none" {
  fixed = run_of("id,due 1,2027-03-24", "id,due 1,2027-03-24")
  cell = Mismatch { record: 0, column: 1 }
  expect words.prediction(fixed, cell, :slip(:replacement, :century_dropped))
    == "2027-03-24 → 27-03-24"
}

const years = [
  "00", "01", "27", "99", "0000", "0001", "0027", "0099", "0100", "1927", "2027", "9999",
]

type Year = Int where 0 <= it < 12
data Dated { year: Year, is_iso: Bool }
type Dates = List<Both<Dated>> where 1 <= it.size <= 4

// The Markdown has three examples at most.
type FewDates = Dates where it.size <= 3

fn Dated.shown(self) -> Text { "{years[@year]}-03-24" }

fn output(all: [Both<Dated>], side: Side) -> Text {
  var text = "id,due"
  for id, both in all {
    date = both.on(side)
    text.add(if date.is_iso { " {id},{date.shown()}" } else { " {id},03/24/{years[date.year]}" })
  }

  text
}

test "two dates agree just when their years are printed with the same digits" (all: Dates) {
  paired = run_of(output(all, :legacy), output(all, :replacement))
  expect paired.records.map(it => it.differs(1))
    == all.map(it => it.legacy.year != it.replacement.year)
}

test "wherever a date is shown, its year has the digits that it was printed with" (all: FewDates) {
  paired = run_of(output(all, :legacy), output(all, :replacement))
  tallied = ledger.tally(paired, [])
  (markdown, spreadsheet) =
    (exports.report(paired, [], [], tallied), exports.spreadsheet(paired, [], [], tallied))
  for id, both in all {
    cell = Mismatch { record: id, column: 1 }
    for side in Side.all {
      expect paired.pretty(cell, side) == both.on(side).shown()
      clause = Clause { column: 1, check: :among([paired.value(cell, side)]), kind: :date }
      expect clause.write(paired.columns) == "due is {both.on(side).shown()}"
      expect clause_text.parse(paired.columns[1], :equal, both.on(side).shown()) == clause.check
    }

    (before, after) = (both.legacy.shown(), both.replacement.shown())
    called_for = words.prediction(paired, cell, :slip(:replacement, :century_guessed(100)))
    expect called_for.is_empty() or called_for.starts_with("{before} → 20")
    expect markdown.contains("record {id}, old {before}, new {after}\n") == (before != after)
    expect spreadsheet.contains("\n{id},due,{before},{after},") == (before != after)
  }
}

const short_years = "id,year 1,27 2,28 3,31"
const full_years = "id,year 1,2027 2,2028 3,2031"

test "a column of two-digit years has dropped its century, with the overflow listed under that"
    with test_tabs {
  tab = open_with(short_years, full_years)
  expect queued(tab) == ["Dropped century in year"] and tab.texts(css(".queue .gain")) == ["3"]
  tab.click("2 other habits fit these outputs just as well")
  expect tab.texts(css(".lookalikes li"))
    == [3, 2].map(digits => "The old system keeps only {digits} digits before the point.")
}

test "that goes for either century and either system, but not for other numbers" {
  expect proposed_habits(run_of("{short_years} 4,98", "{full_years} 4,1998"))
    == ["4: The old system prints only two digits of the year."]
  expect proposed_habits(run_of(full_years, short_years))
    == ["3: The new system prints only two digits of the year."]
  expect proposed_habits(run_of("id,units 1,27 2,128 3,431", "id,units 1,2027 2,5128 3,7431"))
    == ["3: The old system keeps only 3 digits before the point."]
  expect proposed_habits(run_of("id,fee 1,27.00", "id,fee 1,2027.00"))
    == ["1: The old system keeps only 3 digits before the point."]
}

test "an overflow that she has already approved stays" with test_tabs {
  tab = open_with("{short_years} 4,128", "{full_years} 4,5128")
  approve(tab, "Overflow in year")
  rerun(tab, short_years, full_years)
  expect headline(tab) == "0 unexplained" and queued(tab).is_empty()
  show(tab, "Defects")
  expect tab.texts(css(".defect h2")) == ["Overflow in year"]
  expect tab.texts(css(".facts dd"))[0] == "3"
}

type FullYear = Int where 1900 <= it <= 2199
type FullYears = List<FullYear> where 1 <= it.size <= 6

test "years that lose their century are an overflow just when they're printed with a point" (
  dropped: FullYears,
  kept: List<FullYear>,
  side: Side,
  has_point: Both<Bool>,
) {
  outputs = Side.all.map(own => {
    printed =
      dropped.map(year => if own == side { year % 100 } else { year }) + kept.map(it => Int(it))
    point = if has_point.on(own) { ".00" } else { "" }
    "id,year " + List.filled_by(printed.size, id => "{id},{printed[id]}{point}").join(" ")
  })

  found = analysis.analyze(run_of(outputs[0], outputs[1]), Map())
  queued = proposed(found).map(it => found.findings[it.finding])

  // A narrower overflow, which doesn't fit as well, may fit a few of the years by chance.
  first =
    queued.first_where(it => it.sightings.size == dropped.size) else panic("none takes them all")
  century = Habit.slip(side, :century_dropped)
  if has_point.legacy or has_point.replacement {
    expect first.explanation.habit is :slip(_, :overflowed(_)) and first.lookalikes.has(century)
  } else {
    expect first.explanation.habit == century and first.lookalikes.has(:slip(side, :overflowed(2)))
  }
}
