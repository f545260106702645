// Which comes first, of a dropped century and an overflow that fit the same numbers.
import test_tabs { css }
import ../testing/runs { proposed, proposed_habits, run_of }
import ../testing/scenes { approve, headline, open_with, queued, rerun, show }
import ./analysis

const short_years = "id,year 1,27 2,28 3,31"
const full_years = "id,year 1,2027 2,2028 3,2031"

test "a column of two-digit years has dropped its century, with the overflow listed under that"
    with test_tabs {
  tab = open_with(short_years, full_years)
  expect queued(tab) == ["Dropped century in year"] and tab.texts(css(".queue .gain")) == ["3"]
  tab.click("2 other habits fit these outputs just as well")
  expect tab.texts(css(".lookalikes li"))
    == [3, 2].map(digits => "The old system keeps only {digits} digits before the point.")
}

test "that goes for either century and either system, but not for other numbers" {
  expect proposed_habits(run_of("{short_years} 4,98", "{full_years} 4,1998"))
    == ["4: The old system prints only two digits of the year."]
  expect proposed_habits(run_of(full_years, short_years))
    == ["3: The new system prints only two digits of the year."]
  expect proposed_habits(run_of("id,units 1,27 2,128 3,431", "id,units 1,2027 2,5128 3,7431"))
    == ["3: The old system keeps only 3 digits before the point."]
  expect proposed_habits(run_of("id,fee 1,27.00", "id,fee 1,2027.00"))
    == ["1: The old system keeps only 3 digits before the point."]
}

test "an overflow that she has already approved stays" with test_tabs {
  tab = open_with("{short_years} 4,128", "{full_years} 4,5128")
  approve(tab, "Overflow in year")
  rerun(tab, short_years, full_years)
  expect headline(tab) == "0 unexplained" and queued(tab).is_empty()
  show(tab, "Defects")
  expect tab.texts(css(".defect h2")) == ["Overflow in year"]
  expect tab.texts(css(".facts dd"))[0] == "3"
}

type FullYear = Int where 1900 <= it <= 2199
type FullYears = List<FullYear> where 1 <= it.size <= 6

test "years that lose their century are an overflow just when they're printed with a point" (
  dropped: FullYears,
  kept: List<FullYear>,
  side: Side,
  has_point: Both<Bool>,
) {
  outputs = Side.all.map(own => {
    printed =
      dropped.map(year => if own == side { year % 100 } else { year }) + kept.map(it => Int(it))
    point = if has_point.on(own) { ".00" } else { "" }
    "id,year " + List.filled_by(printed.size, id => "{id},{printed[id]}{point}").join(" ")
  })

  found = analysis.analyze(run_of(outputs[0], outputs[1]), Map())
  queued = proposed(found).map(it => found.findings[it.finding])

  // A narrower overflow, which doesn't fit as well, may fit a few of the years by chance.
  first =
    queued.first_where(it => it.sightings.size == dropped.size) else panic("none takes them all")
  century = Habit.slip(side, :century_dropped)
  if has_point.legacy or has_point.replacement {
    expect first.habit is :slip(_, :overflowed(_)) and first.lookalikes.has(century)
  } else {
    expect first.habit == century and first.lookalikes.has(:slip(side, :overflowed(2)))
  }
}
