// A cell that only fits the other decimal mark, or the other date order.
import test_tabs
import ./casefile { Case }
import ./results/pairing_notes
import ./rules/run { Both, Run, Side }
import ./testing/runs { run_of }
import ./testing/scenes { headline, open_with, queued, rows, set_columns, show }

const old_usage = "id|usage|fee 1|1,204|10.00 2|2,913|20.00 3|3,250|30.00 4|12,345|40.00"
const new_usage = old_usage.replace("12,345", "12,34")

test "a garbled number is the only mismatch, and nothing is proposed" with test_tabs {
  tab = open_with(old_usage, new_usage)
  expect headline(tab) == "1 unexplained" and queued(tab).is_empty()
  show(tab, "Unexplained")
  expect rows(tab, ".cells") == ["4 | 12,345 | 12,34"]
}

test "it doesn't make a real error small enough to tolerate" with test_tabs {
  tab = open_with(old_usage, new_usage.replace("2,913", "2,993"))
  set_columns(tab, [("Tolerance for usage", "1")])
  show(tab, "Unexplained")
  expect rows(tab, ".cells") == ["2 | 2,913 | 2,993 | +80", "4 | 12,345 | 12,34 | "]
}

test "five garbled numbers among 4,000 are five mismatches" {
  var legacy = "id|usage|fee", replacement = "id|usage|fee"
  for id in 1..=4000 {
    usage = (1000 + id).with_commas()
    legacy.add(" {id}|{usage}|10.00")
    replacement.add(" {id}|{if id <= 5 { "12,34" } else { usage }}|10.00")
  }

  expect run_of(legacy, replacement).mismatches.map(it => it.record) == [0, 1, 2, 3, 4]
}

// How a system prints each sort of cell, and the value that it means. A `two_way` cell has another
// value the other way, and only this way fits a `plain` one.
table Way     | two_way: Str | plain: Str   | alike: Str   | meant: [Str; 3] {
  point       | "1,204"      | "12.34"      | "7"          | ["1,204", "12.34", "7"]
  comma       | "1.204"      | "12,34"      | "7"          | ["1,204", "12.34", "7"]
  month_first | "02/01/2027" | "04/15/2027" | "05/05/2027" | ["2027-02-01", "2027-04-15", "2027-05-05"]
  day_first   | "01/02/2027" | "15/04/2027" | "05/05/2027" | ["2027-02-01", "2027-04-15", "2027-05-05"]
}

table rival_of(way: Way) -> Way {
  :point       => :comma
  :comma       => :point
  :month_first => :day_first
  :day_first   => :month_first
}

type Count = Int where 0 <= it <= 7
type Few = Int where 0 <= it <= 2

// What one output's other columns plainly show.
type Shown = nothing | own_way | both_ways

// Both outputs are printed in one way. In one of them, some two-way cells have become odd ones.
data Garbling {
  way: Way,
  two_way: Count,
  plain: Few,
  alike: Few,
  odd: Few,
  shown: Shown,
  side: Side,
  is_shown_in_both: Bool,
  has_semicolons: Bool,
}

// The cells of x, where each odd one is printed as `odd`.
fn Garbling.cells(self, two_way: Str, plain: Str, alike: Str, odd: Str) -> List<Text> {
  [(odd, Int(@odd)), (two_way, @two_way), (plain, @plain), (alike, @alike + 1)].flat_map(
    ((cell, count)) => List<Text>.filled(count, cell)
  )
}

// All of y could be read either way, and so it shows what an odd cell does to another column.
fn Garbling.output(self, side: Side) -> Text {
  (way, rival) = (@way, rival_of(@way))
  shown = if side == @side or @is_shown_in_both { @shown } else { Shown.nothing }
  hints = match shown {
    :nothing => "|"
    :own_way => "{way.plain}|"
    :both_ways => "{way.plain}|{rival.plain}"
  }

  var text = "id|x|y|first|second"
  odd = if side == @side { rival.plain } else { way.two_way }
  for id, cell in @cells(way.two_way, way.plain, way.alike, odd) {
    text.add(" {id}|{cell}|{way.two_way}|{hints}")
  }

  if @has_semicolons { text.replace("|", ";") } else { text }
}

test "odd cells are text where they're outnumbered, and the rest mean what they did" (
  it: Garbling,
) {
  paired = run_of(it.output(:legacy), it.output(:replacement))
  values = paired.records.map(record => record.value(it.side, 1).pretty())
  texts = paired.records.count(record => record.value(it.side, 1) is :text(_))
  [two_way, plain, alike] = it.way.meant
  if it.shown == :own_way and it.two_way + it.plain >= 3 * it.odd {
    expect values == it.cells(two_way, plain, alike, rival_of(it.way).plain) and texts == it.odd
    expect paired.records.all(record => record.value(it.side, 2).pretty() == two_way)
    expect paired.mismatches
        .filter(cell => cell.column <= 2)
        .map(cell => (cell.record, cell.column))
      == List.filled_by(it.odd, at => (Size(at), Size(1)))
  } else {
    // Otherwise it's read in whichever way fits more cells, and the other columns break a tie.
    expect texts == min(it.odd, it.plain)
    if it.odd == it.plain and it.shown == :own_way {
      expect values == it.cells(two_way, plain, alike, rival_of(it.way).plain)
    }
  }
}
