// How a column's kind, its decimal mark and its date order are guessed, and what an odd cell does
// to that. The examples that are just about dates are in dates.tests.
import test_tabs
import ../rules/run { Both, Side }
import ../testing/runs { differences, run_of }
import ../testing/scenes { headline, open_with, queued, rows, set_columns, show }

test "a column's kind and notation come from most of its cells" {
  expect guess_kind(["20270108", "20270109", ""]) == :date
  expect guess_kind(["1.50", "2", "3", "N/A"]) == :number
  expect guess_kind(["A1", "7"]) == :text
  expect guess_notation(:number, Printout { cells: ["1,234", "5,5"] }) == :decimal_comma
  expect guess_notation(:number, Printout { cells: ["1,234"] }) == :decimal_point
  expect guess_notation(:number, Printout { cells: ["1,234"], is_european: true }) == :decimal_comma
  expect guess_notation(:date, Printout { cells: ["01/02/2027", "13/02/2027"] }) == :day_first
}

test "a rate of three places is read as its output's other amounts are" {
  pointed = "id,rate,fee 1,4.125,10.50 2,3.250,20.75"
  expect differences(run_of(pointed.replace(",", ";"), pointed)).is_empty()
  expect differences(run_of("id|rate|fee 1|4,125|10,50 2|3,250|20,75", pointed)).is_empty()
}

test "a guess at the notation doesn't hide a lost point, or a swapped day and month" {
  expect differences(run_of("id;rate;fee 1;4.125;10.50", "id,rate,fee 1,4125,10.50"))
    == ["1 rate: 4.125 ≠ 4,125"]
  expect differences(
    run_of("id|due|paid 1|03/04/2027|15/03/2027", "id,due,paid 1,2027-03-04,2027-03-15")
  ) == ["1 due: 2027-04-03 ≠ 2027-03-04"]
}

table Separator | mark: Str {
  comma         | ","
  tab           | "\t"
  semicolon     | ";"
  bar           | "|"
}

type Thousandths = Int where 0 <= it <= 99_999
type Twelve = Int where 1 <= it <= 12

// One system's way of printing, and its record. The rate and the due date may be read either way.
data Printing {
  separator: Separator,
  has_decimal_comma: Bool,
  is_day_first: Bool,
  rate: Thousandths,
  day: Twelve,
  month: Twelve,
}

fn Printing.date(self, day: Int, month: Int) -> Text {
  if @is_day_first { "{day}/{month}/2027" } else { "{month}/{day}/2027" }
}

// Only the fee and the date of payment show which way is meant.
fn Printing.text(self) -> Text {
  point = if @has_decimal_comma { "," } else { "." }
  rate = "{@rate / 1000}{point}{(@rate % 1000).zero_pad(3)}"
  cells: List<Text> = ["1", rate, @date(@day, @month), "10{point}50", @date(25, 3)]
  header = "id,rate,due,fee,paid".replace(",", @separator.mark)
  "{header} {cells.map(cell => "\"{cell}\"").join(@separator.mark)}"
}

test "each output is read as it was meant, however the two are printed" (printed: Both<Printing>) {
  paired = run_of(printed.legacy.text(), printed.replacement.text())
  for side in Side.all {
    meant = printed.on(side)
    expect paired.records[0].values.on(side)[1..].map(value => value.pretty(3)) == [
      "{meant.rate / 1000}.{(meant.rate % 1000).zero_pad(3)}",
      "2027-{meant.month.zero_pad(2)}-{meant.day.zero_pad(2)}",
      "10.500",
      "2027-03-25",
    ]
  }
}

test "an output that shows no notation follows the other, and a garbled cell shows none" {
  expect differences(
    run_of("id,due,paid 1,03/04/2027,15/03/2027", "id,due,paid 1,03/04/2027,2027-03-15")
  ).is_empty()

  rows = "id|usage|days " + List.filled_by(20, id => "{id}|1,234|30").join(" ")
  paired = run_of(rows, rows.replace(" 7|1,234|30", " 7|1,234|3,0"))
  expect differences(paired) == ["7 days: 30 ≠ 3"]
  expect paired.records[0].value(:replacement, 1).pretty() == "1,234"
}

const old_usage = "id|usage|fee 1|1,204|10.00 2|2,913|20.00 3|3,250|30.00 4|12,345|40.00"
const new_usage = old_usage.replace("12,345", "12,34")

test "a garbled number is the only mismatch, and nothing is proposed" with test_tabs {
  tab = open_with(old_usage, new_usage)
  expect headline(tab) == "1 unexplained" and queued(tab).is_empty()
  show(tab, "Unexplained")
  expect rows(tab, ".cells") == ["4 | 12,345 | 12,34"]
}

test "it doesn't make a real error small enough to tolerate" with test_tabs {
  tab = open_with(old_usage, new_usage.replace("2,913", "2,993"))
  set_columns(tab, [("Tolerance for usage", "1")])
  show(tab, "Unexplained")
  expect rows(tab, ".cells") == ["2 | 2,913 | 2,993 | +80", "4 | 12,345 | 12,34 | "]
}

test "five garbled numbers among 4,000 are five mismatches" {
  var legacy = "id|usage|fee", replacement = "id|usage|fee"
  for id in 1..=4000 {
    usage = (1000 + id).with_commas()
    legacy.add(" {id}|{usage}|10.00")
    replacement.add(" {id}|{if id <= 5 { "12,34" } else { usage }}|10.00")
  }

  expect run_of(legacy, replacement).mismatches.map(it => it.record) == [0, 1, 2, 3, 4]
}

// How a system prints each sort of cell, and the value that it means. A `two_way` cell has another
// value the other way, and only this way fits a `plain` one.
table Way     | two_way: Str | plain: Str   | alike: Str   | meant: [Str; 3] {
  point       | "1,204"      | "12.34"      | "7"          | ["1,204", "12.34", "7"]
  comma       | "1.204"      | "12,34"      | "7"          | ["1,204", "12.34", "7"]
  month_first | "02/01/2027" | "04/15/2027" | "05/05/2027" | ["2027-02-01", "2027-04-15", "2027-05-05"]
  day_first   | "01/02/2027" | "15/04/2027" | "05/05/2027" | ["2027-02-01", "2027-04-15", "2027-05-05"]
}

table rival_of(way: Way) -> Way {
  :point       => :comma
  :comma       => :point
  :month_first => :day_first
  :day_first   => :month_first
}

type Count = Int where 0 <= it <= 7
type Few = Int where 0 <= it <= 2

// What one output's other columns plainly show.
type Shown = nothing | own_way | both_ways

// Both outputs are printed in one way. In one of them, some two-way cells have become odd ones.
data Garbling {
  way: Way,
  two_way: Count,
  plain: Few,
  alike: Few,
  odd: Few,
  shown: Shown,
  side: Side,
  is_shown_in_both: Bool,
  has_semicolons: Bool,
}

// The cells of x, where each odd one is printed as `odd`.
fn Garbling.cells(self, two_way: Str, plain: Str, alike: Str, odd: Str) -> List<Text> {
  [(odd, Int(@odd)), (two_way, @two_way), (plain, @plain), (alike, @alike + 1)].flat_map(
    ((cell, count)) => List<Text>.filled(count, cell)
  )
}

// All of y could be read either way, and so it shows what an odd cell does to another column.
fn Garbling.output(self, side: Side) -> Text {
  (way, rival) = (@way, rival_of(@way))
  shown = if side == @side or @is_shown_in_both { @shown } else { Shown.nothing }
  hints = match shown {
    :nothing => "|"
    :own_way => "{way.plain}|"
    :both_ways => "{way.plain}|{rival.plain}"
  }

  var text = "id|x|y|first|second"
  odd = if side == @side { rival.plain } else { way.two_way }
  for id, cell in @cells(way.two_way, way.plain, way.alike, odd) {
    text.add(" {id}|{cell}|{way.two_way}|{hints}")
  }

  if @has_semicolons { text.replace("|", ";") } else { text }
}

test "odd cells are text where they're outnumbered, and the rest mean what they did" (
  it: Garbling,
) {
  paired = run_of(it.output(:legacy), it.output(:replacement))
  values = paired.records.map(record => record.value(it.side, 1).pretty())
  texts = paired.records.count(record => record.value(it.side, 1) is :text(_))
  [two_way, plain, alike] = it.way.meant
  if it.shown == :own_way and it.two_way + it.plain >= 3 * it.odd {
    expect values == it.cells(two_way, plain, alike, rival_of(it.way).plain) and texts == it.odd
    expect paired.records.all(record => record.value(it.side, 2).pretty() == two_way)
    expect paired.mismatches
        .filter(cell => cell.column <= 2)
        .map(cell => (cell.record, cell.column))
      == List.filled_by(it.odd, at => (Size(at), Size(1)))
  } else {
    // Otherwise it's read in whichever way fits more cells, and the other columns break a tie.
    expect texts == min(it.odd, it.plain)
    if it.odd == it.plain and it.shown == :own_way {
      expect values == it.cells(two_way, plain, alike, rival_of(it.way).plain)
    }
  }
}
