// Reads dates in the one order that the analyst has given for them.
import time
import ../rules/run { DateOrder }
import ../rules/value { Value }

// One output's orders, by the `name_key` of its own name for each column, so they outlast a match.
pub type Orders = Map<Text, DateOrder>

data PrintedDate { date: time.Date, has_century: Bool }

pub fn read_date(order: DateOrder, cell: Str, has_short_years: Bool = false) -> Value {
  if parts_of(cell).all(part => part.bytes.parse_digits(10) == 0) or cell.is_empty() {
    return :blank
  }

  PrintedDate { date, has_century } = parse(order, cell) else return :text(cell)

  // Beside dates that have no century, a year such as 0027 would pass for 27.
  if has_short_years and has_century and date.year < 100 { :text("{date}") } else { :date(date) }
}

pub fn lacks_century(order: DateOrder, cell: Str) -> Bool {
  parse(order, cell)?.has_century == false
}

fn parts_of(cell: Str) -> List<Str> {
  cell.split_text(["/", "."].first_where(mark => cell.contains(mark)) else "-")
}

fn parse(order: DateOrder, cell: Str) -> PrintedDate? {
  is_bare = cell.size >= 5 and cell.bytes.all(byte => byte.is_digit())
  parts = if is_bare { cut(order, cell) } else { parts_of(cell) }
  match (order, parts[..]) {
    (:year_first, [year, month, day])
      | (:day_first, [day, month, year])
      | (:month_first, [month, day, year]) =>
        in_year(year, try number(month, 2), try number(day, 2))
    (:year_and_day, [year, day]) => {
      first = try in_year(year, 1, 1)
      date = try first.date.plus_days((try number(day, 3)) - 1)
      if date.year == first.date.year { PrintedDate { ..first, date } } else { none }
    }
    else => none
  }
}

// With no separators, the year has whatever digits the other parts leave.
fn cut(order: DateOrder, digits: Str) -> List<Str> {
  end = digits.size
  match order {
    :year_first => [digits[..end - 4], digits[end - 4..end - 2], digits[end - 2..]]
    :day_first | :month_first => [digits[..2], digits[2..4], digits[4..]]
    :year_and_day => [digits[..end - 3], digits[end - 3..]]
  }
}

fn in_year(year: Str, month: Int, day: Int) -> PrintedDate? {
  if year.size is not (2 | 4) { return none }
  PrintedDate {
    date: try time.Date.of(try number(year, 4), month, day),
    has_century: year.size == 4,
  }
}

fn number(digits: Str, max_size: Int) -> Int? {
  if digits.size > max_size { none } else { digits.bytes.parse_digits(10) }
}
