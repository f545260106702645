// The grammar of dates. A cell is read in an order that the analyst has given, or else by a guess.
// A guess has to leave codes and amounts alone, so the two differ in these ways, and in no others:
//
//                           Given                       Guessed
//   With separators         just that order             year first, or else the guessed order
//   Bare digits             that order, in any year     eight of them, year first, in a likely year
//   All zeros               a blank                     not a date
//   Year and day of year    if that's the order         never
import time
import ../rules/run { DateOrder }
import ../rules/value { Value, Years }

// One output's orders, by the `name_key` of its own name for each column, so they outlast a match.
pub type Orders = Map<Text, DateOrder>

// With no century, its year is from 0 to 99.
pub data PrintedDate { date: time.Date, order: DateOrder, has_century: Bool }

// Beside dates that have no century, a year such as 0027 would pass for 27, so it's kept as text.
pub fn PrintedDate.value(self, years: Years) -> Value {
  is_confusable = years == :short and @has_century and @date.year < 100
  if is_confusable { :text("{@date}") } else { :date(@date) }
}

pub fn read_given(order: DateOrder, cell: Str, years: Years = :full) -> Value {
  if cell.is_empty() or parts_of(cell).all(part => part.bytes.parse_digits(10) == 0) {
    return :blank
  }

  parse_given(order, cell)?.value(years) else :text(cell)
}

fn parse_given(order: DateOrder, cell: Str) -> PrintedDate? {
  in_order(order, if cell.size >= 5 and is_bare(cell) { cut(order, cell) } else { parts_of(cell) })
}

// `guess` is day first or month first, and only matters to a date that has its year last.
pub fn parse_guessed(guess: DateOrder, cell: Str) -> PrintedDate? {
  if is_bare(cell) {
    if cell.size != 8 { return none }
    found = try in_order(:year_first, cut(:year_first, cell))
    return if 1800 <= found.date.year <= 2299 or found.date.year == 9999 { found } else { none }
  }

  parts = parts_of(cell)
  [first, _, third] = parts else return none
  is_year_first = first.size == 4 or (third.size == 2 and cell.contains("-"))
  in_order(if is_year_first { :year_first } else { guess }, parts)
}

// Whether it's a date with a year of two digits, in the `given` order or else by either guess.
pub fn lacks_century(given: DateOrder?, cell: Str) -> Bool {
  // Such a date has six digits at most, which spares most cells from being parsed once more.
  if cell.bytes.count(byte => byte.is_digit()) > 6 { return false }

  found = match given {
    some(order) => parse_given(order, cell)
    none => parse_guessed(:month_first, cell) else parse_guessed(:day_first, cell)
  }

  found?.has_century == false
}

fn is_bare(cell: Str) -> Bool { cell.bytes.all(byte => byte.is_digit()) }

fn parts_of(cell: Str) -> List<Str> {
  cell.split_text(if cell.contains("/") { "/" } else if cell.contains("-") { "-" } else { "." })
}

// With no separators, the year has whatever digits the other parts leave.
fn cut(order: DateOrder, digits: Str) -> List<Str> {
  end = digits.size
  match order {
    :year_first => [digits[..end - 4], digits[end - 4..end - 2], digits[end - 2..]]
    :day_first | :month_first => [digits[..2], digits[2..4], digits[4..]]
    :year_and_day => [digits[..end - 3], digits[end - 3..]]
  }
}

fn in_order(order: DateOrder, parts: [Str]) -> PrintedDate? {
  match (order, parts) {
    (:year_first, [year, month, day])
        | (:day_first, [day, month, year])
        | (:month_first, [month, day, year]) => {
      date = try date_of(year, try number(month, 2), try number(day, 2))
      PrintedDate { date, order, has_century: year.size == 4 }
    }
    (:year_and_day, [year, day]) => {
      first = try date_of(year, 1, 1)
      date = try first.plus_days((try number(day, 3)) - 1)
      if date.year != first.year { return none }
      PrintedDate { date, order, has_century: year.size == 4 }
    }
    else => none
  }
}

fn date_of(year: Str, month: Int, day: Int) -> time.Date? {
  if year.size is 2 | 4 { time.Date.of(try number(year, 4), month, day) } else { none }
}

fn number(digits: Str, max_size: Int) -> Int? {
  if digits.size > max_size { none } else { digits.bytes.parse_digits(10) }
}
