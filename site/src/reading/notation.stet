// Reads numbers and dates in the ways that mainframes, and their replacements, print them.
import time
import ../rules/amount { Amount, Places }
import ../rules/run { DateOrder, Kind }
import ../rules/value { Value }

// One system writes a whole column in one notation, which settles what 1,234 or 03/04/2027 means.
pub table Notation | kind: Kind {
  decimal_point    | :number
  decimal_comma    | :number
  month_first      | :date
  day_first        | :date
  verbatim         | :text
}

fn notations_for(kind: Kind) -> List<Notation> { Notation.all.filter(it => it.kind == kind) }

// A cell that doesn't fit the notation is kept as text, so it's still compared.
pub fn Notation.read(self, cell: Str) -> Value {
  if cell.is_empty() { return :blank }
  @parse(cell) else :text(cell)
}

pub fn Notation.parse(self, cell: Str) -> Value? {
  match self {
    :decimal_point | :decimal_comma => :number((try @parse_number(cell)).0)
    :month_first | :day_first => :date((try parse_date(cell, self == :day_first)).date)
    :verbatim => none
  }
}

// Returns the number, and how many decimal places it was printed with.
pub fn Notation.parse_number(self, cell: Str) -> (Amount, Places)? {
  @parse_in_full(cell) else @parse_with_exponent(cell)
}

fn Notation.cut_at_point(self, digits: Str) -> (Str, Str?) {
  if self == :decimal_comma { digits.cut(',') } else { digits.cut('.') }
}

fn Notation.parse_in_full(self, cell: Str) -> (Amount, Places)? {
  (is_negative, unsigned) = split_sign(cell)
  (whole, after_point) = @cut_at_point(unsigned.strip_prefix("$") else unsigned)
  fraction = after_point else ""
  ungrouped = try without_groups(whole, if self == :decimal_comma { "." } else { "," })
  places = try Places.of(fraction.size)
  if ungrouped.is_empty() and fraction.is_empty() { return none }
  if not fraction.bytes.all(byte => byte.is_digit()) { return none }

  units = try small_number(ungrouped, amount.max_whole_digits)
  decimals = try small_number(fraction, amount.max_places)
  magnitude = Amount.of(i128(units) * amount.ten_to(places) + decimals, places)
  (if is_negative { magnitude.negated() } else { magnitude }, places)
}

// Such as -1.25E+7. There's just one digit before the point, since 12E3 is likelier to be a code.
fn Notation.parse_with_exponent(self, cell: Str) -> (Amount, Places)? {
  letter = try cell.bytes.find_where(byte => byte is 'E' | 'e')
  (sign, mantissa) = split_leading_sign(cell[..letter])
  (whole, after_point) = @cut_at_point(mantissa)
  if whole.size != 1 or after_point == "" { return none }
  digits = whole + (after_point else "")

  (direction, exponent) = split_leading_sign(cell[letter + 1..])
  if exponent.is_empty() or not exponent.bytes.all(byte => byte.is_digit()) { return none }

  // An exponent that's too long to hold puts every number out of range, except for zero.
  power = small_number(exponent, 18).map(size => direction * size)
  var units: i128 = 0
  for at, byte in digits.bytes {
    digit = try byte.to_digit(10)
    if digit == 0 { continue }
    place = (try power) - at
    if place >= amount.max_whole_digits or place < -amount.max_places { return none }
    units += amount.ten_to(amount.max_places + place) * digit
  }

  printed = digits.size - 1 - (power else 0)
  (Amount { units: units * sign }, printed.clamp(0, amount.max_places))
}

// The sign is 1 or -1.
fn split_leading_sign(text: Str) -> (Int, Str) {
  if (text.strip_prefix("-") else text.strip_prefix("−")) is some(rest) { return (-1, rest) }
  (1, text.strip_prefix("+") else text)
}

// A negative amount may be written -5, 5-, 5CR or (5).
fn split_sign(cell: Str) -> (Bool, Str) {
  if cell.strip_prefix("(")?.strip_suffix(")") is some(inner) { return (true, inner.trim()) }
  for minus in ["-", "−"] {
    if cell.strip_prefix(minus) is some(rest) { return (true, rest.trim()) }
  }

  for minus in ["-", "CR"] {
    if cell.strip_suffix(minus) is some(rest) { return (true, rest.trim()) }
  }

  (false, cell.strip_prefix("+") else cell.strip_suffix("+") else cell)
}

// Groups have to be of three digits, so that 12,34 isn't taken for 1234.
fn without_groups(whole: Str, mark: Str) -> Text? {
  if not whole.contains(mark) { return whole }
  groups = whole.split_text(mark).list()
  is_grouped = 1 <= groups[0].size <= 3 and groups[0] != "0" and groups[1..].all(it => it.size == 3)
  if is_grouped { groups.join("") } else { none }
}

// Zeros in front don't count toward `max_digits`, which is at most 18.
fn small_number(digits: Str, max_digits: Int) -> Int? {
  var number = 0, significant = 0
  for byte in digits.bytes {
    digit = try byte.to_digit(10)
    if number > 0 or digit > 0 { significant += 1 }
    if significant > max_digits { return none }
    number = number * 10 + digit
  }

  number
}

data PrintedDate { date: time.Date, has_year_last: Bool = false }

// A year that's printed with two digits stays from 0 to 99, since its century is anyone's guess.
fn parse_date(cell: Str, is_day_first: Bool) -> PrintedDate? {
  if cell.size == 8 and cell.bytes.all(byte => byte.is_digit()) {
    date = try date_of(cell[..4], cell[4..6], cell[6..])
    return if 1800 <= date.year <= 2299 or date.year == 9999 { PrintedDate { date } } else { none }
  }

  mark = try ["-", "/", "."].first_where(it => cell.contains(it))
  parts = cell.split_text(mark).list()
  [first, second, third] = parts else return none
  if first.size == 4 or (mark == "-" and third.size == 2) {
    return PrintedDate { date: try date_of(first, second, third) }
  }

  (month, day) = if is_day_first { (second, first) } else { (first, second) }
  PrintedDate { date: try date_of(third, month, day), has_year_last: true }
}

// The order only comes into it for a date that has its year last.
pub fn Notation.order_in(self, cells: [Text]) -> DateOrder? {
  if @kind != :date { return none }
  is_day_first = self == :day_first
  if not cells.any(cell => parse_date(cell, is_day_first)?.has_year_last == true) { return none }
  if is_day_first { :day_first } else { :month_first }
}

pub fn is_date_without_century(cell: Str) -> Bool {
  not has_four_digits(cell) and (parse_date(cell, false) else parse_date(cell, true)) is not none
}

// Beside dates that have no century, a year such as 0027 would pass for 27, so it's kept as text.
pub fn Notation.read_beside_short_years(self, cell: Str) -> Value {
  value = @read(cell)
  if value is :date(date) and date.year < 100 and has_four_digits(cell) { return :text("{date}") }

  value
}

fn has_four_digits(cell: Str) -> Bool {
  for end in 4..=cell.size {
    if cell.bytes[end - 4..end].all(byte => byte.is_digit()) { return true }
  }

  false
}

fn date_of(year: Str, month: Str, day: Str) -> time.Date? {
  if (year.size != 2 and year.size != 4) or month.size > 2 or day.size > 2 { return none }
  time.Date.of(try small_number(year, 4), try small_number(month, 2), try small_number(day, 2))
}

// The kind that most of a column's cells are. Dates go first, since 20270108 is also a number.
pub fn guess_kind(cells: [Text]) -> Kind {
  filled = cells.count(cell => not cell.is_empty())
  for kind in [Kind.date, :number] {
    notations = notations_for(kind)
    readable = cells.count(cell => notations.any(it => it.parse(cell) is not none))
    if readable > 0 and readable * 10 >= filled * 7 { return kind }
  }

  :text
}

// The notation that a column is plainly in. It has to read at least a tenth more of the cells than
// its rival does, so that one garbled cell shows nothing.
pub fn shown_by(cells: [Text]) -> Notation? {
  [best, rival] =
    notations_for(guess_kind(cells)).sorted_by(it => it.misses(cells)) else return none
  if (rival.misses(cells) - best.misses(cells)) * 10 >= cells.size { best } else { none }
}

// The one notation of this kind that's `shown` by an output's other columns, if it holds for these
// cells. Its rival has to change the values of at least three for each odd one that only it fits.
pub fn settled_by(shown: [Notation], kind: Kind, cells: [Text]) -> Notation? {
  [usual_way] = notations_for(kind).filter(it => shown.has(it)) else return none
  rival = try notations_for(kind).first_where(it => it != usual_way)
  var odd = 0, changed = 0
  for cell in cells {
    value = usual_way.parse(cell)
    if value == rival.parse(cell) { continue }
    if value is none { odd += 1 } else { changed += 1 }
  }

  if changed >= 3 * odd { usual_way } else { none }
}

// What there is to go by when a column can be read either way, with the best evidence first.
pub data Hints {
  // The notations that the other columns of its own output show.
  own: List<Notation> = [],
  // The same column in the other output, and the notations that are shown there.
  other_cells: List<Text> = [],
  others: List<Notation> = [],
}

// Unless its own output settles it, this is the notation that reads the most cells. Where either
// would do, the hints decide, and failing that, a European file gets its own.
pub fn guess_notation(
  kind: Kind,
  cells: [Text],
  is_european: Bool,
  hints: Hints = Hints {},
) -> Notation {
  if settled_by(hints.own, kind, cells) is some(settled) { return settled }
  choices = if is_european { notations_for(kind).reversed() } else { notations_for(kind) }
  misses = choices.map(choice => choice.misses(cells))
  tied =
    List.filled_by(choices.size, i => i).filter(i => misses.min() == misses[i]).map(i => choices[i])
  if tied.size == 1 { return tied[0] }

  // An odd cell that's outnumbered in the other output mustn't decide this one either.
  settled_there = settled_by(hints.others, kind, hints.other_cells)
  tied.min_by(
    it => (
      not hints.own.has(it),
      settled_there != it,
      it.misses(hints.other_cells),
      not hints.others.has(it),
    )
  ) else panic("every kind has a notation")
}

fn Notation.misses(self, cells: [Text]) -> Int { cells.count(cell => @parse(cell) is none) }

// How many decimal places a column's system keeps. Only exponents leave that in doubt, since the
// zeros at the end of 1.500E2 may be places, or may just fill a field.
pub data Precision { least: Places, most: Places }

// Any doubt is settled by the same column in the other output.
pub fn Precision.beside(self, other: Precision) -> Places { other.least.clamp(@least, @most) }

pub fn Notation.usual_precision(self, cells: [Text]) -> Precision {
  found = if @kind == :number { cells.filter_map(cell => @precision_of(cell)) } else { [] }
  Precision { least: usual(found.map(it => it.least)), most: usual(found.map(it => it.most)) }
}

fn Notation.precision_of(self, cell: Str) -> Precision? {
  (number, most) = try @parse_number(cell)
  Precision {
    least: if @parse_in_full(cell) is none { number.needed_places() } else { most },
    most,
  }
}

// The longest tenth are passed over, so that a stray 0.30000000000000004 doesn't count.
fn usual(places: [Places]) -> Places {
  if places.is_empty() { 0 } else { places.sorted()[places.size * 9 / 10] }
}
