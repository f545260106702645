// The ways of printing a column that the page can guess.
import ../rules/run { DateOrder, Kind }
import ../rules/value { Value, Years }
import ./dates { PrintedDate }
import ./numbers { PrintedNumber }
import ./precision { Precision }

// One system writes a whole column in one notation, which settles what 1,234 or 03/04/2027 means.
pub table Notation | kind: Kind {
  decimal_point    | :number
  decimal_comma    | :number
  month_first      | :date
  day_first        | :date
  verbatim         | :text
}

// A cell that doesn't fit the notation is kept as text, so it's still compared.
pub fn Notation.read(self, cell: Str, years: Years = :full) -> Value {
  if cell.is_empty() { return :blank }
  @parse(cell, years: years) else :text(cell)
}

pub fn Notation.parse(self, cell: Str, years: Years = :full) -> Value? {
  match self {
    :decimal_point | :decimal_comma => :number((try @parse_number(cell)).value)
    :month_first | :day_first => @parse_date(cell)?.value(years)
    :verbatim => none
  }
}

fn Notation.parse_number(self, cell: Str) -> PrintedNumber? {
  numbers.parse(if self == :decimal_comma { :comma } else { :point }, cell)
}

fn Notation.parse_date(self, cell: Str) -> PrintedDate? {
  dates.parse_guessed(if self == :day_first { :day_first } else { :month_first }, cell)
}

// The order only comes into it for a date that has its year last.
pub fn Notation.order_in(self, cells: [Text]) -> DateOrder? {
  if @kind != :date { return none }
  for cell in cells {
    order = @parse_date(cell)?.order else continue
    if order != :year_first { return order }
  }

  none
}

pub fn Notation.precision_in(self, cells: [Text]) -> Precision {
  if @kind != :number { return Precision {} }
  Precision.of(cells.filter_map(cell => @parse_number(cell)))
}
