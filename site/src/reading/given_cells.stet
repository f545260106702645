// Reads cells by what the analyst has given for them, where the rest are read by a guess.
import ../rules/run { DateOrder, Kind }
import ../rules/value { Value }
import ./given_dates
import ./notation { Notation }
import ./picture { Numeric }

// What she has given for one column of one output.
pub data Given { picture: Numeric? = none, order: DateOrder? = none }

pub fn Given.says_how(self) -> Bool { @picture is not none or @order is not none }

// A field with S or V is in a column of numbers, unless she has made that one of text or dates.
pub fn Given.read(self, cell: Str, kind: Kind, has_short_years: Bool) -> Value {
  numeric = @picture else return @read_date(cell, has_short_years)
  match kind {
    :number => numeric.read(cell)
    :text => Notation.verbatim.read(numeric.written_out(cell))
    :date => match numeric.bare_digits(cell).map(digits => @read_date(digits, has_short_years)) {
      some(value) if value is not :text(_) => value
      else => Notation.verbatim.read(cell)
    }
  }
}

fn Given.read_date(self, cell: Str, has_short_years: Bool) -> Value {
  // With no order, these are a field's bare digits, which every notation reads alike.
  order = @order else return Notation.month_first.read(cell)
  given_dates.read_date(order, cell, has_short_years: has_short_years)
}

pub fn Given.has_short_years(self, cells: [Text]) -> Bool {
  match (@picture, @order) {
    (none, none) => cells.any(notation.is_date_without_century)
    (none, some(order)) => cells.any(cell => given_dates.lacks_century(order, cell))
    (some(numeric), some(order)) => cells.any(
      cell => numeric.bare_digits(cell) is some(digits) and given_dates.lacks_century(order, digits)
    )
    (some(_), none) => false
  }
}
