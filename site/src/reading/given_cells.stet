// Reads cells by what the analyst has given for them, where the rest are read by a guess.
import ../rules/run { DateOrder, Kind }
import ../rules/value { Value, Years }
import ./dates
import ./notation { Notation }
import ./picture { Numeric }

// What she has given for one column of one output.
pub data Given { picture: Numeric? = none, order: DateOrder? = none }

pub fn Given.says_how(self) -> Bool { @picture is not none or @order is not none }

// A field with S or V is in a column of numbers, unless she has made that one of text or dates.
pub fn Given.read(self, cell: Str, kind: Kind, years: Years) -> Value {
  numeric = @picture else return @read_date(cell, years)
  match kind {
    :number => numeric.read(cell)
    :text => Notation.verbatim.read(numeric.written_out(cell))
    :date => match numeric.bare_digits(cell).map(digits => @read_date(digits, years)) {
      some(value) if value is not :text(_) => value
      else => Notation.verbatim.read(cell)
    }
  }
}

fn Given.read_date(self, cell: Str, years: Years) -> Value {
  // With no order, these are a field's bare digits, which every notation reads alike.
  order = @order else return Notation.month_first.read(cell)
  dates.read_given(order, cell, years: years)
}

pub fn Given.lacks_century(self, cell: Str) -> Bool {
  numeric = @picture else return dates.lacks_century(@order, cell)
  numeric.bare_digits(cell) is some(digits) and dates.lacks_century(@order, digits)
}
