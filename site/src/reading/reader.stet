// How a cell is read. `contents_of` settles what a column holds, `Reader.choose` picks a reader for
// each output, and `Reader.read` gives each cell's value. What the analyst has given always comes
// before a guess.
import ../rules/run { DateOrder, Kind }
import ../rules/value { Value, Years }
import ./dates
import ./guesses
import ./notation { Notation }
import ./picture { Numeric }
import ./precision { Precision }
import ./printout { Printout }

// What a column holds, which is the same for both outputs.
pub data Contents { kind: Kind, years: Years }

// `chosen` is the kind that the analyst has said to compare it as.
pub fn contents_of(one: Printout, other: Printout = Printout {}, chosen: Kind? = none) -> Contents {
  kind = match chosen {
    _ if one.order is not none or other.order is not none => Kind.date
    some(given) => given
    _ if one.picture is not none or other.picture is not none => :number
    none => guesses.guess_kind(one.sample() + other.sample())
  }

  is_short = kind == :date and (lacks_a_century(one) or lacks_a_century(other))
  Contents { kind, years: if is_short { :short } else { :full } }
}

fn lacks_a_century(printed: Printout) -> Bool {
  match (printed.picture, printed.order) {
    (none, order) => printed.cells.any(cell => dates.lacks_century(order, cell))
    // A guess only takes bare digits for a date if they have their century.
    (some(_), none) => false
    (some(numeric), order) => printed.cells.any(
      cell => numeric.bare_digits(cell) is some(digits) and dates.lacks_century(order, digits)
    )
  }
}

// A field is one with S or V. It's a number, unless the analyst has made it text or a date.
pub type Reader =
  | guessed(Notation)
  | in_order(DateOrder)
  | number_field(Numeric)
  | text_field(Numeric)
  | date_field(Numeric, DateOrder?)

pub fn Reader.choose(kind: Kind, own: Printout, other: Printout = Printout {}) -> Reader {
  match (own.picture, own.order, kind) {
    (none, none, _) => :guessed(guesses.guess_notation(kind, own, other: other))
    (none, some(order), _) => :in_order(order)
    (some(numeric), _, :number) => :number_field(numeric)
    (some(numeric), _, :text) => :text_field(numeric)
    (some(numeric), order, :date) => :date_field(numeric, order)
  }
}

pub fn Reader.read(self, cell: Str, years: Years) -> Value {
  match self {
    :guessed(written_in) => written_in.read(cell, years: years)
    :in_order(order) => dates.read_given(order, cell, years: years)
    :number_field(numeric) => numeric.read(cell)
    :text_field(numeric) => Notation.verbatim.read(numeric.written_out(cell))
    :date_field(numeric, order) =>
      date_in_field(numeric, order, cell, years) else Notation.verbatim.read(cell)
  }
}

// It's none unless the field's digits are a date, or the zeros that stand for a blank one.
fn date_in_field(numeric: Numeric, order: DateOrder?, cell: Str, years: Years) -> Value? {
  digits = try numeric.bare_digits(cell)

  // With no order, either guess will do, since they read bare digits alike.
  given = order else return Notation.month_first.parse(digits)
  value = dates.read_given(given, digits, years: years)
  if value is :text(_) { none } else { value }
}

// `values` are what it has read from `printed`.
pub fn Reader.precision(self, printed: Printout, values: [Value]) -> Precision {
  match self {
    :guessed(written_in) => written_in.precision_in(printed.sample())
    :number_field(numeric) if values.any(value => value is :number(_)) => Precision {
      least: numeric.places,
      most: numeric.places,
    }
    else => Precision {}
  }
}

// It's none if there's no date that the order matters to.
pub fn Reader.date_order(self, printed: Printout, values: [Value]) -> DateOrder? {
  if self is :guessed(written_in) { return written_in.order_in(printed.cells) }
  if values.any(value => value is :date(_)) { printed.order } else { none }
}
