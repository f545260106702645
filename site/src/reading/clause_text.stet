// Reads a clause that the analyst puts together from a column, a relation and a typed value.
import ../rules/condition { Check, Order }
import ../rules/run { Column, Kind }
import ../rules/value { Value, Years }
import ./notation { Notation }
import ./sheet { Unreadable }

pub table Relation | label: Str | order: Order? {
  equal            | "is"       | none
  different        | "isn’t"    | none
  below            | "<"        | some(:below)
  at_most          | "≤"        | some(:at_most)
  at_least         | "≥"        | some(:at_least)
  above            | ">"        | some(:above)
}

// With "is" and "isn’t", several values can be joined by "or".
pub fn parse(column: Column, relation: Relation, text: Str) -> Check {
  if text.is_blank() {
    fail Unreadable { message: "Type a value, or the word “blank”." }
  }

  if relation.order is some(order) {
    // A text has no order, so here a year such as 0027 is taken for 27, even beside short ones.
    limit = read_value(column.kind, text.trim(), :full)
    if limit is :blank | :text(_) {
      fail Unreadable { message: "Only numbers and dates can be compared with {order.symbol}." }
    }

    return :compared(order, limit)
  }

  // These are read as the column's cells are, so that 0001-01-01 doesn't turn into 01-01-01.
  var choices = List<Value>()
  for word in text.split_text(" or ") {
    choices.push(read_value(column.kind, word.trim(), column.years))
  }

  if relation == :equal { :among(choices) } else { :outside(choices) }
}

fn read_value(kind: Kind, text: Str, years: Years) -> Value {
  if text == "blank" { return :blank }
  match kind {
    :text => :text(text)
    :number => Notation.decimal_point.parse(text)
      else fail Unreadable { message: "“{text}” isn’t a number." }
    :date => Notation.month_first.parse(text, years: years)
      else fail Unreadable { message: "Write a date as 2027-03-31." }
  }
}
