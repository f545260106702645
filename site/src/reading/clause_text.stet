// Reads a clause that the analyst puts together from a column, a relation and a typed value.
import ../rules/condition { Check, Order }
import ../rules/run { Column }
import ../rules/value { Value }
import ./notation { Notation }
import ./sheet { Unreadable }

pub table Relation | label: Str | order: Order? {
  equal            | "is"       | none
  different        | "isn’t"    | none
  below            | "<"        | some(:below)
  at_most          | "≤"        | some(:at_most)
  at_least         | "≥"        | some(:at_least)
  above            | ">"        | some(:above)
}

// With "is" and "isn’t", several values can be joined by "or".
pub fn parse(column: Column, relation: Relation, text: Str) -> Check {
  if text.is_blank() {
    fail Unreadable { message: "Type a value, or the word “blank”." }
  }

  if relation.order is some(order) {
    limit = read_value(column, text.trim())
    if limit is :blank | :text(_) {
      fail Unreadable { message: "Only numbers and dates can be compared with {order.symbol}." }
    }

    return :compared(order, limit)
  }

  var choices = List<Value>()
  for word in text.split_text(" or ") { choices.push(read_choice(column, word.trim())) }
  if relation == :equal { :among(choices) } else { :outside(choices) }
}

// It's read as the column's cells are, so that 0001-01-01 doesn't turn into 01-01-01.
fn read_choice(column: Column, text: Str) -> Value {
  value = read_value(column, text)
  if value is :date(_) and column.has_short_years {
    Notation.month_first.read_beside_short_years(text)
  } else {
    value
  }
}

fn read_value(column: Column, text: Str) -> Value {
  if text == "blank" { return :blank }
  match column.kind {
    :text => :text(text)
    :number => Notation.decimal_point.parse(text)
      else fail Unreadable { message: "“{text}” isn’t a number." }
    :date => Notation.month_first.parse(text)
      else fail Unreadable { message: "Write a date as 2027-03-31." }
  }
}
