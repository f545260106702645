// An output's first record as its copybook cuts it, for the analyst to check before comparing.
import fields
import ../rules/value { Years }
import ./copybook { Copybook, Field }
import ./dates { Orders }
import ./given_cells { Given }
import ./guesses
import ./lines { Skip }
import ./sheet

pub data Row { name: Text, position: Text, characters: Text, value: Text }
pub Row is fields.Fields

// With no record yet, there are just names and positions.
pub fn rows(book: Copybook, output: Str, skip: Skip, orders: Orders) -> List<Row> {
  line = skip.divide(output).kept.first()
  characters = book.cut(line?.text else "")
  List.filled_by(book.fields.size, at => {
    field = book.fields[at]
    (first, last) = (field.start + 1, field.start + field.picture.width())
    Row {
      name: field.name,
      position: if first == last { "{first}" } else { "{first} to {last}" },
      characters: characters[at],
      value: if line is none { "" } else { value_of(field, characters[at], orders) },
    }
  })
}

// Any guess is from this one cell, where a comparison has its whole column.
fn value_of(field: Field, characters: Str, orders: Orders) -> Text {
  cell = field.picture.cell(characters)
  if cell.is_empty() { return "blank" }
  given = Given {
    picture: field.picture.as_numeric(),
    order: orders.get(sheet.name_key(field.name)),
  }

  years: Years = if given.lacks_century(cell) { :short } else { :full }
  if given.order is not none { return given.read(cell, :date, years).pretty(years: years) }

  if given.picture is some(numeric) {
    number = numeric.read(cell).as_number() else return "{cell} (text)"
    return number.pretty(numeric.places)
  }

  guess = guesses.guess_notation(guesses.guess_kind([cell]), [cell], false)
  places = guess.precision_in([cell]).most
  guess.read(cell).plain(places, years: years)
}
