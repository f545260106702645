// An output's first record as its copybook cuts it, for the analyst to check before comparing.
import fields
import ./copybook { Copybook, Field }
import ./given_cells { Given }
import ./given_dates { Orders }
import ./lines { Skip }
import ./notation
import ./sheet

pub data Row { name: Text, position: Text, characters: Text, value: Text }
pub Row is fields.Fields

// With no record yet, there are just names and positions.
pub fn rows(book: Copybook, output: Str, skip: Skip, orders: Orders) -> List<Row> {
  line = skip.divide(output).kept.first()
  characters = book.cut(line?.text else "")
  List.filled_by(book.fields.size, at => {
    field = book.fields[at]
    (first, last) = (field.start + 1, field.start + field.picture.width())
    Row {
      name: field.name,
      position: if first == last { "{first}" } else { "{first} to {last}" },
      characters: characters[at],
      value: if line is none { "" } else { value_of(field, characters[at], orders) },
    }
  })
}

// Any guess is from this one cell, where a comparison has its whole column.
fn value_of(field: Field, characters: Str, orders: Orders) -> Text {
  cell = field.picture.cell(characters)
  if cell.is_empty() { return "blank" }
  given = Given {
    picture: field.picture.as_numeric(),
    order: orders.get(sheet.name_key(field.name)),
  }

  if given.order is not none {
    has_short_years = given.has_short_years([cell])
    return given.read(cell, :date, has_short_years).pretty(has_short_years: has_short_years)
  }

  if given.picture is some(numeric) {
    number = numeric.read(cell).as_number() else return "{cell} (text)"
    return number.pretty(numeric.places)
  }

  guess = notation.guess_notation(notation.guess_kind([cell]), [cell], false)
  places = guess.usual_precision([cell]).most
  guess.read(cell).plain(places, has_short_years: notation.is_date_without_century(cell))
}
