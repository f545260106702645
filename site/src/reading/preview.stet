// An output's first record as its copybook cuts it, for the analyst to check before comparing.
import fields
import ./copybook { Copybook }
import ./lines { Skip }
import ./notation
import ./picture { Picture }

pub data Row { name: Text, position: Text, characters: Text, value: Text }
pub Row is fields.Fields

// With no record yet, there are just names and positions.
pub fn rows(book: Copybook, output: Str, skip: Skip) -> List<Row> {
  line = skip.divide(output).kept.first()
  characters = book.cut(line?.text else "")
  List.filled_by(book.fields.size, at => {
    field = book.fields[at]
    (first, last) = (field.start + 1, field.start + field.picture.width())
    Row {
      name: field.name,
      position: if first == last { "{first}" } else { "{first} to {last}" },
      characters: characters[at],
      value: if line is none { "" } else { value_of(field.picture, characters[at]) },
    }
  })
}

// A field without S or V is guessed from this one cell, where a comparison has its whole column.
fn value_of(picture: Picture, characters: Str) -> Text {
  cell = picture.cell(characters)
  if cell.is_empty() { return "blank" }
  if picture is :numeric(numeric) {
    number = numeric.read(cell).as_number() else return "{cell} (text)"
    return number.pretty(numeric.places)
  }

  guess = notation.guess_notation(notation.guess_kind([cell]), [cell], false)
  places = guess.usual_precision([cell]).most
  guess.read(cell).plain(places, has_short_years: notation.is_date_without_century(cell))
}
