// An output's first record as its copybook cuts it, for the analyst to check before comparing.
import fields
import ./copybook { Copybook, Field }
import ./dates { Orders }
import ./lines { Skip }
import ./printout { Printout }
import ./reader { Reader }
import ./sheet

pub data Row { name: Text, position: Text, characters: Text, value: Text }
pub Row is fields.Fields

// With no record yet, there are just names and positions.
pub fn rows(book: Copybook, output: Str, skip: Skip, orders: Orders) -> List<Row> {
  line = skip.divide(output).kept.first()
  characters = book.cut(line?.text else "")
  List.filled_by(book.fields.size, at => {
    field = book.fields[at]
    (first, last) = (field.start + 1, field.start + field.picture.width())
    Row {
      name: field.name,
      position: if first == last { "{first}" } else { "{first} to {last}" },
      characters: characters[at],
      value: if line is none { "" } else { value_of(field, characters[at], orders) },
    }
  })
}

// It's read as a column of one cell, where a comparison has all of them to guess from.
fn value_of(field: Field, characters: Str, orders: Orders) -> Text {
  cell = field.picture.cell(characters)
  printed = Printout {
    cells: [cell],
    picture: field.picture.as_numeric(),
    order: orders.get(sheet.name_key(field.name)),
  }

  contents = reader.contents_of(printed)
  chosen = Reader.choose(contents.kind, printed)
  value = chosen.read(cell, contents.years)
  places = chosen.precision(printed, [value]).most
  match (chosen, value) {
    (:number_field(_), :text(_)) => "{cell} (text)"
    // With no S or V, it may be an account's number and not an amount, so it gets no commas.
    (:guessed(_), :number(number)) => number.plain(places)
    else => value.pretty(places, years: contents.years)
  }
}
