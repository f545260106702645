// One column of one output, with all that there is to go by in reading it.
import ../rules/run { DateOrder }
import ./dates { Orders }
import ./notation { Notation }
import ./picture { Numeric }
import ./sheet { Sheet }

// It has no cells if the output lacks the column.
pub data Printout {
  cells: List<Text> = [],
  // What the analyst has given: the picture of a field with S or V, and an order for dates.
  picture: Numeric? = none,
  order: DateOrder? = none,
  // The notations that the output's other columns are plainly in.
  shown: List<Notation> = [],
  is_european: Bool = false,
}

// An order goes by the output's own name for the column, which a match doesn't change.
pub fn Printout.of(
  output: Sheet,
  name: Str,
  orders: Orders = Map(),
  shown: [Notation] = [],
) -> Printout {
  own_name = output.former_name(name) else output.spelling_of(name)
  Printout {
    cells: output.cells(name) else [],
    picture: output.picture_of(name),
    order: if own_name is some(own) { orders.get(sheet.name_key(own)) } else { none },
    shown,
    is_european: output.is_european,
  }
}

// A few hundred of its filled cells, evenly spread, which are enough to guess from.
pub fn Printout.sample(self) -> List<Text> {
  filled = @cells.filter(cell => not cell.is_empty())
  var chosen = List<Text>()
  for i in 0..filled.size by 1 + filled.size / 300 { chosen.push(filled[i]) }
  chosen
}

// A guess goes by a field's cells in this form, so that it comes out as it would with commas.
pub fn Printout.written_out(self, cells: [Text]) -> List<Text> {
  if @picture is some(numeric) { cells.map(cell => numeric.written_out(cell)) } else { cells }
}
