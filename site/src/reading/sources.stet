// Decides what each column of a run is, and reads its cells in each output that has it.
import ../rules/amount { Places }
import ../rules/run { Both, Column, DateOrder, Kind, Role, Side }
import ../rules/tolerance { Tolerance }
import ../rules/value { Value }
import ./dates { Orders }
import ./guesses { Survey }
import ./picture { Numeric }
import ./precision { Precision }
import ./printout { Printout }
import ./reader { Contents, Reader }
import ./sheet { Sheet }

// What the analyst can say about a column that both outputs have, in place of the page's guess.
pub table Treatment | label: Str              | kind: Kind? {
  identifier        | "Identifies the record" | none
  number            | "Compare as numbers"    | some(:number)
  date              | "Compare as dates"      | some(:date)
  text              | "Compare as text"       | some(:text)
  ignored           | "Leave out"             | none
}

// The treatment that would give this column the role and the kind that it has.
pub fn treatment_of(column: Column) -> Treatment? {
  match column.role {
    :only_in(_) => none
    :identifier => :identifier
    :ignored => :ignored
    :compared => Treatment.all.first_where(it => it.kind == column.kind)
  }
}

pub data NoSharedName {}

// One system's cells in one column.
pub data Cells {
  printed: List<Text>,
  picture: Numeric?,
  values: List<Value>,
  precision: Precision,
  date_order: DateOrder?,
}

// A column, with its cells in each sheet that has it.
pub data Source { column: Column, cells: Both<Cells?> }

pub fn Cells.label(self, row: Size) -> Text {
  @picture?.written_out(@printed[row]) else @printed[row]
}

// A column that only one output has is taken to hold for both.
pub fn Source.lender(self, side: Side) -> Side {
  if @column.role is :only_in(owner) { owner } else { side }
}

pub fn Source.cells_on(self, side: Side) -> read Cells {
  @cells.on(@lender(side)) else panic("a column is in at least one output")
}

// The old output's columns come first, and then those that only the new one has.
pub fn read_all(
  sheets: Both<Sheet>,
  treatments: Map<Text, Treatment>,
  orders: Both<Orders>,
  tolerances: Map<Text, Tolerance>,
) -> List<Source> {
  claim if succeeds {
    found = result.map(source => source.column).map(column => column.name)
    has_each_column(found, sheets.legacy) and has_each_column(found, sheets.replacement)
  }

  claim if succeeds {
    every source in result {
      column = source.column
      source.is_from(sheets)
        and column.old_name == sheets.legacy.former_name(column.name)
        and has_true_role(column, sheets)
        and admits_guess(column, treatments.get(sheet.name_key(column.name)))
        and has_tolerance(column, tolerances)
    }
  }

  names = column_names(sheets)
  surveys = Both.from(side => Survey.of(sheets.on(side)))
  var sources = names.map(
    name => read_column(
      sheets,
      surveys,
      orders,
      tolerances,
      name,
      treatments.get(sheet.name_key(name)),
    )
  )
  if sources.all(source => source.column.role != :identifier)
      and guess_identifier(sources, treatments) is some(at) {
    sources[at].column.role = :identifier
    sources[at].column.is_guessed_identifier = true
  }

  prove sources.map(source => source.column).map(column => column.name) == names
  sources
}

fn column_names(sheets: Both<Sheet>) -> List<Text> {
  claim if succeeds {
    has_each_column(result, sheets.legacy) and has_each_column(result, sheets.replacement)
  }

  // A shared column takes the new system's spelling, which is less likely to be all in capitals.
  kept = sheets.legacy.names.map(name => sheets.replacement.spelling_of(name) else name)
  added = sheets.replacement.names.filter(name => sheets.legacy.position_of(name) is none)
  if added.size == sheets.replacement.names.size { fail NoSharedName {} }

  // Respelling a shared column doesn't make it another one.
  prove every at, name in sheets.legacy.names {
    sheet.name_key((kept + added)[at]) == sheet.name_key(name)
  }

  kept + added
}

fn read_column(
  sheets: Both<Sheet>,
  surveys: Both<Survey>,
  orders: Both<Orders>,
  tolerances: Map<Text, Tolerance>,
  name: Str,
  treatment: Treatment?,
) -> Source {
  claim result.column.name == name
    and result.column.old_name == sheets.legacy.former_name(name)
    and result.is_from(sheets)
    and has_true_role(result.column, sheets)
    and admits_guess(result.column, treatment)
    and has_tolerance(result.column, tolerances)

  printed = Both.from(
    side => Printout.of(
      sheets.on(side),
      name,
      orders: orders.on(side),
      shown: surveys.on(side).beside(name),
    )
  )
  contents = reader.contents_of(printed.legacy, other: printed.replacement, chosen: treatment?.kind)
  cells: Both<Cells?> = Both.from(side => {
    if sheets.on(side).position_of(name) is none { return none }
    read_cells(printed.on(side), printed.on(side.other()), contents)
  })

  role: Role = match treatment {
    _ if cells.legacy is none => :only_in(:replacement)
    _ if cells.replacement is none => :only_in(:legacy)
    some(:identifier) => :identifier
    some(:ignored) => :ignored
    else => :compared
  }

  column = Column {
    name,
    old_name: sheets.legacy.former_name(name),
    role,
    kind: contents.kind,
    places: places_of(cells),
    date_orders: Both.from(side => cells.on(side)?.date_order),
    years: contents.years,
    is_blank: Side.all.all(side => printed.on(side).cells.all(cell => cell.is_empty())),
    tolerance: if contents.kind == :number { tolerances.get(sheet.name_key(name)) } else { none },
  }

  Source { column, cells }
}

fn read_cells(own: Printout, other: Printout, contents: Contents) -> Cells {
  chosen = Reader.choose(contents.kind, own, other: other)
  values = own.cells.map(cell => chosen.read(cell, contents.years))
  (precision, date_order) = (chosen.precision(own, values), chosen.date_order(own, values))
  Cells { printed: own.cells, picture: own.picture, values, precision, date_order }
}

// An output that lacks the column takes the other's places.
fn places_of(cells: Both<Cells?>) -> Both<Places> {
  legacy = cells.legacy?.precision
    else cells.replacement?.precision
    else panic("a column is in at least one output")
  replacement = cells.replacement?.precision else legacy
  Both { legacy: legacy.beside(replacement), replacement: replacement.beside(legacy) }
}

// The first shared column in which nearly all of the old output's values are different from each
// other, and at least half are in the new output too. Amounts with cents and dates don't qualify.
fn guess_identifier(sources: [Source], treatments: Map<Text, Treatment>) -> Size? {
  claim if result is some(at) {
    sources.get(at) is some(source)
      and source.cells.legacy is not none
      and source.cells.replacement is not none
      and not treatments.has(sheet.name_key(source.column.name))
  }

  sources.find_where(source => {
    Both { legacy: some(legacy), replacement: some(replacement) } = source.cells else return false
    if treatments.has(sheet.name_key(source.column.name)) { return false }
    if source.column.kind == :date or source.column.most_places() > 0 { return false }
    distinct = Set.of(legacy.values)
    shared = Set.of(replacement.values.filter(value => distinct.has(value))).size
    distinct.size * 10 >= legacy.values.size * 7
      and shared * 2 >= min(legacy.values.size, replacement.values.size)
  })
}

pub spec fn has_each_column(names: [Text], output: Sheet) -> Bool {
  every name in output.names {
    any own in names { sheet.name_key(own) == sheet.name_key(name) }
  }
}

// A column is marked as being in only one output just when the other lacks it.
pub spec fn has_true_role(column: Column, sheets: Both<Sheet>) -> Bool {
  if sheets.legacy.position_of(column.name) is none { return column.role == :only_in(:replacement) }
  if sheets.replacement.position_of(column.name) is none { return column.role == :only_in(:legacy) }
  column.role is not :only_in(_)
}

// An identifier is marked as a guess just when the analyst didn't choose it.
pub spec fn admits_guess(column: Column, treatment: Treatment?) -> Bool {
  column.is_guessed_identifier
    == (column.role == :identifier and treatment is not some(:identifier))
}

pub spec fn has_tolerance(column: Column, tolerances: Map<Text, Tolerance>) -> Bool {
  given = tolerances.get(sheet.name_key(column.name))
  if column.kind == :number { column.tolerance == given } else { column.tolerance is none }
}

pub spec fn Source.is_from(self, sheets: Both<Sheet>) -> Bool {
  are_from(@cells.legacy, sheets.legacy, @column.name)
    and are_from(@cells.replacement, sheets.replacement, @column.name)
}

spec fn are_from(cells: Cells?, output: Sheet, name: Str) -> Bool {
  found = cells else return output.position_of(name) is none
  output.position_of(name) is not none
    and every row, cell in found.printed { output.has_cell(name, row, cell) }
}
