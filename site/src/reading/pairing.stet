// Lines two sheets up, column with column and record with record.
import ../rules/amount { Places }
import ../rules/run { Both, Column, DateOrder, Kind, Record, Role, Run, Side, Stray }
import ../rules/tolerance { Tolerance }
import ../rules/value { Value }
import ./dates { Orders }
import ./guesses { Survey }
import ./partners { Partners }
import ./picture { Numeric }
import ./precision { Precision }
import ./printout { Printout }
import ./reader { Contents, Reader }
import ./sheet { Sheet }

// What the analyst can say about a column that both outputs have, in place of the page's guess.
pub table Treatment | label: Str              | kind: Kind? {
  identifier        | "Identifies the record" | none
  number            | "Compare as numbers"    | some(:number)
  date              | "Compare as dates"      | some(:date)
  text              | "Compare as text"       | some(:text)
  ignored           | "Leave out"             | none
}

pub data NoSharedName {}

// One system's cells in one column.
data Cells {
  printed: List<Text>,
  picture: Numeric?,
  values: List<Value>,
  precision: Precision,
  date_order: DateOrder?,
}

// A column, with its cells in each sheet that has it.
data Source { column: Column, cells: Both<Cells?> }

// `treatments` and `tolerances` go by each column's `name_key`.
pub fn pair(
  sheets: Both<Sheet>,
  treatments: Map<Text, Treatment>,
  orders: Both<Orders> = Both { legacy: Map(), replacement: Map() },
  tolerances: Map<Text, Tolerance> = Map(),
) -> Run {
  claim if succeeds {
    has_each_row_once(result, sheets) and has_skipped_lines(result, sheets)
  }

  claim if succeeds {
    found = result.columns.map(column => column.name)
    has_each_column(found, sheets.legacy) and has_each_column(found, sheets.replacement)
  }

  claim if succeeds {
    every column in result.columns {
      has_true_role(column, sheets) and column.old_name == sheets.legacy.former_name(column.name)
    }
  }

  claim if succeeds {
    every column in result.columns {
      admits_guess(column, treatments.get(sheet.name_key(column.name)))
    }
  }

  claim if succeeds {
    every column in result.columns { has_tolerance(column, tolerances) }
  }

  names = column_names(sheets)
  surveys = Both.from(side => Survey.of(sheets.on(side)))
  var sources = names.map(
    name => read_column(
      sheets,
      surveys,
      orders,
      tolerances,
      name,
      treatments.get(sheet.name_key(name)),
    )
  )
  if sources.all(source => source.column.role != :identifier)
      and guess_identifier(sources, treatments) is some(at) {
    sources[at].column.role = :identifier
    sources[at].column.is_guessed_identifier = true
  }

  prove sources.map(source => source.column).map(column => column.name) == names
  pair_rows(sources, sheets)
}

fn column_names(sheets: Both<Sheet>) -> List<Text> {
  claim if succeeds {
    has_each_column(result, sheets.legacy) and has_each_column(result, sheets.replacement)
  }

  // A shared column takes the new system's spelling, which is less likely to be all in capitals.
  kept = sheets.legacy.names.map(name => sheets.replacement.spelling_of(name) else name)
  added = sheets.replacement.names.filter(name => sheets.legacy.position_of(name) is none)
  if added.size == sheets.replacement.names.size { fail NoSharedName {} }

  // Respelling a shared column doesn't make it another one.
  prove every at, name in sheets.legacy.names {
    sheet.name_key((kept + added)[at]) == sheet.name_key(name)
  }

  kept + added
}

// Each row of each output is, cell for cell, in just one record or else in just one stray.
spec fn has_each_row_once(run: Run, sheets: Both<Sheet>) -> Bool {
  any found: Partners {
    found.use_each_once(Both {
      legacy: sheets.legacy.rows.size,
      replacement: sheets.replacement.rows.size,
    }) and is_laid_out_by(run, found, sheets)
  }
}

spec fn has_skipped_lines(run: Run, sheets: Both<Sheet>) -> Bool {
  run.skipped.legacy == sheets.legacy.skipped
    and run.skipped.replacement == sheets.replacement.skipped
}

spec fn is_laid_out_by(run: Run, found: Partners, sheets: Both<Sheet>) -> Bool {
  old_strays = found.unpaired.legacy.size
  run.records.size == found.pairs.size
    and run.strays.size == old_strays + found.unpaired.replacement.size
    and (every at, rows in found.pairs {
      is_row(run.records[at].printed.legacy, run.columns, sheets.legacy, rows.legacy)
        and is_row(
          run.records[at].printed.replacement,
          run.columns,
          sheets.replacement,
          rows.replacement,
        )
    })
    and (every at, row in found.unpaired.legacy {
      run.strays[at].side == :legacy
        and is_row(run.strays[at].printed, run.columns, sheets.legacy, row)
    })
    and every at, row in found.unpaired.replacement {
      stray = run.strays[old_strays + at]
      stray.side == :replacement and is_row(stray.printed, run.columns, sheets.replacement, row)
    }
}

spec fn is_row(printed: [Text], columns: [Column], output: Sheet, row: Size) -> Bool {
  printed.size == columns.size
    and every at, column in columns { output.has_cell(column.name, row, printed[at]) }
}

spec fn has_each_column(names: [Text], output: Sheet) -> Bool {
  every name in output.names {
    any own in names { sheet.name_key(own) == sheet.name_key(name) }
  }
}

// A column is marked as being in only one output just when the other lacks it.
spec fn has_true_role(column: Column, sheets: Both<Sheet>) -> Bool {
  if sheets.legacy.position_of(column.name) is none { return column.role == :only_in(:replacement) }
  if sheets.replacement.position_of(column.name) is none { return column.role == :only_in(:legacy) }
  column.role is not :only_in(_)
}

// An identifier is marked as a guess just when the analyst didn't choose it.
spec fn admits_guess(column: Column, treatment: Treatment?) -> Bool {
  column.is_guessed_identifier
    == (column.role == :identifier and treatment is not some(:identifier))
}

spec fn has_tolerance(column: Column, tolerances: Map<Text, Tolerance>) -> Bool {
  given = tolerances.get(sheet.name_key(column.name))
  if column.kind == :number { column.tolerance == given } else { column.tolerance is none }
}

spec fn Source.is_from(self, sheets: Both<Sheet>) -> Bool {
  are_from(@cells.legacy, sheets.legacy, @column.name)
    and are_from(@cells.replacement, sheets.replacement, @column.name)
}

spec fn are_from(cells: Cells?, output: Sheet, name: Str) -> Bool {
  found = cells else return output.position_of(name) is none
  output.position_of(name) is not none
    and every row, cell in found.printed { output.has_cell(name, row, cell) }
}

fn read_column(
  sheets: Both<Sheet>,
  surveys: Both<Survey>,
  orders: Both<Orders>,
  tolerances: Map<Text, Tolerance>,
  name: Str,
  treatment: Treatment?,
) -> Source {
  claim result.column.name == name
    and result.column.old_name == sheets.legacy.former_name(name)
    and result.is_from(sheets)
    and has_true_role(result.column, sheets)
    and admits_guess(result.column, treatment)
    and has_tolerance(result.column, tolerances)

  printed = Both.from(
    side => Printout.of(
      sheets.on(side),
      name,
      orders: orders.on(side),
      shown: surveys.on(side).beside(name),
    )
  )
  contents = reader.contents_of(printed.legacy, other: printed.replacement, chosen: treatment?.kind)
  cells: Both<Cells?> = Both.from(side => {
    if sheets.on(side).position_of(name) is none { return none }
    read_cells(printed.on(side), printed.on(side.other()), contents)
  })

  role: Role = match treatment {
    _ if cells.legacy is none => :only_in(:replacement)
    _ if cells.replacement is none => :only_in(:legacy)
    some(:identifier) => :identifier
    some(:ignored) => :ignored
    else => :compared
  }

  column = Column {
    name,
    old_name: sheets.legacy.former_name(name),
    role,
    kind: contents.kind,
    places: places_of(cells),
    date_orders: Both.from(side => cells.on(side)?.date_order),
    years: contents.years,
    is_blank: Side.all.all(side => printed.on(side).cells.all(cell => cell.is_empty())),
    tolerance: if contents.kind == :number { tolerances.get(sheet.name_key(name)) } else { none },
  }

  Source { column, cells }
}

// An output that lacks the column takes the other's places.
fn places_of(cells: Both<Cells?>) -> Both<Places> {
  legacy = cells.legacy?.precision
    else cells.replacement?.precision
    else panic("a column is in at least one output")
  replacement = cells.replacement?.precision else legacy
  Both { legacy: legacy.beside(replacement), replacement: replacement.beside(legacy) }
}

fn read_cells(own: Printout, other: Printout, contents: Contents) -> Cells {
  chosen = Reader.choose(contents.kind, own, other: other)
  values = own.cells.map(cell => chosen.read(cell, contents.years))
  (precision, date_order) = (chosen.precision(own, values), chosen.date_order(own, values))
  Cells { printed: own.cells, picture: own.picture, values, precision, date_order }
}

// The first shared column in which nearly all of the old output's values are different from each
// other, and at least half are in the new output too. Amounts with cents and dates don't qualify.
fn guess_identifier(sources: [Source], treatments: Map<Text, Treatment>) -> Size? {
  claim if result is some(at) {
    sources.get(at) is some(source)
      and source.cells.legacy is not none
      and source.cells.replacement is not none
      and not treatments.has(sheet.name_key(source.column.name))
  }

  sources.find_where(source => {
    Both { legacy: some(legacy), replacement: some(replacement) } = source.cells else return false
    if treatments.has(sheet.name_key(source.column.name)) { return false }
    if source.column.kind == :date or source.column.most_places() > 0 { return false }
    distinct = Set.of(legacy.values)
    shared = Set.of(replacement.values.filter(value => distinct.has(value))).size
    distinct.size * 10 >= legacy.values.size * 7
      and shared * 2 >= min(legacy.values.size, replacement.values.size)
  })
}

// Rows with the same identifier are paired in the order that they come. If no column identifies
// a record, all the rows have the same one, and so they're paired by position.
fn pair_rows(sources: [Source], sheets: Both<Sheet>) -> Run {
  proved require every source in sources { source.is_from(sheets) }
  claim has_each_row_once(result, sheets) and has_skipped_lines(result, sheets)
  claim result.columns == sources.map(source => source.column)

  identifiers = sources.filter(source => source.column.role == :identifier)
  found = partners.find(
    List.filled_by(sheets.legacy.rows.size, row => identity(identifiers, :legacy, row)),
    List.filled_by(sheets.replacement.rows.size, row => identity(identifiers, :replacement, row)),
  )

  records = found.pairs.map(rows => record_of(sources, identifiers, rows))
  strays = found.unpaired.legacy.map(row => stray_of(sources, identifiers, :legacy, row))
    + found.unpaired.replacement.map(row => stray_of(sources, identifiers, :replacement, row))
  skipped = Both { legacy: sheets.legacy.skipped, replacement: sheets.replacement.skipped }
  paired = Run(sources.map(source => source.column), records, strays, skipped: skipped)
  prove is_laid_out_by(paired, found, sheets)
  paired
}

fn identity(identifiers: [Source], side: Side, row: Size) -> List<Value> {
  identifiers.map(source => source.cells_on(side).values[row])
}

fn label_of(identifiers: [Source], side: Side, row: Size) -> Text {
  if identifiers.is_empty() { return "Record {row + 1}" }
  label = identifiers.map(source => source.cells_on(side).label(row)).join(" / ")
  if label.is_empty() { "(blank)" } else { label }
}

fn Cells.label(self, row: Size) -> Text { @picture?.written_out(@printed[row]) else @printed[row] }

fn record_of(sources: [Source], identifiers: [Source], rows: Both<Size>) -> Record {
  Record {
    label: label_of(identifiers, :legacy, rows.legacy),
    values: Both {
      legacy: values_in(sources, :legacy, rows),
      replacement: values_in(sources, :replacement, rows),
    },
    printed: Both {
      legacy: printed_in(sources, :legacy, rows.legacy),
      replacement: printed_in(sources, :replacement, rows.replacement),
    },
  }
}

fn stray_of(sources: [Source], identifiers: [Source], side: Side, row: Size) -> Stray {
  Stray {
    side,
    label: label_of(identifiers, side, row),
    identity: identity(identifiers, side, row),
    printed: printed_in(sources, side, row),
  }
}

fn values_in(sources: [Source], side: Side, rows: Both<Size>) -> List<Value> {
  sources.map(source => source.cells_on(side).values[rows.on(source.lender(side))])
}

fn printed_in(sources: [Source], side: Side, row: Size) -> List<Text> {
  claim result.size == sources.size and every at, source in sources {
    if source.cells.on(side) is some(cells) {
      cells.printed.get(row) == result[at]
    } else {
      result[at] == ""
    }
  }

  sources.map(source => if source.cells.on(side) is some(cells) { cells.printed[row] } else { "" })
}

// A column that only one output has is taken to hold for both.
fn Source.lender(self, side: Side) -> Side {
  if @column.role is :only_in(owner) { owner } else { side }
}

fn Source.cells_on(self, side: Side) -> read Cells {
  @cells.on(@lender(side)) else panic("a column is in at least one output")
}

// The treatment that would give this column the role and the kind that it has.
pub fn treatment_of(column: Column) -> Treatment? {
  match column.role {
    :only_in(_) => none
    :identifier => :identifier
    :ignored => :ignored
    :compared => Treatment.all.first_where(it => it.kind == column.kind)
  }
}
