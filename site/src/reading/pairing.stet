// Lines two sheets up, column with column and record with record.
import ../rules/amount { Places }
import ../rules/run { Both, Column, Kind, Record, Role, Run, Side, Stray }
import ../rules/value { Value }
import ./notation
import ./partners
import ./sheet { Sheet, Unreadable }

// What the analyst can say about a column that both outputs have, in place of the page's guess.
pub table Treatment | label: Str              | kind: Kind? {
  identifier        | "Identifies the record" | none
  number            | "Compare as numbers"    | some(:number)
  date              | "Compare as dates"      | some(:date)
  text              | "Compare as text"       | some(:text)
  ignored           | "Leave out"             | none
}

// One system's cells in one column.
data Cells { printed: List<Text>, values: List<Value>, places: Places }

// A column, with its cells in each sheet that has it.
data Source { column: Column, cells: Both<Cells?> }

// `treatments` goes by each column's `name_key`.
pub fn pair(sheets: Both<Sheet>, treatments: Map<Text, Treatment>) -> Run {
  // A shared column takes the new system's spelling, which is less likely to be all in capitals.
  kept = sheets.legacy.names.map(name => sheets.replacement.spelling_of(name) else name)
  added = sheets.replacement.names.filter(name => sheets.legacy.position_of(name) is none)
  if added.size == sheets.replacement.names.size {
    fail Unreadable {
      message: "The outputs have no column in common. Each needs a header row, with the same names.",
    }
  }

  var sources =
    (kept + added).map(name => read_column(sheets, name, treatments.get(sheet.name_key(name))))
  if sources.all(source => source.column.role != :identifier)
      and guess_identifier(sources, treatments) is some(at) {
    sources[at].column.role = :identifier
  }

  pair_rows(sources, Both {
    legacy: sheets.legacy.rows.size,
    replacement: sheets.replacement.rows.size,
  })
}

fn read_column(sheets: Both<Sheet>, name: Str, treatment: Treatment?) -> Source {
  legacy = sheets.legacy.cells(name)
  replacement = sheets.replacement.cells(name)
  filled = spread(legacy else []) + spread(replacement else [])
  kind = treatment?.kind else notation.guess_kind(filled)

  // If one output leaves its notation in doubt, the other can settle it, as long as they're alike.
  are_alike = sheets.legacy.is_european == sheets.replacement.is_european
  hints = if are_alike { (legacy else []) + (replacement else []) } else { [] }
  cells = Both {
    legacy: legacy.map(it => read_cells(it, kind, sheets.legacy.is_european, hints)),
    replacement: replacement.map(it => read_cells(it, kind, sheets.replacement.is_european, hints)),
  }

  role: Role = match treatment {
    _ if legacy is none => :only_in(:replacement)
    _ if replacement is none => :only_in(:legacy)
    some(:identifier) => :identifier
    some(:ignored) => :ignored
    else => :compared
  }

  places: Both<Places> = Both {
    legacy: cells.legacy?.places else cells.replacement?.places else 0,
    replacement: cells.replacement?.places else cells.legacy?.places else 0,
  }

  Source { column: Column { name, role, kind, places, is_blank: filled.is_empty() }, cells }
}

// A few hundred of a column's filled cells are enough to guess from.
fn spread(cells: [Text]) -> List<Text> {
  filled = cells.filter(cell => not cell.is_empty())
  var chosen = List<Text>()
  for i in 0..filled.size by 1 + filled.size / 300 { chosen.push(filled[i]) }
  chosen
}

fn read_cells(printed: [Text], kind: Kind, is_european: Bool, hints: [Text]) -> Cells {
  written_in = notation.guess_notation(kind, printed, is_european, hints: hints)
  Cells {
    printed,
    values: printed.map(cell => written_in.read(cell)),
    places: written_in.usual_places(spread(printed)),
  }
}

// The first shared column in which nearly all of the old output's values are different from each
// other, and at least half are in the new output too. Amounts with cents and dates don't qualify.
fn guess_identifier(sources: [Source], treatments: Map<Text, Treatment>) -> Size? {
  sources.find_where(source => {
    Both { legacy: some(legacy), replacement: some(replacement) } = source.cells else return false
    if treatments.has(sheet.name_key(source.column.name)) { return false }
    if source.column.kind == :date or source.column.most_places() > 0 { return false }
    distinct = Set.of(legacy.values)
    shared = Set.of(replacement.values.filter(value => distinct.has(value))).size
    distinct.size * 10 >= legacy.values.size * 7
      and shared * 2 >= min(legacy.values.size, replacement.values.size)
  })
}

// Rows with the same identifier are paired in the order that they come. If no column identifies
// a record, all the rows have the same one, and so they're paired by position.
fn pair_rows(sources: [Source], sizes: Both<Size>) -> Run {
  identifiers = sources.filter(source => source.column.role == :identifier)
  found = partners.find(
    List.filled_by(sizes.legacy, row => identity(identifiers, :legacy, row)),
    List.filled_by(sizes.replacement, row => identity(identifiers, :replacement, row)),
  )

  records = found.pairs.map(rows => record_of(sources, identifiers, rows))
  strays = found.unpaired.legacy.map(row => stray_of(sources, identifiers, :legacy, row))
    + found.unpaired.replacement.map(row => stray_of(sources, identifiers, :replacement, row))
  Run(sources.map(source => source.column), records, strays)
}

fn identity(identifiers: [Source], side: Side, row: Size) -> List<Value> {
  identifiers.map(source => source.cells_on(side).values[row])
}

fn label_of(identifiers: [Source], side: Side, row: Size) -> Text {
  if identifiers.is_empty() { return "Record {row + 1}" }
  label = identifiers.map(source => source.cells_on(side).printed[row]).join(" / ")
  if label.is_empty() { "(blank)" } else { label }
}

fn record_of(sources: [Source], identifiers: [Source], rows: Both<Size>) -> Record {
  Record {
    label: label_of(identifiers, :legacy, rows.legacy),
    values: Both {
      legacy: values_in(sources, :legacy, rows),
      replacement: values_in(sources, :replacement, rows),
    },
    printed: Both {
      legacy: printed_in(sources, :legacy, rows.legacy),
      replacement: printed_in(sources, :replacement, rows.replacement),
    },
  }
}

fn stray_of(sources: [Source], identifiers: [Source], side: Side, row: Size) -> Stray {
  Stray { side, label: label_of(identifiers, side, row), printed: printed_in(sources, side, row) }
}

fn values_in(sources: [Source], side: Side, rows: Both<Size>) -> List<Value> {
  sources.map(source => source.cells_on(side).values[rows.on(source.lender(side))])
}

fn printed_in(sources: [Source], side: Side, row: Size) -> List<Text> {
  sources.map(source => if source.cells.on(side) is some(cells) { cells.printed[row] } else { "" })
}

// A column that only one output has is taken to hold for both.
fn Source.lender(self, side: Side) -> Side {
  if @column.role is :only_in(owner) { owner } else { side }
}

fn Source.cells_on(self, side: Side) -> read Cells {
  @cells.on(@lender(side)) else panic("a column is in at least one output")
}

// The treatment that would give this column the role and the kind that it has.
pub fn treatment_of(column: Column) -> Treatment? {
  match column.role {
    :only_in(_) => none
    :identifier => :identifier
    :ignored => :ignored
    :compared => Treatment.all.first_where(it => it.kind == column.kind)
  }
}
