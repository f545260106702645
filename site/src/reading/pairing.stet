// Lines two sheets up, record with record.
import ../rules/run { Both, Column, Record, Run, Side, Stray }
import ../rules/tolerance { Tolerance }
import ../rules/value { Value }
import ./dates { Orders }
import ./partners { Partners }
import ./sheet { Sheet }
import ./sources { Source, Treatment }

// `treatments` and `tolerances` go by each column's `name_key`.
pub fn pair(
  sheets: Both<Sheet>,
  treatments: Map<Text, Treatment>,
  orders: Both<Orders> = Both { legacy: Map(), replacement: Map() },
  tolerances: Map<Text, Tolerance> = Map(),
) -> Run {
  claim if succeeds {
    has_each_row_once(result, sheets) and has_skipped_lines(result, sheets)
  }

  claim if succeeds {
    found = result.columns.map(column => column.name)
    sources.has_each_column(found, sheets.legacy)
      and sources.has_each_column(found, sheets.replacement)
  }

  claim if succeeds {
    every column in result.columns {
      sources.has_true_role(column, sheets)
        and column.old_name == sheets.legacy.former_name(column.name)
    }
  }

  claim if succeeds {
    every column in result.columns {
      sources.admits_guess(column, treatments.get(sheet.name_key(column.name)))
    }
  }

  claim if succeeds {
    every column in result.columns { sources.has_tolerance(column, tolerances) }
  }

  pair_rows(sources.read_all(sheets, treatments, orders, tolerances), sheets)
}

// Each row of each output is, cell for cell, in just one record or else in just one stray.
spec fn has_each_row_once(run: Run, sheets: Both<Sheet>) -> Bool {
  any found: Partners {
    found.use_each_once(Both {
      legacy: sheets.legacy.rows.size,
      replacement: sheets.replacement.rows.size,
    }) and is_laid_out_by(run, found, sheets)
  }
}

spec fn has_skipped_lines(run: Run, sheets: Both<Sheet>) -> Bool {
  run.skipped.legacy == sheets.legacy.skipped
    and run.skipped.replacement == sheets.replacement.skipped
}

spec fn is_laid_out_by(run: Run, found: Partners, sheets: Both<Sheet>) -> Bool {
  old_strays = found.unpaired.legacy.size
  run.records.size == found.pairs.size
    and run.strays.size == old_strays + found.unpaired.replacement.size
    and (every at, rows in found.pairs {
      is_row(run.records[at].printed.legacy, run.columns, sheets.legacy, rows.legacy)
        and is_row(
          run.records[at].printed.replacement,
          run.columns,
          sheets.replacement,
          rows.replacement,
        )
    })
    and (every at, row in found.unpaired.legacy {
      run.strays[at].side == :legacy
        and is_row(run.strays[at].printed, run.columns, sheets.legacy, row)
    })
    and every at, row in found.unpaired.replacement {
      stray = run.strays[old_strays + at]
      stray.side == :replacement and is_row(stray.printed, run.columns, sheets.replacement, row)
    }
}

spec fn is_row(printed: [Text], columns: [Column], output: Sheet, row: Size) -> Bool {
  printed.size == columns.size
    and every at, column in columns { output.has_cell(column.name, row, printed[at]) }
}

// Rows with the same identifier are paired in the order that they come. If no column identifies
// a record, all the rows have the same one, and so they're paired by position.
fn pair_rows(sources: [Source], sheets: Both<Sheet>) -> Run {
  proved require every source in sources { source.is_from(sheets) }
  claim has_each_row_once(result, sheets) and has_skipped_lines(result, sheets)
  claim result.columns == sources.map(source => source.column)

  identifiers = sources.filter(source => source.column.role == :identifier)
  found = partners.find(
    List.filled_by(sheets.legacy.rows.size, row => identity(identifiers, :legacy, row)),
    List.filled_by(sheets.replacement.rows.size, row => identity(identifiers, :replacement, row)),
  )

  records = found.pairs.map(rows => record_of(sources, identifiers, rows))
  strays = found.unpaired.legacy.map(row => stray_of(sources, identifiers, :legacy, row))
    + found.unpaired.replacement.map(row => stray_of(sources, identifiers, :replacement, row))
  skipped = Both { legacy: sheets.legacy.skipped, replacement: sheets.replacement.skipped }
  paired = Run(sources.map(source => source.column), records, strays, skipped: skipped)
  prove is_laid_out_by(paired, found, sheets)
  paired
}

fn identity(identifiers: [Source], side: Side, row: Size) -> List<Value> {
  identifiers.map(source => source.cells_on(side).values[row])
}

fn label_of(identifiers: [Source], side: Side, row: Size) -> Text {
  if identifiers.is_empty() { return "Record {row + 1}" }
  label = identifiers.map(source => source.cells_on(side).label(row)).join(" / ")
  if label.is_empty() { "(blank)" } else { label }
}

fn record_of(sources: [Source], identifiers: [Source], rows: Both<Size>) -> Record {
  Record {
    label: label_of(identifiers, :legacy, rows.legacy),
    values: Both {
      legacy: values_in(sources, :legacy, rows),
      replacement: values_in(sources, :replacement, rows),
    },
    printed: Both {
      legacy: printed_in(sources, :legacy, rows.legacy),
      replacement: printed_in(sources, :replacement, rows.replacement),
    },
  }
}

fn stray_of(sources: [Source], identifiers: [Source], side: Side, row: Size) -> Stray {
  Stray {
    side,
    label: label_of(identifiers, side, row),
    identity: identity(identifiers, side, row),
    printed: printed_in(sources, side, row),
  }
}

fn values_in(sources: [Source], side: Side, rows: Both<Size>) -> List<Value> {
  sources.map(source => source.cells_on(side).values[rows.on(source.lender(side))])
}

fn printed_in(sources: [Source], side: Side, row: Size) -> List<Text> {
  claim result.size == sources.size and every at, source in sources {
    if source.cells.on(side) is some(cells) {
      cells.printed.get(row) == result[at]
    } else {
      result[at] == ""
    }
  }

  sources.map(source => if source.cells.on(side) is some(cells) { cells.printed[row] } else { "" })
}
