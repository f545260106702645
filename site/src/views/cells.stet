// A table of cells, with each system's value side by side.
import fields
import extra/data_table { Query }
import ../drawing/marks
import ../rules/habit { Habit }
import ../rules/run { Mismatch, Side }
import ../session
import ../words
import ./record { RecordLink }

// Values are only put into words for the rows that are drawn. `size` is for sorting by.
data Row { record: Size, column: Size, label: Text, name: Text, size: F64? }
Row is fields.Fields { writes_null = true }

// With a habit to `contradict`, the table also says what that habit called for.
pub view CellTable(
  cells: List<Mismatch>,
  label: Str,
  contradicted: read Habit? = none,
  page_size: Int = 10,
  is_searchable: Bool = false,
) {
  var query = Query { page_size }
  live rows = cells.map(row_of)
  live columns = columns_for(@rows, contradicted is not none)
  live table = data_table.table(
    @rows,
    row => "{row.record} {row.column}",
    @columns,
    @query,
    on.query: @query = value,
  )

  <div class="cells">
    if is_searchable { <data_table.Search table={@table} label="Find a record"/> }
    <data_table.Table table={@table} label={label}>
      view cell(row, field) {
        cell = Mismatch { record: row.record, column: row.column }
        match field {
          "label" => <RecordLink record={row.record}/>
          "name" => "{row.name}"
          "legacy" => <Figure cell={cell} side={:legacy}/>
          "replacement" => <Figure cell={cell} side={:replacement}/>
          "size" => <span class="figures">{words.difference(session.analysis.run, cell)}</span>
          "expected" => if contradicted is some(habit) {
            <span class="figures">{words.prediction(session.analysis.run, cell, habit)}</span>
          }
          else => <span class="muted">{session.status_of(cell)}</span>
        }
      }
    </data_table.Table>
    if cells.size > page_size {
      <data_table.Footer table={@table} label="Pages of {label}"/>
    }
  </div>
}

fn row_of(cell: Mismatch) -> Row {
  run = session.analysis.run
  Row {
    record: cell.record,
    column: cell.column,
    label: run.records[cell.record].label,
    name: run.columns[cell.column].name,
    size: run.gap(cell).map(gap => gap.approximate()),
  }
}

fn columns_for(rows: [Row], is_contradicting: Bool) -> List<data_table.Column> {
  var columns = [data_table.column("label", "Record")].map(it => it)
  if rows.any(row => row.column != rows[0].column) {
    columns.push(data_table.column("name", "Column"))
  }

  if is_contradicting {
    columns.push(data_table.column("expected", "It calls for", numeric: true, has_data: false))
  }

  for side in Side.all {
    columns.push(data_table.column(side.name, side.label, numeric: true, has_data: false))
  }

  if is_contradicting {
    columns.push(data_table.column("status", "In fact", has_data: false))
  } else if rows.any(row => row.size is not none) {
    columns.push(data_table.column("size", "Difference"))
  }

  columns
}

// One system's value, with the part that differs from the other's highlighted.
pub view Figure(cell: Mismatch, side: Side) {
  live run = session.analysis.run
  live other = if @run.records[cell.record].differs(cell.column) { side.other() } else { side }
  live marked = marks.mark(@run.pretty(cell, side), @run.pretty(cell, @other))

  <span class="figures value">
    {@marked.before}
    if not @marked.changed.is_empty() { <mark>{@marked.changed}</mark> }
    {@marked.after}
  </span>
}
