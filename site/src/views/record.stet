// One whole record, as each system printed it.
import fields
import extra/data_table
import widgets/dialog
import ../reading/sheet
import ../rules/run { Mismatch }
import ../session

data Row { name: Text, legacy: Text, replacement: Text, status: Text, is_mismatch: Bool }
Row is fields.Fields

var inspected: Size? = none

pub view RecordLink(record: Size) {
  <button class="link" on.click={@inspected = record}>
    {session.analysis.run.records[record].label}
  </button>
}

pub view RecordDialog() {
  if @inspected is some(at) and session.analysis.run.records.get(at) is some(record) {
    <dialog.Dialog class="record" aria-label="Record {record.label}" on.close={@inspected = none}>
      <div class="caption">
        <h2>{record.label}</h2>
        <button on.click={@inspected = none}>"Close"</button>
      </div>
      <RecordTable at={at}/>
    </dialog.Dialog>
  }
}

view RecordTable(at: Size) {
  live rows = List.filled_by(session.analysis.run.columns.size, column => row_of(Mismatch {
    record: at,
    column,
  }))

  live columns = [
    data_table.column("name", "Column", sortable: false),
    data_table.column("legacy", "Old, as printed", sortable: false, cell_class: "figures"),
    data_table.column("replacement", "New, as printed", sortable: false, cell_class: "figures"),
    data_table.column("status", "Status", sortable: false),
  ]
  live table = data_table.table(@rows, row => row.name, @columns, data_table.Query {
    page_size: 2 * sheet.max_columns,
  })

  <data_table.Table
    table={@table}
    label="The record’s cells"
    cards={false}
    style.max-height="75dvh"
  >
    view cell(row, field) {
      <span class.differs={row.is_mismatch}>{@table.cell_text(row, field)}</span>
    }
  </data_table.Table>
}

fn row_of(cell: Mismatch) -> Row {
  record = session.analysis.run.records[cell.record]
  column = session.analysis.run.columns[cell.column]
  is_mismatch = column.role == :compared and record.differs(cell.column)
  Row {
    name: column.name,
    legacy: record.printed.legacy[cell.column],
    replacement: record.printed.replacement[cell.column],
    status: match column.role {
      _ if is_mismatch => session.status_of(cell)
      :ignored | :only_in(_) => "Not compared"
      :identifier | :compared => ""
    },
    is_mismatch,
  }
}
