// The first record's fields, under the copybook that cuts them.
import extra/data_table
import ../casefile { Format }
import ../reading/copybook { Copybook }
import ../reading/preview { Row }
import ../reading/sheet
import ../rules/run { Side }
import ../session

type Attempt = cut(List<Row>) | refused(Text)

pub view Preview(side: Side, format: Format, output: Str) {
  match attempt(side, format, output) {
    :cut(rows) => <FieldTable rows={rows} label="The first record from {side.phrase}"/>
    // She may still be typing, so it's only an alert once she has pressed Compare.
    :refused(message) => if session.problems.all(problem => problem.message != message) {
      <p class="unfinished muted">{message}</p>
    }
  }
}

fn attempt(side: Side, format: Format, output: Str) -> Attempt {
  book = Copybook.read(format.copybook) catch unreadable { return :refused(unreadable.message) }
  :cut(preview.rows(book, output, format.skip, session.setup.date_orders.on(side)))
}

view FieldTable(rows: List<Row>, label: Str) {
  live columns = [
    data_table.column("name", "Field", sortable: false),
    data_table.column("position", "Position", sortable: false),
    data_table.column("characters", "Characters", sortable: false, cell_class: "figures"),
    data_table.column("value", "Value", sortable: false, cell_class: "figures"),
  ]
  live table = data_table.table(rows, row => row.name, @columns, data_table.Query {
    page_size: sheet.max_columns,
  })

  <div class="preview">
    <h2 class="eyebrow">"The first record"</h2>
    <data_table.Table table={@table} label={label} cards={false}/>
  </div>
}
