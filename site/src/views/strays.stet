// The records that only one system put out.
import fields
import extra/data_table
import ../session

data Row { position: Size, label: Text, side: Text, printed: Text }
Row is fields.Fields

pub view StraysPanel() {
  live strays = session.analysis.run.strays
  live rows = List.filled_by(@strays.size, position => Row {
    position,
    label: @strays[position].label,
    side: "{@strays[position].side.label} system",
    printed: @strays[position].printed.join(" | "),
  })

  live columns = [
    data_table.column("label", "Record"),
    data_table.column("side", "Only in", filter: true),
    data_table.column("printed", "As printed", sortable: false, cell_class: "wrap"),
  ]
  live table = data_table.table(@rows, row => "{row.position}", @columns)

  if @strays.is_empty() {
    <p class="blank-slate">"Every record has a partner in the other output."</p>
  } else {
    <div class="strays card stack">
      <p class="muted">
        "These have no partner in the other output, so they aren’t in the pile or the totals. "
        "An identifier that’s repeated is paired in order, and any left over are here."
      </p>
      <data_table.DataTable table={@table} label="Unpaired records"/>
    </div>
  }
}
