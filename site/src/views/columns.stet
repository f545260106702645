// Where the analyst corrects the page's guesses about the columns.
import fields
import extra/data_table
import widgets/dialog
import ../casefile { Case }
import ../drafts { Draft }
import ../reading/sheet
import ../reading/sources { Treatment }
import ../results/pairing_notes
import ../rules/run { Column, DateOrder, Side }
import ../session
import ./matching { MatchField }

data Row { position: Size, name: Text }
Row is fields.Fields

pub view ColumnsDialog(on.close) {
  var form = session.analysis.run.columns.map(column => Draft.of(column, session.setup))
  var mistakes = List<Text>()
  live columns = session.analysis.run.columns
  live new_names = @columns
    .filter(it => it.old_name is not none or it.role == :only_in(:replacement))
    .map(it => it.name)
  live taken = @form.map(draft => draft.partner)
  live rows =
    List.filled_by(@columns.size, position => Row { position, name: @columns[position].name })
  live headings = [
    data_table.column(
      "name",
      if @columns.any(it => drafts.name_to_match(it) is not none) {
        "Column, and its match"
      } else {
        "Column"
      },
      sortable: false,
    ),
    data_table.column("treatment", "Use", has_data: false),
    data_table.column("tolerance", "Tolerance", has_data: false),
    data_table.column("orders", "Date order", has_data: false),
    data_table.column("respelled", "Taken as the same", has_data: false),
    data_table.column("formula", "Calculated as", has_data: false),
  ]
  live table = data_table.table(@rows, row => row.name, @headings, data_table.Query {
    page_size: 2 * sheet.max_columns,
  })

  fn apply() {
    setup = drafts.revise(session.setup, @form) catch refused {
      @mistakes = refused.mistakes
      return
    }

    session.open(Case { ..session.case, setup })
    on.close()
  }

  <dialog.AlertDialog class="setup" aria-label="Columns" on.close={on.close()}>
    <form on.submit={apply()}>
      <h2>"Columns"</h2>
      <p class="muted">
        "These were guessed from the outputs, and the formulas in gray were found in them. Type "
        "your own, such as (price + fee) * rate / 100, or “none”. If no column identifies the "
        "records, they’re paired in order. A tolerance, such as 0.01, takes differences up to that "
        "size off the pile."
      </p>
      <data_table.Table table={@table} label="Columns" class="list-of-columns">
        view cell(row, field) {
          match field {
            "name" => if drafts.name_to_match(@columns[row.position]) is some(old_name) {
              <span class="match">
                <b>{old_name}</b>
                <MatchField
                  old_name={old_name}
                  new_names={@new_names}
                  taken={@taken}
                  partner={edit @form[row.position].partner}
                />
              </span>
            } else {
              <b>{row.name}</b>
            }
            "treatment" => <TreatmentField draft={edit @form[row.position]}/>
            "tolerance" => if @form[row.position].treatment is some(:number) {
              <input
                class="tolerance"
                aria-label="Tolerance for {row.name}"
                value={edit @form[row.position].tolerance}
              />
            }
            "orders" => <OrderFields draft={edit @form[row.position]}/>
            "respelled" => <Respelling column={row.position}/>
            else => if @form[row.position].is_number() {
              <input
                aria-label="Formula for {row.name}"
                placeholder={found_formula(row.position)}
                value={edit @form[row.position].formula}
              />
            }
          }
        }
      </data_table.Table>
      for mistake in @mistakes { <p class="alert danger" role="alert">{mistake}</p> }
      <footer>
        <button type="button" on.click={on.close()}>"Cancel"</button>
        <button class="primary">"Compare again"</button>
      </footer>
    </form>
  </dialog.AlertDialog>
}

view Respelling(column: Size) {
  if pairing_notes.respelled(session.analysis.run, column) is some(record) {
    <small class="respelled figures muted">
      "{record.printed.legacy[column]} = {record.printed.replacement[column]}"
    </small>
  }
}

view TreatmentField(edit draft: Draft) {
  if @draft.column.role is :only_in(side) {
    <span class="muted">"Only in {side.phrase}"</span>
  } else {
    <select
      aria-label="Use of {@draft.name}"
      value={edit @draft.treatment}
      on.change={@draft.follow_treatment()}
    >
      for choice in Treatment.all { <option value={choice.name}>{choice.label}</option> }
    </select>
  }
}

view OrderFields(edit draft: Draft) {
  <span class="orders" on.change={@draft.follow_orders()}>
    <OrderField column={@draft.column} side={:legacy} order={edit @draft.orders.legacy}/>
    <OrderField column={@draft.column} side={:replacement} order={edit @draft.orders.replacement}/>
  </span>
}

view OrderField(column: Column, side: Side, edit order: DateOrder?) {
  if drafts.own_key(column, side) is not none {
    <select aria-label="{side.label} date order of {column.name}" value={edit @order}>
      <option value="">"{side.label}: not given"</option>
      for choice in DateOrder.all {
        <option value={choice.name}>"{side.label}: {choice.phrase}"</option>
      }
    </select>
  }
}

fn found_formula(column: Size) -> Text {
  session.analysis.formulas[column]?.write(session.analysis.run.columns.map(it => it.name)) else ""
}
