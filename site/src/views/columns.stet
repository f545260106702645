// Where the analyst corrects the page's guesses about the columns.
import fields
import extra/data_table
import widgets/dialog
import ../casefile { Case, Setup }
import ../reading/dates { Orders }
import ../reading/matches
import ../reading/sheet
import ../reading/sources { Treatment }
import ../results/pairing_notes
import ../rules/run { Both, Column, DateOrder, Side }
import ../rules/tolerance { Tolerance }
import ../session
import ./matching { MatchField }

data Row { position: Size, name: Text }
Row is fields.Fields

// One column's fields. A column that only one output has gets no treatment. `partner` is the new
// output's column that it's to be matched with, or is empty.
data Draft {
  key name: Text,
  treatment: Treatment?,
  tolerance: Text,
  formula: Text,
  partner: Text,
  orders: Both<DateOrder?>,
}

pub view ColumnsDialog(on.close) {
  var drafts = session.analysis.run.columns.map(draft_of)
  var mistakes = List<Text>()
  live columns = session.analysis.run.columns
  live new_names = @columns
    .filter(it => it.old_name is not none or it.role == :only_in(:replacement))
    .map(it => it.name)
  live taken = @drafts.map(draft => draft.partner)
  live rows =
    List.filled_by(@columns.size, position => Row { position, name: @columns[position].name })
  live headings = [
    data_table.column(
      "name",
      if @columns.any(it => name_to_match(it) is not none) {
        "Column, and its match"
      } else {
        "Column"
      },
      sortable: false,
    ),
    data_table.column("treatment", "Use", has_data: false),
    data_table.column("tolerance", "Tolerance", has_data: false),
    data_table.column("orders", "Date order", has_data: false),
    data_table.column("respelled", "Taken as the same", has_data: false),
    data_table.column("formula", "Calculated as", has_data: false),
  ]
  live table = data_table.table(@rows, row => row.name, @headings, data_table.Query {
    page_size: 2 * sheet.max_columns,
  })

  fn apply() {
    var setup = revised(session.setup, @columns, @drafts)
    @mistakes = set_tolerances(edit setup, @drafts)
    @mistakes += setup.read_formulas(as_drafted(@columns, @drafts)).mistakes
    if not @mistakes.is_empty() { return }
    session.open(Case { ..session.case, setup })
    on.close()
  }

  <dialog.AlertDialog class="setup" aria-label="Columns" on.close={on.close()}>
    <form on.submit={apply()}>
      <h2>"Columns"</h2>
      <p class="muted">
        "These were guessed from the outputs, and the formulas in gray were found in them. Type "
        "your own, such as (price + fee) * rate / 100, or “none”. If no column identifies the "
        "records, they’re paired in order. A tolerance, such as 0.01, takes differences up to that "
        "size off the pile."
      </p>
      <data_table.Table table={@table} label="Columns" class="list-of-columns">
        view cell(row, field) {
          match field {
            "name" => if name_to_match(@columns[row.position]) is some(old_name) {
              <span class="match">
                <b>{old_name}</b>
                <MatchField
                  old_name={old_name}
                  new_names={@new_names}
                  taken={@taken}
                  partner={edit @drafts[row.position].partner}
                />
              </span>
            } else {
              <b>{row.name}</b>
            }
            "treatment" => <TreatmentField
              column={@columns[row.position]}
              draft={edit @drafts[row.position]}
            />
            "tolerance" => if @drafts[row.position].treatment is some(:number) {
              <input
                class="tolerance"
                aria-label="Tolerance for {row.name}"
                value={edit @drafts[row.position].tolerance}
              />
            }
            "orders" => <OrderFields
              column={@columns[row.position]}
              draft={edit @drafts[row.position]}
            />
            "respelled" => <Respelling column={row.position}/>
            else => if @drafts[row.position].is_number(@columns[row.position]) {
              <input
                aria-label="Formula for {row.name}"
                placeholder={found_formula(row.position)}
                value={edit @drafts[row.position].formula}
              />
            }
          }
        }
      </data_table.Table>
      for mistake in @mistakes { <p class="alert danger" role="alert">{mistake}</p> }
      <footer>
        <button type="button" on.click={on.close()}>"Cancel"</button>
        <button class="primary">"Compare again"</button>
      </footer>
    </form>
  </dialog.AlertDialog>
}

view Respelling(column: Size) {
  if pairing_notes.respelled(session.analysis.run, column) is some(record) {
    <small class="respelled figures muted">
      "{record.printed.legacy[column]} = {record.printed.replacement[column]}"
    </small>
  }
}

view TreatmentField(column: Column, edit draft: Draft) {
  if column.role is :only_in(side) {
    <span class="muted">"Only in {side.phrase}"</span>
  } else {
    <select
      aria-label="Use of {column.name}"
      value={edit @draft.treatment}
      on.change={@draft.follow_treatment()}
    >
      for choice in Treatment.all { <option value={choice.name}>{choice.label}</option> }
    </select>
  }
}

view OrderFields(column: Column, edit draft: Draft) {
  <span class="orders" on.change={@draft.follow_orders()}>
    <OrderField column={column} side={:legacy} order={edit @draft.orders.legacy}/>
    <OrderField column={column} side={:replacement} order={edit @draft.orders.replacement}/>
  </span>
}

view OrderField(column: Column, side: Side, edit order: DateOrder?) {
  if own_key(column, side) is not none {
    <select aria-label="{side.label} date order of {column.name}" value={edit @order}>
      <option value="">"{side.label}: not given"</option>
      for choice in DateOrder.all {
        <option value={choice.name}>"{side.label}: {choice.phrase}"</option>
      }
    </select>
  }
}

// The `name_key` of what one output calls this column, if it has it.
fn own_key(column: Column, side: Side) -> Text? {
  if column.role == :only_in(side.other()) { return none }
  sheet.name_key(if side == :legacy { column.old_name else column.name } else { column.name })
}

// It's none unless the column is matched, or is only in the old output.
fn name_to_match(column: Column) -> Text? {
  if column.role == :only_in(:legacy) { column.name } else { column.old_name }
}

fn found_formula(column: Size) -> Text {
  session.analysis.formulas[column]?.write(session.analysis.run.columns.map(it => it.name)) else ""
}

fn draft_of(column: Column) -> Draft {
  name = sheet.name_key(column.name)
  var draft = Draft {
    name: column.name,
    treatment: sources.treatment_of(column).map(it => session.setup.treatments.get(name) else it),
    tolerance: session.setup.tolerances.get(name)?.written else "",
    formula: session.setup.formulas.get(name) else "",
    partner: if column.old_name is none { "" } else { column.name },
    orders: Both { legacy: order_of(column, :legacy), replacement: order_of(column, :replacement) },
  }

  draft.follow_orders()
  draft
}

fn order_of(column: Column, side: Side) -> DateOrder? {
  session.setup.date_orders.on(side).get(try own_key(column, side))
}

fn Draft.has_order(self) -> Bool { Side.all.any(side => @orders.on(side) is not none) }

// A date order makes a column of dates, so whichever of the two she set last wins.
fn Draft.follow_orders(edit self) {
  if @has_order() and @treatment is some(:number | :text) { @treatment = :date }
}

fn Draft.follow_treatment(edit self) {
  if @treatment is some(:number | :text) { @orders = Both { legacy: none, replacement: none } }
}

fn Draft.is_number(self, column: Column) -> Bool {
  if @treatment is some(chosen) {
    chosen == :number
  } else {
    column.kind == :number and not @has_order()
  }
}

fn as_drafted(take columns: List<Column>, drafts: [Draft]) -> List<Column> {
  for i, draft in drafts { columns[i].kind = draft.treatment?.kind else columns[i].kind }
  columns
}

// What was said of any other run's columns is kept.
fn revised(take setup: Setup, columns: [Column], drafts: [Draft]) -> Setup {
  for i, draft in drafts {
    name = sheet.name_key(columns[i].name)
    match draft.treatment {
      // This is what stops an identifier from being a guess, even if it's blank.
      some(:identifier) => setup.treatments[name] = :identifier
      // The guess for a blank column rests on nothing, so a rerun has to make its own.
      some(chosen) if columns[i].is_blank and draft_of(columns[i]).treatment == chosen => {}
      some(chosen) => setup.treatments[name] = chosen
      none => _ = setup.treatments.swap_remove(name)
    }

    set_order(edit setup.date_orders.legacy, own_key(columns[i], :legacy), draft.orders.legacy)
    set_order(
      edit setup.date_orders.replacement,
      own_key(columns[i], :replacement),
      draft.orders.replacement,
    )

    if draft.formula.is_blank() {
      _ = setup.formulas.swap_remove(name)
    } else {
      setup.formulas[name] = draft.formula.trim()
    }
  }

  for i, draft in drafts {
    if draft.partner != draft_of(columns[i]).partner {
      rematch(edit setup, columns[i], draft.partner)
    }
  }

  setup
}

// Returns a sentence for each that's refused. A column that isn't compared as numbers keeps the one
// that it had, for when it is again.
fn set_tolerances(edit setup: Setup, drafts: [Draft]) -> List<Text> {
  var mistakes = List<Text>()
  for draft in drafts {
    if draft.treatment is not some(:number) { continue }
    given = Tolerance.read(draft.tolerance.trim()) catch _ {
      mistakes.push(
        "{draft.name}: A tolerance is written in digits, with one point at most, such as 0.01."
      )
      continue
    }

    name = sheet.name_key(draft.name)
    match given {
      some(found) => setup.tolerances[name] = found
      none => _ = setup.tolerances.swap_remove(name)
    }
  }

  mistakes
}

fn set_order(edit orders: Orders, name: Text?, order: DateOrder?) {
  own = name else return
  if order is some(given) { orders[own] = given } else { _ = orders.swap_remove(own) }
}

fn rematch(edit setup: Setup, column: Column, partner: Str) {
  old_name = name_to_match(column) else panic("no other column has a field for its match")

  // How it was compared with one partner says nothing of the next.
  _ = setup.treatments.swap_remove(sheet.name_key(column.name))
  if partner.is_empty() { return matches.undo(edit setup.matches, old_name) }

  matches.make(edit setup.matches, old_name, partner)
  if setup.formulas.swap_remove(sheet.name_key(old_name)) is some(typed) {
    _ = setup.formulas.get_or_insert(sheet.name_key(partner), typed)
  }
}
