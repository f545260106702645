// Each column's totals, beside the errors that they net off.
import fields
import extra/data_table
import ../reading/sheet
import ../results/allowances { Allowance }
import ../results/balances { Accident, Balance }
import ../rules/amount { Places }
import ../rules/totals { Drift, Total }
import ../session
import ./cells { CellTable }

data Row { position: Size, name: Text }
Row is fields.Fields

pub view TotalsPanel() {
  live run = session.analysis.run
  live all = balances.of_columns(@run)

  if @all.is_empty() {
    <p class="blank-slate">{session.all_clear(:totals_agree).join(" ")}</p>
  } else {
    <div class="totals">
      <section class="sums card"><TotalsTable all={@all}/></section>
      <div class="hidden-errors">
        for balance in @all {
          if balance.is_hidden() {
            <HiddenInColumn balance={balance}/>
          } else if balance.total.goes_both_ways()
              and session.allowances.first_where(it => it.column == balance.column) is some(found) {
            <ToleratedInColumn allowance={found}/>
          }
        }
        for accident in balances.accidents(@run, session.analysis.formulas) {
          <HiddenInRecords accident={accident}/>
        }
      </div>
    </div>
  }
}

view TotalsTable(all: List<Balance>) {
  live columns = session.analysis.run.columns
  live rows = List.filled_by(all.size, position => Row {
    position,
    name: @columns[all[position].column].name,
  })

  live headings = [
    data_table.column("name", "Column", sortable: false),
    figures("legacy", "Old total"),
    figures("replacement", "New total"),
    figures("net", "Net"),
    figures("lower", "New is lower"),
    data_table.column("bar", "Lower and higher", has_data: false),
    figures("higher", "New is higher"),
    figures("gross", "Gross"),
  ]
  live table = data_table.table(@rows, row => row.name, @headings, data_table.Query {
    page_size: sheet.max_columns,
  })

  <data_table.Table table={@table} label="Totals" cards={false}>
    view cell(row, field) {
      balance = all.get(row.position) else return
      (total, places) = (balance.total, @columns[balance.column].most_places())
      match field {
        "name" => <b>{row.name}</b>
        "legacy" => "{total.sums.legacy.pretty(places)}"
        "replacement" => "{total.sums.replacement.pretty(places)}"
        "net" => if balance.is_hidden() {
          <mark>{total.net().signed(places)}</mark>
        } else {
          "{total.net().signed(places)}"
        }
        "lower" => <DriftFigure drift={total.lower} places={places}/>
        "bar" => <Seesaw total={total}/>
        "higher" => <DriftFigure drift={total.higher} places={places}/>
        else => "{total.gross().pretty(places)}"
      }
    }
  </data_table.Table>
}

fn figures(field: Str, label: Str) -> data_table.Column {
  data_table.column(field, label, numeric: true, cell_class: "figures", has_data: false)
}

view DriftFigure(drift: Drift, places: Places) {
  if drift.count > 0 {
    "{drift.sum.signed(places)} " <small class="muted">"in {drift.count.with_commas()}"</small>
  } else {
    <span class="muted">"–"</span>
  }
}

// The two directions, to the scale of the larger. Where they're level, the errors cancel.
view Seesaw(total: Total) {
  live lower = -total.lower.sum.approximate()
  live higher = total.higher.sum.approximate()
  live unit = 50.0 / max(max(@lower, @higher), 1e-18)

  <span class="seesaw" aria-hidden="true">
    <span class="lower" style.width="{@lower * @unit}%"></span>
    <span class="higher" style.width="{@higher * @unit}%"></span>
  </span>
}

view HiddenInColumn(balance: Balance) {
  live name = session.analysis.run.columns[balance.column].name

  <section class="in-column card">
    <h2>
      "The totals of {@name} agree, but {balance.cells.size.with_noun("record doesn’t", "records don’t")}"
    </h2>
    <p class="muted">"Each one is still a mismatch of its own."</p>
    <CellTable cells={balance.cells} label="Mismatches in {@name}" page_size={5}/>
  </section>
}

// No other tab lists these, and errors that cancel are always reported individually.
view ToleratedInColumn(allowance: Allowance) {
  live name = session.analysis.run.columns[allowance.column].name

  <section class="in-tolerance card">
    <h2>
      "The errors in {@name} partly cancel, and {allowance.cells.size.with_noun("is", "are")} tolerated"
    </h2>
    <p class="muted">"Each one is still a mismatch of its own."</p>
    <CellTable cells={allowance.cells} label="Tolerated in {@name}" page_size={5}/>
  </section>
}

view HiddenInRecords(accident: Accident) {
  live name = session.analysis.run.columns[accident.column].name

  <section class="in-records card">
    <h2>
      "In {accident.records.size.with_noun("record", "records")}, {@name} agrees but its parts don’t"
    </h2>
    <p class="muted">"Each part is still a mismatch of its own."</p>
    <CellTable cells={accident.cells} label="Parts of {@name}" page_size={5}/>
  </section>
}
