// The totals of each column that differs, and the ways in which they hide errors.
import ../rules/amount
import ../rules/formula { Formula }
import ../rules/run { Mismatch, Run }
import ../rules/totals { Total }

pub data Balance { key column: Size, total: Total, cells: List<Mismatch> }

pub fn of_columns(run: Run) -> List<Balance> {
  var balances = List<Balance>()
  for at, column in run.columns {
    cells = run.mismatches_in(at)
    if column.kind == :number and not cells.is_empty() {
      balances.push(Balance { column: at, total: totals.add_up(run.records, at), cells })
    }
  }

  balances
}

// Someone who compared only this column's totals would see nothing wrong.
pub fn Balance.is_hidden(self) -> Bool { @total.net() == amount.zero }

// The records in which a calculated column agrees, and the cells that cancel out to make it so.
pub data Accident { key column: Size, records: Int, cells: List<Mismatch> }

pub fn accidents(run: Run, formulas: [Formula?]) -> List<Accident> {
  var found = List<Accident>()
  for column, known in formulas {
    formula = known else continue
    if run.columns[column].role != :compared { continue }
    records = Set.of(totals.right_by_accident(run, column, formula))
    cells = run.mismatches.filter(cell => records.has(cell.record) and formula.reads(cell.column))
    if not cells.is_empty() {
      found.push(Accident { column, records: records.size, cells })
    }
  }

  found
}
