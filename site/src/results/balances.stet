// The totals of each column that differs, and the ways in which they hide errors.
import ../rules/amount
import ../rules/formula { Formula }
import ../rules/formula_spec
import ../rules/run { Mismatch, Run }
import ../rules/totals { Total }

pub data Balance { key column: Size, total: Total, cells: List<Mismatch> }

pub fn of_columns(run: Run) -> List<Balance> {
  claim every cell in run.mismatches {
    if is_numeric(run, cell.column) {
      any balance in result { balance.column == cell.column }
    }
  }

  claim every balance in result {
    balance.is_of(run)
      and (balance.total.sums.legacy == balance.total.sums.replacement)
        == totals.agree(run.records, balance.column)
  }

  var balances = List<Balance>()
  for at, column in run.columns {
    cells = run.mismatches_in(at)
    if column.kind == :number and not cells.is_empty() {
      balances.push(Balance { column: at, total: totals.add_up(run.records, at), cells })
    }
  }

  balances
}

// Someone who compared only this column's totals would see nothing wrong.
pub fn Balance.is_hidden(self) -> Bool {
  claim result == (@total.sums.legacy == @total.sums.replacement)

  @total.net() == amount.zero
}

// The columns of numbers whose totals agree, though some of their records don't.
pub fn hidden(run: Run) -> List<Balance> {
  claim every balance in result {
    balance.is_of(run) and totals.agree(run.records, balance.column)
  }

  // No error goes unreported because another cancels it.
  claim every cell in run.mismatches {
    if is_numeric(run, cell.column) and totals.agree(run.records, cell.column) {
      any balance in result { balance.column == cell.column }
    }
  }

  of_columns(run).filter(it => it.is_hidden())
}

spec fn is_numeric(run: Run, column: Size) -> Bool { run.columns.get(column)?.kind == :number }

// It's for a column of numbers that differs, and has each of that column's mismatches.
spec fn Balance.is_of(self, run: Run) -> Bool {
  is_numeric(run, @column)
    and @cells.size > 0
    and @cells == run.mismatches.filter(cell => cell.column == @column)
}

// The records in which a calculated column agrees, and the cells that cancel out to make it so.
// `parts` has the columns that it's calculated from.
pub data Accident {
  key column: Size,
  parts: List<Size>,
  records: List<Size>,
  cells: List<Mismatch>,
}

pub fn accidents(run: Run, formulas: [Formula?]) -> List<Accident> {
  var found = List<Accident>()
  for column, known in formulas {
    formula = known else continue
    if run.columns[column].role != :compared { continue }
    accident = accident_in(run, column, formula)
    if not accident.cells.is_empty() { found.push(accident) }
  }

  found
}

fn accident_in(run: Run, column: Size, formula: Formula) -> Accident {
  claim every cell: Mismatch {
    result.cells.has(cell)
      == (run.mismatches.has(cell)
        and formula_spec.mentions(formula, cell.column)
        and totals.is_accident(run.records[cell.record], column, formula.inputs()))
  }

  claim every at, record in run.records {
    result.records.has(at) == totals.is_accident(record, column, formula.inputs())
  }

  records = totals.right_by_accident(run, column, formula)
  lucky = Set.of(records)
  cells = run.mismatches.filter(cell => lucky.has(cell.record) and formula.reads(cell.column))
  Accident { column, parts: formula.inputs(), records, cells }
}

// Whether it's in a column whose totals agree, or cancels among the parts of a calculated one.
pub spec fn cancels(run: Run, formulas: [Formula?], cell: Mismatch) -> Bool {
  (is_numeric(run, cell.column) and totals.agree(run.records, cell.column))
    or any accident in accidents(run, formulas) { accident.cells.has(cell) }
}

pub fn cancelling(run: Run, formulas: [Formula?]) -> Set<Mismatch> {
  claim every cell in run.mismatches { result.has(cell) == cancels(run, formulas, cell) }

  in_columns = hidden(run).flat_map(it => it.cells)
  in_records = accidents(run, formulas).flat_map(it => it.cells)
  prove every cell in in_columns {
    is_numeric(run, cell.column) and totals.agree(run.records, cell.column)
  }

  prove every cell in in_records {
    any accident in accidents(run, formulas) { accident.cells.has(cell) }
  }

  Set.of(in_columns + in_records)
}
