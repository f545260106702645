// What each column's tolerance has taken off the pile.
import ../rules/run { Mismatch, Run }
import ../rules/totals { Total }

// A column that has something tolerated. `total` is of just those cells.
pub data Allowance { key column: Size, cells: List<Mismatch>, total: Total }

pub fn of_columns(run: Run, tolerated: [Mismatch]) -> List<Allowance> {
  // Each tolerated mismatch is in its own column's allowance, and a column has only one.
  claim every cell in tolerated {
    if cell.column < run.columns.size {
      any allowance in result { allowance.column == cell.column }
    }
  }

  claim every at, allowance in result {
    allowance.cells == tolerated.filter(cell => cell.column == allowance.column)
      and allowance.cells.size > 0
      and every earlier in 0..at { result[earlier].column < allowance.column }
  }

  var found = List<Allowance>()
  for column in 0..run.columns.size {
    cells = tolerated.filter(cell => cell.column == column)
    if cells.is_empty() { continue }
    total = totals.add_up(cells.map(cell => run.records[cell.record]), column)
    found.push(Allowance { column, cells, total })
  }

  found
}

// Such as "2 in fee are within 0.01, with a net of +0.02".
pub fn Allowance.line(self, run: Run) -> Text {
  column = run.columns[@column]
  tolerance = column.tolerance else panic("nothing is tolerated without a tolerance")
  verb = if @cells.size == 1 { "is" } else { "are" }

  // It's padded only to cents, since one float in a short column gives that 18 places.
  net = @total.net().signed(min(column.most_places(), 2))
  "{@cells.size.with_commas()} in {column.name} {verb} within {tolerance.written}, with a net of {net}"
}
