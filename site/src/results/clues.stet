// What a column's unexplained mismatches have in common. A clue explains nothing, and takes nothing
// off the pile. It only tells the analyst where to look next.
import ../rules/amount { Amount }
import ../rules/run { Mismatch, Run }
import ../rules/value { Value }

pub type Clue =
  // This many of them differ by the same amount.
  | same_gap(Amount, Int)
  // Both outputs have the same values, but in different records.
  | shuffled
  // Nearly all of their records are unexplained in this other column too.
  | together_with(Size)

pub data Remainder { key column: Size, cells: List<Mismatch>, clues: List<Clue> }

pub fn remainders(run: Run, unexplained: [Mismatch]) -> List<Remainder> {
  // Each unexplained mismatch is in its own column's remainder, and a column has only one.
  claim every cell in unexplained {
    if cell.column < run.columns.size {
      any remainder in result { remainder.column == cell.column }
    }
  }

  claim every at, remainder in result {
    remainder.cells == unexplained.filter(cell => cell.column == remainder.column)
      and every earlier in 0..at { result[earlier].column < remainder.column }
  }

  pile = Set.of(unexplained)
  var found = List<Remainder>()
  for column in 0..run.columns.size {
    cells = unexplained.filter(cell => cell.column == column)
    if not cells.is_empty() {
      found.push(Remainder { column, cells, clues: clues_in(run, cells, pile) })
    }
  }

  found
}

fn clues_in(run: Run, cells: [Mismatch], pile: Set<Mismatch>) -> List<Clue> {
  var clues = List<Clue>()
  if cells.size < 2 { return clues }
  if commonest_gap(run, cells) is some((gap, count)) and count >= 2 and count * 3 >= cells.size {
    clues.push(:same_gap(gap, count))
  }

  if is_shuffled(run, cells) { clues.push(:shuffled) }
  for column in 0..run.columns.size {
    shared = cells.count(cell => pile.has(Mismatch { record: cell.record, column }))
    if column != cells[0].column and shared * 10 >= cells.size * 9 {
      clues.push(:together_with(column))
    }
  }

  clues
}

fn commonest_gap(run: Run, cells: [Mismatch]) -> (Amount, Int)? {
  var counts = Map<Amount, Int>()
  for gap in cells.filter_map(cell => run.gap(cell)) { counts.get_or_insert(gap, 0) += 1 }
  counts.map((gap, count) => (gap, count)).max_by(it => it.1)
}

fn is_shuffled(run: Run, cells: [Mismatch]) -> Bool {
  var balance = Map<Value, Int>()
  for cell in cells {
    balance.get_or_insert(run.value(cell, :legacy), 0) += 1
    balance.get_or_insert(run.value(cell, :replacement), 0) -= 1
  }

  balance.all((_, count) => count == 0)
}
