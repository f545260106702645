// The defect list: each approved explanation, with what's counted under it.
import ../rules/amount
import ../rules/explanation { Explanation }
import ../rules/ledger { Ledger }
import ../rules/run { Mismatch, Record, Run }
import ../rules/totals { Total }

pub data Defect {
  key position: Size,
  explanation: Explanation,
  cells: List<Mismatch>,
  counterexamples: List<Mismatch>,
  // What its own mismatches add up to, if it's in a column of numbers.
  total: Total?,
  // The defects that its differing inputs are counted under. None stands for inputs that are
  // unexplained.
  causes: List<Size?>,
}

pub fn list(run: Run, approved: [Explanation], ledger: Ledger) -> List<Defect> {
  claim result.size == approved.size
  claim every at, defect in result {
    defect.position == at
      and defect.explanation == approved[at]
      and ledger.counted.get(at) == defect.cells
  }

  owners = ledger.owners()
  List.filled_by(approved.size, position => {
    (explanation, cells) = (approved[position], ledger.counted[position])
    Defect {
      position,
      explanation,
      cells,
      counterexamples: explanation.cells(explanation.evidence(run).counterexamples),
      total: total_of(run, explanation.column, cells),
      causes: causes_of(run, explanation, cells, owners),
    }
  })
}

pub fn total_of(run: Run, column: Size, cells: [Mismatch]) -> Total? {
  if run.columns[column].kind != :number { return none }
  totals.add_up(cells.map(cell => run.records[cell.record]), column)
}

fn causes_of(
  run: Run,
  explanation: Explanation,
  cells: [Mismatch],
  owners: Map<Mismatch, Size>,
) -> List<Size?> {
  var causes = Set<Size?>()
  for input in explanation.habit.inputs() {
    for cell in cells {
      if differs_as_input(run.records[cell.record], input) {
        causes.add(owners.get(Mismatch { record: cell.record, column: input }))
      }
    }
  }

  causes.keys().sorted_by(cause => (cause is none, cause else 0))
}

// A formula only covers a record whose blank inputs count as nothing. So a blank against a zero,
// though it's a mismatch of its own, isn't what changed the result.
fn differs_as_input(record: Record, input: Size) -> Bool {
  (record.value(:legacy, input).as_number() else amount.zero)
    != (record.value(:replacement, input).as_number() else amount.zero)
}
