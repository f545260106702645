// Earlier versions saved a clause without the kind of column that it was made for.
import ./reading/dates
import ./reading/notation { Notation }
import ./rules/condition { Clause }
import ./rules/explanation { Explanation }
import ./rules/review { Review }
import ./rules/run { DateOrder, Kind, Run, Side }

pub fn with_kinds(decided: Review, run: Run) -> Review {
  Review {
    approved: decided.approved.map(it => completed(it, run)),
    rejected: decided.rejected.map(it => completed(it, run)),
  }
}

fn completed(take explanation: Explanation, run: Run) -> Explanation {
  side = explanation.habit.source()
  for edit clause in explanation.condition.clauses {
    if clause.kind is none { clause.kind = likely_kind(clause, run, side) }
  }

  explanation
}

// Any column can have a text such as N/A. So a clause that names only texts is taken to suit its
// column, unless the column may now be reading one of them as something else.
fn likely_kind(clause: Clause, run: Run, side: Side) -> Kind {
  values = clause.check.values()
  if values.any(value => value is :number(_)) { return :number }
  if values.any(value => value is :date(_)) { return :date }
  are_still_texts = values
    .filter_map(value => value.as_text())
    .all(
      text => is_always_text(text)
        or run.records.any(record => record.value(side, clause.column) == :text(text))
    )
  if are_still_texts { run.columns[clause.column].kind } else { :text }
}

fn is_always_text(cell: Str) -> Bool {
  Notation.all.all(it => it.parse(cell) is none)
    and DateOrder.all.all(order => dates.read_given(order, cell) is :text(_))
}
