// What the analyst should know about how the outputs were lined up and read.
import ../rules/run { Record, Run }

// Such as "paired by account and month".
pub fn basis(run: Run) -> Text {
  names = run.columns.filter(column => column.role == :identifier).map(column => column.name)
  if names.is_empty() { "paired in order" } else { "paired by {names.join(" and ")}" }
}

// How many paired records have the same identifier as another, and so may have the wrong partner.
pub fn count_ambiguous(run: Run) -> Int {
  var counts = Map<Text, Int>()
  for record in run.records { counts.get_or_insert(record.label, 0) += 1 }
  counts.values().filter(count => count > 1).sum()
}

// A record in which a column agrees only because of how it was read, as 00501 does with 501.
pub fn respelled(run: Run, column: Size) -> Record? {
  if run.columns[column].role is :only_in(_) { return none }
  run.records.first_where(
    it => not it.differs(column) and it.printed.legacy[column] != it.printed.replacement[column]
  )
}
