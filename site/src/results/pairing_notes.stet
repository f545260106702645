// What the analyst should know about how the outputs were lined up and read.
import ../rules/run { Record, Role, Run }

// Such as "paired by account and month".
pub fn basis(run: Run) -> Text {
  names = run.columns.filter(column => column.role == :identifier).map(column => column.name)
  if names.is_empty() { "paired in order" } else { "paired by {names.join(" and ")}" }
}

// How many paired records have the same identifier as another, and so may have the wrong partner.
pub fn count_ambiguous(run: Run) -> Int {
  var counts = Map<Text, Int>()
  for record in run.records { counts.get_or_insert(record.label, 0) += 1 }
  counts.values().filter(count => count > 1).sum()
}

// The columns that weren't compared. There's a line for each reason, with the names that it's for.
pub data Uncompared { count: Int, lines: List<Text> }

// It's none if every column is compared or identifies the records.
pub fn uncompared(run: Run) -> Uncompared? {
  var by_reason = Map<Text, List<Text>>()
  for column in run.columns {
    reason = why_uncompared(column.role) else continue
    by_reason.get_or_insert(reason, []).push(column.name)
  }

  if by_reason.is_empty() { return none }
  Uncompared {
    count: by_reason.values().sum(names => names.size),
    lines: by_reason.map((reason, names) => "{reason}: {names.join(", ")}"),
  }
}

fn why_uncompared(role: Role) -> Text? {
  match role {
    :identifier | :compared => none
    :ignored => "Left out under Columns"
    :only_in(side) => "Only in {side.phrase}"
  }
}

pub fn Uncompared.heading(self) -> Text {
  "{@count.with_noun("column wasn’t", "columns weren’t")} compared"
}

// A record in which a column agrees only because of how it was read, as 00501 does with 501.
pub fn respelled(run: Run, column: Size) -> Record? {
  if run.columns[column].role is :only_in(_) { return none }
  run.records.first_where(
    it => not it.differs(column) and it.printed.legacy[column] != it.printed.replacement[column]
  )
}
