// What the analyst should know about how the outputs were lined up and read.
import ../rules/run { Both, Column, Record, Role, Run, Side }
import ../rules/value { Value }

// Such as "paired by account and month".
pub fn basis(run: Run) -> Text {
  claim every column in run.columns {
    if column.role == :identifier and column.is_guessed_identifier {
      result.ends_with(" (a guess)")
    }
  }

  names = run.columns.filter(column => column.role == :identifier).map(column => column.name)
  if names.is_empty() { return "paired in order" }
  is_guess = run.columns.any(column => column.is_guessed_identifier)
  "paired by {names.join(" and ")}{if is_guess { " (a guess)" } else { "" }}"
}

// The sentence that an all-clear adds while the identifier is only a guess.
pub fn blind_spot(run: Run) -> Text? {
  claim (result is none) == run.columns.all(column => not column.is_guessed_identifier)

  name = (try run.columns.first_where(column => column.is_guessed_identifier)).name
  "Pairing by {name} is a guess, and differences in {name} wouldn’t show as mismatches."
}

// How many paired records have the same identity as another, whether or not that one was paired.
fn count_ambiguous(run: Run) -> Int {
  identifiers = List<Size>
    .filled_by(run.columns.size, at => at)
    .filter(at => run.columns[at].role == :identifier)
  if identifiers.is_empty() { return 0 }

  paired: List<List<Value>> = run.records.map(it => identifiers.map(at => it.values.legacy[at]))
  var counts = Map<List<Value>, Int>()
  for identity in paired + run.strays.map(it => it.identity) {
    counts.get_or_insert(identity, 0) += 1
  }

  paired.count(identity => counts[identity] > 1)
}

// A sentence, unless the identifiers settle every pair.
pub fn ambiguity(run: Run) -> Text? {
  count = count_ambiguous(run)
  if count == 0 { return none }
  records = count.with_noun("record shares", "records share")
  "{records} an identifier with another, and may have the wrong partner."
}

// A sentence for each column in which a swap of every day and month would pass for a notation.
pub fn opposed_dates(run: Run) -> List<Text> {
  claim every column in run.columns {
    if is_opposed(column) {
      any line in result { gives_orders(line, column) }
    }
  }

  claim every line in result {
    any column in run.columns { is_opposed(column) and gives_orders(line, column) }
  }

  var lines = List<Text>()
  for column in run.columns {
    Both { legacy: some(before), replacement: some(after) } = column.date_orders else continue
    if (before, after) is not ((:day_first, :month_first) | (:month_first, :day_first)) { continue }
    if column.role is not (:compared | :identifier) { continue }
    lines.push(
      "{column.name} is read {before.phrase} in the old system and {after.phrase} in the new."
    )
  }

  lines
}

spec fn is_opposed(column: Column) -> Bool {
  column.role is :compared | :identifier
    and (column.date_orders.legacy, column.date_orders.replacement) is (
      some(:day_first),
      some(:month_first),
    ) | (some(:month_first), some(:day_first))
}

spec fn gives_orders(line: Str, column: Column) -> Bool {
  if column.date_orders.legacy is some(:day_first) {
    line == "{column.name} is read day first in the old system and month first in the new."
  } else {
    line == "{column.name} is read month first in the old system and day first in the new."
  }
}

// A sentence, unless none of this output's lines was skipped.
pub fn skipped(run: Run, side: Side) -> Text? {
  spec total = run.skipped.on(side).size
  spec system = if side == :legacy { "old" } else { "new" }
  claim if result is some(line) {
    (total == 1 and line == "1 line of the " + system + " output was skipped")
      or line == decimal_with_commas(total) + " lines of the " + system + " output were skipped"
  } else {
    total == 0
  }

  count = run.skipped.on(side).size
  if count == 0 { return none }
  verb = if count == 1 { "was" } else { "were" }
  "{count.with_noun("line", "lines")} of the {side.label.lower_ascii()} output {verb} skipped"
}

// The columns that weren't compared. There's a line for each reason, with the names that it's for.
pub data Uncompared { count: Int, lines: List<Text> }

// It's none if every column is compared or identifies the records.
pub fn uncompared(run: Run) -> Uncompared? {
  spec missed = run.columns.count(column => column.role is not (:compared | :identifier))
  claim if result is some(found) { found.count == missed and missed > 0 } else { missed == 0 }
  claim names_all(result?.lines else [], run)

  var count = 0, lines = List<Text>()
  for column in run.columns {
    line = line_about(run, column.role) else continue
    count += 1
    if not lines.has(line) { lines.push(line) }
  }

  if count == 0 { none } else { Uncompared { count, lines } }
}

// Whether each column is compared, identifies the records, or is named in one of these lines.
pub spec fn names_all(lines: [Text], run: Run) -> Bool {
  every column in run.columns {
    column.role is :compared | :identifier
      or any line in lines { is_line_about(line, run, column.role) }
  }
}

// The line has the true reason, and then the name of every column that has this role.
spec fn is_line_about(line: Str, run: Run, role: Role) -> Bool {
  names = run.columns.filter(column => column.role == role).map(column => column.name).join(", ")
  match role {
    :only_in(:legacy) => line == "Only in the old system: {names}"
    :only_in(:replacement) => line == "Only in the new system: {names}"
    :ignored => line == "Left out under Columns: {names}"
    else => false
  }
}

fn line_about(run: Run, role: Role) -> Text? {
  claim (result is none) == (role is :compared | :identifier)
  claim if result is some(line) { is_line_about(line, run, role) }

  reason = try why_uncompared(role)
  names = run.columns.filter(column => column.role == role).map(column => column.name)
  "{reason}: {names.join(", ")}"
}

fn why_uncompared(role: Role) -> Text? {
  match role {
    :identifier | :compared => none
    :ignored => "Left out under Columns"
    :only_in(side) => "Only in {side.phrase}"
  }
}

pub fn Uncompared.heading(self) -> Text {
  "{@count.with_noun("column wasn’t", "columns weren’t")} compared"
}

// A record in which a column agrees only because of how it was read, as 00501 does with 501.
pub fn respelled(run: Run, column: Size) -> Record? {
  if run.columns[column].role is :only_in(_) { return none }
  run.records.first_where(
    it => not it.differs(column) and it.printed.legacy[column] != it.printed.replacement[column]
  )
}
