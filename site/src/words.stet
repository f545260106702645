// Puts habits into words.
import ./results/clues { Clue }
import ./rules/amount { Places, Rounding }
import ./rules/condition { Condition }
import ./rules/explanation { Explanation }
import ./rules/habit { Habit, Method }
import ./rules/run { Both, Column, Mismatch, Run, Side }
import ./rules/slip { Slip }
import ./search/clauses { Counts }
import ./search/queue

// Such as "Lost sign in adjustment".
pub fn title(explanation: Explanation, columns: [Column]) -> Text {
  "{name(explanation.habit)} in {columns[explanation.column].name}"
}

fn name(habit: Habit) -> Text {
  match habit {
    :slip(_, slip) => slip_name(slip)
    :knock_on(_, _) => "Knock-on effect"
    :calculation(_, methods) if methods.legacy.shortcut != methods.replacement.shortcut =>
      "Shortened input"
    :calculation(_, methods)
      if methods.legacy.rounding.places != methods.replacement.rounding.places =>
        "Different precision"
    :calculation(_, methods)
      if [methods.legacy.rounding.mode, methods.replacement.rounding.mode].has(:truncate) =>
        "Truncation"
    :calculation(_, _) => "Different rounding"
  }
}

fn slip_name(slip: Slip) -> Str {
  match slip {
    :rounded(how) if how.mode == :truncate => "Dropped decimals"
    :rounded(_) => "Extra rounding"
    :sign_lost => "Lost sign"
    :sign_flipped => "Flipped sign"
    :negative_as_zero => "Negative set to zero"
    :blank_as_zero => "Blank set to zero"
    :overflowed(_) => "Overflow"
    :point_shifted(_) => "Shifted decimal point"
    :century_guessed(_) => "Two-digit year"
    :century_dropped => "Dropped century"
    :day_month_swapped => "Swapped day and month"
    :cut_short(_) => "Text cut short"
    :upper_cased => "Capitals"
    :zeros_dropped => "Dropped leading zeros"
  }
}

// What the habit is, in a sentence.
pub fn sentence(habit: Habit, columns: [Column]) -> Text {
  names = columns.map(column => column.name)
  match habit {
    :slip(side, slip) => "The {side.label.lower_ascii()} system {slip_action(slip)}."
    :knock_on(formula, _) =>
      "Both systems work out {formula.write(names)}, but from inputs that already differ."
    :calculation(formula, methods) =>
      "In working out {formula.write(names)}{contrast(methods, names)}."
  }
}

// If only the mode of rounding differs, the number of places is said just once.
fn contrast(methods: Both<Method>, names: [Text]) -> Text {
  Both { legacy, replacement } = methods
  if legacy.shortcut is none
      and replacement.shortcut is none
      and legacy.rounding.places == replacement.rounding.places {
    modes =
      "the old system {legacy.rounding.mode.verb} and the new one {replacement.rounding.mode.verb}"
    return " to {precision(legacy.rounding.places)}, {modes}"
  }

  ", the old system {method_action(legacy, names)}, while the new one {method_action(replacement, names)}"
}

fn precision(places: Places) -> Text {
  if places == 0 { "a whole number" } else { places.with_noun("place", "places") }
}

pub fn slip_action(slip: Slip) -> Text {
  match slip {
    :rounded(how) => rounding_action(how)
    :sign_lost => "drops the minus sign"
    :sign_flipped => "reverses the sign"
    :negative_as_zero => "writes zero for a negative amount"
    :blank_as_zero => "writes zero for a blank"
    :overflowed(digits) => "keeps only {digits.with_noun("digit", "digits")} before the point"
    :point_shifted(by) => "moves the point {by.abs().with_noun("place", "places")} to the {if by > 0 { "right" } else { "left" }}"
    :century_guessed(0) => "keeps two digits of the year, and puts them all in the 1900s"
    :century_guessed(100) => "keeps two digits of the year, and puts them all in the 2000s"
    :century_guessed(pivot) =>
      "keeps two digits of the year, and reads them as {1900 + pivot} to {1999 + pivot}"
    :century_dropped => "prints only two digits of the year"
    :day_month_swapped => "swaps the day and the month"
    :cut_short(size) => "keeps only the first {size.with_noun("character", "characters")}"
    :upper_cased => "writes in capitals"
    :zeros_dropped => "drops the zeros in front"
  }
}

pub fn method_action(method: Method, names: [Text]) -> Text {
  shortcut = method.shortcut else return rounding_action(method.rounding)
  "first {rounding_action(shortcut.rounding, of: names[shortcut.input])}, and then {rounding_action(method.rounding)}"
}

fn rounding_action(how: Rounding, of: Str? = none) -> Text {
  (verb, manner) = how.mode.verb.cut(' ')
  [some(verb), of, manner].filter_map(it => it).join(" ") + " to {precision(how.places)}"
}

// Defects are numbered in the order that they were approved.
pub fn defect_name(position: Size) -> Text { "D{position + 1}" }

// Why a defect takes nothing, if a clause of its condition was made for another kind of column.
pub fn lapse(position: Size, condition: Condition, columns: [Column]) -> Text? {
  claim (result is none) == condition.is_made_for(columns)

  if condition.suits(columns) { return none }
  changed = condition.clauses.filter(clause => not clause.suits(columns)).map(it => it.column)
  changes = Set.of(changed).keys().map(at => "{columns[at].name} is now {columns[at].kind.phrase}")
  "{defect_name(position)}’s condition doesn’t apply because {changes.join(" and ")}."
}

pub fn doubts(counts: Counts) -> Text {
  against = counts.others.with_noun("counterexample", "counterexamples")
  match queue.strength_of(counts) {
    :airtight => "No counterexamples"
    :strong => against
    :doubtful => "Doubtful: {against}"
  }
}

// The new value less the old one, or nothing if they aren't both numbers.
pub fn difference(run: Run, cell: Mismatch) -> Text {
  run.gap(cell)?.signed(run.columns[cell.column].most_places()) else ""
}

// The old and the new value that a habit calls for.
pub fn prediction(run: Run, cell: Mismatch, habit: Habit) -> Text {
  predicted = habit.predict(run.records[cell.record], cell.column) else return ""
  var column = copy run.columns[cell.column]

  // A dropped century calls for two digits, even in a rerun that no longer has any such year.
  if habit is :slip(_, :century_dropped) { column.years = :short }
  Side.all.map(side => column.pretty(predicted.on(side), side)).join(" → ")
}

pub fn share(part: Int, whole: Int) -> Text {
  if part == whole { return "all {whole.with_commas()}" }
  "{if part == 0 { "none" } else { part.with_commas() }} of {whole.with_commas()}"
}

// A calculation makes a difference of its own, on top of any that its inputs bring.
pub fn follows_from(habit: Habit) -> Str {
  if habit.is_knock_on() { "Follows from" } else { "Partly follows from" }
}

// Such as "D1, D3 and differences that aren’t explained".
pub fn causes(owners: [Size?]) -> Text {
  names = owners.map(owner => owner.map(defect_name) else "differences that aren’t explained")
  last = names.last() else return ""
  if names.size == 1 { last } else { "{names[..names.size - 1].join(", ")} and {last}" }
}

pub fn clue(found: Clue, column: Column, columns: [Column]) -> Text {
  match found {
    :same_gap(gap, count) =>
      "{count.with_commas()} differ by exactly {gap.signed(column.most_places())}."
    :shuffled => "Both outputs have these same values, but in different records."
    :together_with(other) => "They go with unexplained differences in {columns[other].name}."
  }
}
