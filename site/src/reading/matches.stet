// The columns that the analyst has said are one, though the two outputs name them differently.
import ./sheet { Sheet }

// From the `name_key` of a column in the old output to that of one in the new.
pub type Matches = Map<Text, Text>

// This replaces any match that either was in, as one may have been in an earlier run.
pub fn make(edit matches: Matches, old_name: Str, new_name: Str) {
  matches.retain((_, other) => other != sheet.name_key(new_name))
  matches[sheet.name_key(old_name)] = sheet.name_key(new_name)
}

pub fn undo(edit matches: Matches, old_name: Str) {
  _ = matches.swap_remove(sheet.name_key(old_name))
}

// The old output's matched columns take their new names, and are then like any that are shared. A
// match lies idle in a run unless each of its columns is in just its own output.
pub fn apply(matches: Matches, edit legacy: Sheet, replacement: Sheet) {
  claim legacy.rows == old legacy.rows and legacy.skipped == old legacy.skipped
  claim legacy.own_names == old legacy.own_names and legacy.names.size == old legacy.names.size

  // No match is guessed.
  claim every at, name in old legacy.names {
    legacy.names[at] == name
      or matches.get(sheet.name_key(name)) == sheet.name_key(legacy.names[at])
  }

  for at in 0..legacy.names.size {
    wanted = matches.get(sheet.name_key(legacy.names[at])) else continue
    if replacement.position_of(legacy.names[at]) is not none { continue }
    name = replacement.names.first_where(it => sheet.name_key(it) == wanted) else continue
    if legacy.position_of(name) is none { legacy.rename(at, name) }
  }
}
