// What a tab says when it has nothing to list. Every tab's all-clear comes from here, so a caution
// that's added to `sentences` is on them all.
import ../rules/ledger { Ledger }
import ../rules/run { Run }
import ./pairing_notes

// The first three are Review's, and the others are for the Unexplained and Totals tabs.
pub type AllClear = values_agree | all_explained | some_tolerated | none_unexplained | totals_agree

// Its opening, and then each caution that this run calls for.
pub fn AllClear.sentences(self, run: Run, tallied: Ledger) -> List<Text> {
  claim if pairing_notes.blind_spot(run) is some(caution) { result.has(caution) }

  is_partial = pairing_notes.uncompared(run) is not none
  narrower = if is_partial { partial_opening(self) } else { none }
  var said = List<Text>()
  if (narrower else opening(self)) is some(first) { said.push(first) }
  if not tallied.tolerated.is_empty() { said.push(@about_tolerated(tallied)) }
  if is_partial and narrower is none {
    said.push("That’s only for the columns that were compared.")
  }

  if pairing_notes.blind_spot(run) is some(caution) { said.push(caution) }
  said
}

table opening(all_clear: AllClear) -> Str? {
  :values_agree     => "Every record that was paired has the same values in both outputs."
  :all_explained    => "Each one is reproduced exactly by an explanation that you approved."
  :some_tolerated   => none
  :none_unexplained => "Nothing is unexplained."
  :totals_agree     => "No column of numbers differs."
}

// Some openings say for themselves that not every column was compared.
table partial_opening(all_clear: AllClear) -> Str? {
  :values_agree     => "Every record that was paired has the same values in the columns that were compared."
  :none_unexplained => "Nothing is unexplained in the columns that were compared."
  :totals_agree     => "No column of numbers differs, among those that were compared."
  _                 => none
}

fn AllClear.about_tolerated(self, tallied: Ledger) -> Text {
  count = "{tallied.tolerated.size.with_noun("mismatch was", "mismatches were")} tolerated."
  has_defects = self == :some_tolerated and tallied.counted.any(cells => not cells.is_empty())
  if has_defects { "{count} The defects that you approved take the rest." } else { count }
}
