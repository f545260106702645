// What a new system might do to an amount, in whole cents and apart from the page's own habits.

// Each test picks its kinds with a `where`, so that its rarer coincidences still come up.
pub type Damage =
  | kept
  | negated
  | positive
  | tenfold
  | zeroed
  | cents_dropped
  | rounded
  | off_by_a_cent
  | blanked

pub fn Damage.done_to(self, cents: Int) -> Int? {
  match self {
    :kept => cents
    :negated => -cents
    :positive => cents.abs()
    :tenfold => cents * 10
    :zeroed => 0
    :cents_dropped => cents / 100 * 100
    :rounded => (cents + 50).floor_div(100) * 100
    :off_by_a_cent => cents + 1
    :blanked => none
  }
}

pub fn dollars(cents: Int?) -> Text {
  known = cents else return ""
  "{if known < 0 { "-" } else { "" }}{known.abs() / 100}.{(known.abs() % 100).zero_pad(2)}"
}
