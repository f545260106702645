// How many decimal places a system keeps in a column.
import ../rules/amount { Places }
import ./numbers { PrintedNumber }

// Only exponents leave that in doubt, since the zeros at the end of 1.500E2 may be places, or may
// just fill a field.
pub data Precision { least: Places = 0, most: Places = 0 }

pub fn Precision.of(printed: [PrintedNumber]) -> Precision {
  least = printed.map(it => if it.has_exponent { it.value.needed_places() } else { it.places })
  Precision { least: usual(least), most: usual(printed.map(it => it.places)) }
}

// Any doubt is settled by the same column in the other output.
pub fn Precision.beside(self, other: Precision) -> Places { other.least.clamp(@least, @most) }

// The longest tenth are passed over, so that a stray 0.30000000000000004 doesn't count.
fn usual(places: [Places]) -> Places {
  if places.is_empty() { 0 } else { places.sorted()[places.size * 9 / 10] }
}
