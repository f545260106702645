import ../reading/pairing { Treatment }
import ../reading/sheet { Sheet }
import ../rules/run { Both, Run }
import ../rules/tolerance { Tolerance }
import ../sample/sample

// In these outputs, a space ends a line and a comma ends a cell.
pub fn run_of(
  legacy: Str,
  replacement: Str,
  treatments: [(Text, Treatment)] = [],
  tolerances: [(Text, Text)] = [],
) -> Run {
  sheets = Both { legacy: Sheet.read(lines(legacy)), replacement: Sheet.read(lines(replacement)) }
  pairing.pair(sheets, Map.of(treatments, it => it), tolerances: tolerances_of(tolerances))
}

pub fn tolerances_of(typed: [(Text, Text)]) -> Map<Text, Tolerance> {
  var tolerances = Map<Text, Tolerance>()
  for (name, text) in typed { tolerances[name] = Tolerance.read(text) else continue }
  tolerances
}

pub fn lines(words: Str) -> Text { words.replace(" ", "\n") }

pub fn sample_run() -> Run {
  outputs = sample.outputs()
  sheets = Both { legacy: Sheet.read(outputs.legacy), replacement: Sheet.read(outputs.replacement) }
  pairing.pair(sheets, Map())
}
