import ./reading/pairing { Treatment }
import ./reading/sheet { Sheet }
import ./rules/run { Both, Run }
import ./sample/sample

// In these outputs, a space ends a line and a comma ends a cell.
pub fn run_of(legacy: Str, replacement: Str, treatments: [(Text, Treatment)] = []) -> Run {
  sheets = Both { legacy: Sheet.read(lines(legacy)), replacement: Sheet.read(lines(replacement)) }
  pairing.pair(sheets, Map.of(treatments, it => it))
}

pub fn lines(words: Str) -> Text { words.replace(" ", "\n") }

pub fn sample_run() -> Run {
  outputs = sample.outputs()
  sheets = Both { legacy: Sheet.read(outputs.legacy), replacement: Sheet.read(outputs.replacement) }
  pairing.pair(sheets, Map())
}
