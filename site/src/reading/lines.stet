// Cuts an output into lines, and sets aside those that the analyst skips.
import ../rules/run { Line }

// How many lines to skip at each end, not counting blank ones.
pub data Skip { top: Size = 0, bottom: Size = 0 }

pub data Parts { top: List<Line> = [], kept: List<Line> = [], bottom: List<Line> = [] }

// Each line keeps its ending. If the first ends in a lone CR, they're all taken to.
fn with_endings(text: Str) -> List<Str> {
  if text.cut('\n').0.trim_end().has('\r') {
    text.split_inclusive('\r')
  } else {
    text.split_inclusive('\n')
  }
}

// The lines that aren't blank.
pub fn filled(text: Str) -> List<Line> {
  var found = List<Line>()
  for at, line in with_endings(text.trim_prefix("\u{feff}")) {
    if line.trim().is_empty() { continue }
    found.push(Line { number: at + 1, text: line.trim_suffix("\n").trim_suffix("\r") })
  }

  found
}

pub fn Skip.divide(self, text: Str) -> Parts {
  spec all = filled(text)
  claim result.top + result.kept + result.bottom == all
  claim result.top.size == min(@top, all.size)
  claim result.bottom.size == min(@bottom, all.size - result.top.size)

  lines = filled(text)
  start = min(@top, lines.size)
  end = max(start, lines.size - @bottom)
  Parts { top: lines[..start], kept: lines[start..end], bottom: lines[end..] }
}

// How many of the text's lines come before its `middle`.
pub fn Parts.lines_above(self) -> Int { @top.last()?.number else 0 }

// All that's between the skipped lines, just as it was, since a quoted cell can hold blank lines.
pub fn Parts.middle(self, text: Str) -> Text {
  if @top.is_empty() and @bottom.is_empty() { return text }
  all = with_endings(text)
  end = @bottom.first().map(line => line.number - 1) else all.size
  all[@lines_above()..end].join("")
}
