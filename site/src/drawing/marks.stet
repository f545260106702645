// Picks out the part of a value that differs from another, so that it can be highlighted.

pub data Marked { before: Text, changed: Text, after: Text }

pub fn mark(text: Str, other: Str) -> Marked {
  (own, theirs) = (characters(text), characters(other))
  shortest = min(own.size, theirs.size)
  var start = 0, end = 0
  while start < shortest and own[start] == theirs[start] { start += 1 }

  // In 211.02 and 2,643.35, the first digits only look the same.
  if start < shortest and text.find('.') != other.find('.') { start = 0 }
  while start + end < shortest and own[own.size - 1 - end] == theirs[theirs.size - 1 - end] {
    end += 1
  }

  Marked {
    before: own[..start].join(""),
    changed: own[start..own.size - end].join(""),
    after: own[own.size - end..].join(""),
  }
}

fn characters(text: Str) -> List<Text> {
  var all = List<Text>()
  for character in text.chars { all.push("{character}") }
  all
}

expect mark("184.52", "184.51") == Marked { before: "184.5", changed: "2", after: "" }
expect mark("−42.10", "42.10") == Marked { before: "", changed: "−", after: "42.10" }
expect mark("211.02", "2,643.35").changed == "211.02"
expect mark("11", "111") == Marked { before: "11", changed: "", after: "" }

test "the parts make up the whole" (text: Text, other: Text) {
  marked = mark(text, other)
  expect marked.before + marked.changed + marked.after == text
}
