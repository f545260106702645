// Writes the parts of the defect list as Markdown.

// Each of the `facts` is a line of a list.
pub data Section { heading: Text, prose: List<Text> = [], facts: List<Text> }

pub fn Section.write(self) -> Text {
  paragraphs = ([@heading] + @prose).map(line => escaped(line))
  (paragraphs + [@facts.map(line => escaped(line)).join("\n")]).join("\n\n")
}

pub fn figure(label: Str, count: Int) -> Text { "- {label}: {count.with_commas()}" }

// Whether one of these facts gives this figure.
pub spec fn states(facts: [Text], label: Str, count: Int) -> Bool {
  count >= 0 and any fact in facts { fact == "- {label}: " + decimal_with_commas(count) }
}

// A line has pasted text in it, which mustn't start a line of its own, or vanish as markup when
// the Markdown is shown. Marks that are harmless, as in `late_fee < 5`, are left as they are.
fn escaped(line: Str) -> Text {
  var out = List<u8>()
  for at, byte in line.bytes {
    is_markup = match byte {
      '\\' | '`' | '*' | '[' | '~' => true
      '<' | '&' => line.bytes.get(at + 1) != ' '
      '#' => at + 1 == line.size
      '_' => not (is_in_word(line, at - 1) and is_in_word(line, at + 1))
      else => false
    }

    if is_markup { out.push('\\') }
    out.push(byte)
  }

  out.utf8_lossy().replace("\r", "␍").replace("\n", "␊")
}

fn is_in_word(line: Str, at: Int) -> Bool {
  line.bytes.get(at) is some('a'..='z' | 'A'..='Z' | '0'..='9')
}
