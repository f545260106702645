test escaped {
  "late_fee < 5 & up" => "late_fee < 5 & up"
  "&lt; [é](b) ~c~"   => `\&lt; \[é](b) \~c\~`
  "a\\`b`\r\n_"       => "a\\\\\\`b\\`␍␊\\_"
}

// What CommonMark shows of a heading: a closing run of # goes, and then each escaping backslash.
fn shown(heading: Str) -> Text {
  var words = heading.split(' ').list()[1..].list()
  if words.last() is some(last) and last.bytes.all(byte => byte == '#') { _ = words.pop() }
  var text = "", is_escaped = false
  for character in words.join(" ").chars {
    is_escaped = character == '\\' and not is_escaped
    if not is_escaped { text.push_char(character) }
  }

  text
}

test "a heading is shown with all of its column's name" (marks: List<u8>) {
  pieces = ["#", " ", " #", "\\", "*", "a"]
  name = "x{marks.map(it => pieces[Int(it) % pieces.size]).join("")}".trim()
  expect shown(escaped("## Unexplained in {name}")) == "Unexplained in {name}"
}
