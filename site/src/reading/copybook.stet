// Reads a COBOL copybook, which says where each field of a fixed-width record is.
import ./lines
import ./picture { Picture }
import ./sheet { Unreadable }

// `start` is how many characters come before it.
pub data Field { name: Text, start: Size, picture: Picture }

// `width` is the whole record's, FILLERs and all.
pub data Copybook { fields: List<Field> = [], width: Size = 0 }

// A full stop that ends an entry is a word of its own.
data Word { line: Int, text: Text }

const full_stop = "."
const condition_level = 88

const figuratives = [
  "ZERO", "ZEROS", "ZEROES", "SPACE", "SPACES", "HIGH-VALUE", "HIGH-VALUES", "LOW-VALUE",
  "LOW-VALUES", "QUOTE", "QUOTES", "NULL", "NULLS",
]

pub fn Copybook.read(text: Str) -> Copybook {
  var parser = Parser { words: words_in(text) }, book = Copybook {}
  while parser.at < parser.words.size { book.add(parser.entry()) }
  if book.fields.is_empty() { fail Unreadable { message: "The copybook has no fields." } }
  book
}

// Each field's characters in a record. Where the line is short, they stop with it.
pub fn Copybook.cut(self, line: Str) -> List<Text> {
  claim result.size == @fields.size

  var rest = line, position = 0, found = List<Text>()
  for field in @fields {
    rest = after(rest, field.start - position)
    found.push(rest.first_chars(field.picture.width()))
    position = field.start
  }

  found
}

pub fn Copybook.has_room_for(self, line: Str) -> Bool {
  after(line, @width).bytes.all(byte => byte == ' ')
}

fn after(text: Str, characters: Int) -> Str { text[text.first_chars(characters).size..] }

data Entry { level: Word, name: Word, picture: Picture? }

fn Copybook.add(edit self, entry: Entry) {
  // COBOL lays a second record over the first, so putting it after would misread every line.
  if entry.level.text.to_int() == 1 and @width > 0 {
    fail entry.level.refusal("starts a second kind of record, and only one can be read")
  }

  picture = entry.picture else return
  (name, start) = (entry.name, @width)
  @width = Size.of(start + picture.width()) else fail name.refusal("is too wide")
  if name.is_among(["FILLER"]) { return }
  if @fields.any(field => sheet.name_key(field.name) == sheet.name_key(name.text)) {
    fail name.refusal("is the name of an earlier field")
  }

  if @fields.size == sheet.max_columns {
    fail name.refusal("makes more than {sheet.max_columns} fields")
  }

  @fields.push(Field { name: name.text, start, picture })
}

type Parser { words: List<Word>, at: Size = 0 }

fn Parser.entry(edit self) -> Entry {
  level = @next()
  number = level.text.bytes.parse_digits(10)
  is_condition = number == condition_level
  if number is not some(1..=49) and not is_condition {
    fail level.refusal("isn’t a level from 01 to 49, or 88")
  }

  name = @next()
  if not name.is_name() { fail name.refusal("isn’t a name") }

  var found: Picture? = none
  while not @accept([full_stop]) {
    if found is none and not is_condition and @accept(["PIC", "PICTURE"]) {
      _ = @accept(["IS"])
      word = @next()
      found = Picture.parse(word.text)
        else fail word.refusal("isn’t a picture of Xs, or of 9s with an optional S and V")
    } else if @accept(["VALUE", "VALUES"]) {
      @skip_values(is_condition)
    } else {
      fail @next().refusal("can’t be read. An entry can only have one PIC, a VALUE and a full stop")
    }
  }

  Entry { level, name, picture: found }
}

// Only literals are passed over, so that a COMP-3 after them is still refused.
fn Parser.skip_values(edit self, is_list: Bool) {
  _ = @accept(["IS", "ARE"])
  loop {
    _ = @accept(["ALL"])
    word = @next()
    if not word.is_literal() { fail word.refusal("isn’t a value") }
    if not is_list { return }
    if not @accept(["THRU", "THROUGH", ","]) and @words.get(@at)?.is_literal() != true { return }
  }
}

fn Parser.next(edit self) -> Word {
  word = @words.get(@at) else fail @words[@at - 1].refusal("has no full stop after it")
  @at += 1
  word
}

// Passes over the next word if it's one of these.
fn Parser.accept(edit self, choices: [Str]) -> Bool {
  is_next = @words.get(@at)?.is_among(choices) == true
  if is_next { @at += 1 }
  is_next
}

fn Word.is_among(self, choices: [Str]) -> Bool { choices.any(it => @text.equals_no_case_ascii(it)) }

// COBOL lets an entry leave out its name, and `05 COMP-3.` mustn't pass for a plain group.
fn Word.is_name(self) -> Bool {
  stem = @text.upper_ascii().trim_end_chars(ascii_set("-0123456789"))
  @text.bytes.all(byte => is_letter(byte) or byte is '0'..='9' | '-' | '_')
    and @text.bytes.any(is_letter)
    and stem is not ("COMP" | "COMPUTATIONAL")
    and not @is_among(["PIC", "PICTURE", "BINARY", "PACKED-DECIMAL"])
}

fn is_letter(byte: u8) -> Bool { byte is 'a'..='z' | 'A'..='Z' | 0x80..=0xff }

// Such as 'A. B', X'00', -1.50 or SPACES. In a list, it may have a comma after it.
fn Word.is_literal(self) -> Bool {
  text = @text.trim_suffix(",").upper_ascii()
  quoted = text.trim_prefix("X")
  if quoted.get(0) is some('\'' | '"') { return quoted.bytes.last() is some('\'' | '"') }
  figuratives.has(text)
    or (text.bytes.any(byte => byte.is_digit())
      and text.bytes.all(byte => byte is '0'..='9' | '+' | '-' | '.' | ','))
}

fn Word.refusal(self, why: Str) -> Unreadable {
  Unreadable { message: "Line {@line}: “{@text}” {why}." }
}

fn words_in(text: Str) -> List<Word> {
  var words = List<Word>()
  for line in lines.filled(text) {
    var rest = without_margins(line.text).trim()
    if rest.starts_with("*") { continue }
    while not rest.is_empty() {
      size = word_size(rest)
        else fail Word { line: line.number, text: rest }.refusal("has a quote that isn’t closed")
      word = rest[..size].trim_suffix(full_stop)
      if not word.is_empty() { words.push(Word { line: line.number, text: word }) }
      if word.size < size { words.push(Word { line: line.number, text: full_stop }) }
      rest = rest[size..].trim()
    }
  }

  words
}

// A numbered line has its number in columns 1 to 6, and a label after column 72.
fn without_margins(line: Str) -> Str {
  is_numbered = line.size >= 6 and line.bytes[..6].all(byte => byte.is_digit())
  if is_numbered { line.first_chars(72)[6..] } else { line }
}

// A word ends at the first space that's outside quotes.
fn word_size(text: Str) -> Size? {
  var quote: u8? = none
  for at, byte in text.bytes {
    if quote == byte {
      quote = none
    } else if quote is none {
      if byte is ' ' | '\t' { return at }
      if byte is '\'' | '"' { quote = byte }
    }
  }

  if quote is none { text.size } else { none }
}
