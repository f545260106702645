// Reads a formula that the analyst types, such as `(charge + fee) * rate / 100`.
import ../rules/formula { Formula, Operator }
import ../rules/run { Column }
import ./numbers
import ./sheet { Unreadable }

// This also keeps the brackets from nesting too deeply.
const max_bytes = 400

const spellings: List<(Text, Operator)> = [
  ("+", :add), ("-", :subtract), ("−", :subtract), ("*", :multiply), ("×", :multiply),
  ("/", :divide), ("÷", :divide),
]

type Parser { rest: Str, columns: [Column] }

pub fn parse(text: Str, columns: [Column]) -> Formula {
  if text.size > max_bytes { fail Unreadable { message: "That formula is too long." } }
  var parser = Parser { rest: text.trim(), columns }
  parsed = parser.chain(1)
  if not parser.rest.is_empty() { fail parser.expected("+, -, * or /") }
  parsed
}

// Reads operands for as long as the operators between them bind at least this tightly.
fn Parser.chain(edit self, binding: Int) -> Formula {
  var left = @operand()
  while spellings.first_where(it => it.1.binding >= binding and @rest.starts_with(it.0))
      is some((symbol, operator)) {
    @skip(symbol.size)
    left = :apply(left, operator, @chain(operator.binding + 1))
  }

  left
}

fn Parser.operand(edit self) -> Formula {
  if @rest.starts_with("(") {
    @skip(1)
    inner = @chain(1)
    if not @rest.starts_with(")") { fail @expected("a closing bracket") }
    @skip(1)
    return inner
  }

  if @column_ahead() is some((position, name_size)) {
    column = @columns[position]
    if column.kind != :number and not column.is_blank {
      fail Unreadable { message: "“{column.name}” isn't a column of numbers." }
    }

    @skip(name_size)
    return :column(position)
  }

  size = @rest.bytes.find_where(byte => not byte.is_digit() and byte != '.') else @rest.size
  constant =
    numbers.parse(:point, @rest[..size])?.value else fail @expected("a column's name or a number")
  @skip(size)
  :constant(constant)
}

// A name can have spaces and hyphens in it, so the longest one that's next is meant. A matched
// column still answers to its old one. Returns the column's place, and the size of that name.
fn Parser.column_ahead(self) -> (Size, Size)? {
  var found = List<(Size, Size)>()
  for position, column in @columns {
    for name in [column.name, column.old_name else column.name] {
      if starts_with_name(@rest, name) { found.push((position, name.size)) }
    }
  }

  found.max_by(it => it.1)
}

fn starts_with_name(text: Str, name: Str) -> Bool {
  if not text.first_bytes(name.size).equals_no_case_ascii(name) { return false }
  text.size == name.size or text[name.size] is not ('a'..='z' | 'A'..='Z' | '0'..='9' | '_')
}

fn Parser.skip(edit self, size: Size) { @rest = @rest[size..].trim() }

fn Parser.expected(self, what: Str) -> Unreadable {
  place = if @rest.is_empty() { "the end" } else { "“{@rest.first_bytes(24)}”" }
  Unreadable { message: "Expected {what} at {place}." }
}
