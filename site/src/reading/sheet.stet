// One system's output, split into cells.
import csv
import unicode
import ../rules/run { Line }
import ./copybook { Copybook }
import ./lines { Parts, Skip }
import ./picture { Numeric }

pub const max_rows = 50_000
pub const max_columns = 100

// Records times columns. With many more, the tab can crash and take the paste with it.
const max_cells = 3_000_000

const nothing_pasted = "Nothing has been pasted yet."

pub type Sheet {
  pub readonly names: List<Text>,
  // The names as the output has them, before any match.
  pub readonly own_names: List<Text>,
  pub readonly rows: List<List<Text>>,
  // For each column, its picture, if it's a field with S or V.
  pictures: List<Numeric?>,
  // Semicolons between cells hint at decimal commas, and at dates that begin with the day.
  pub readonly is_european: Bool,
  pub readonly skipped: List<Line>,
}
  // Every cell is under a name that no other column has, so looking columns up by name misses none.
  claim are_distinct(@names) and every row in @rows { row.size == @names.size }
  claim @rows.size * @names.size <= 3_000_000

spec fn are_distinct(names: [Text]) -> Bool {
  every later, name in names {
    every earlier in 0..later { name_key(names[earlier]) != name_key(name) }
  }
}

// The message is a sentence for whoever pasted the text.
pub data Unreadable { message: Text }

// The first row names the columns. The padding round a cell is dropped.
pub fn Sheet.read(output: Str, skip: Skip = Skip {}) -> Sheet {
  claim if succeeds {
    result.skipped == skip.divide(output).top + skip.divide(output).bottom
  }

  parts = if skip.top == 0 and skip.bottom == 0 { Parts {} } else { parts_of(output, skip) }
  (text, above) = (parts.middle(output), parts.lines_above())
  separator = separator_of(text)
  repaired = csv.repair(text, separator, csv.Leniency { quotes: :allow_bare })
  var reader = csv.reader(repaired, separator)
  names = next_row(edit reader, above) else fail Unreadable { message: nothing_pasted }
  check_names(names)

  var rows = List<List<Text>>()
  while next_row(edit reader, above) is some(row) {
    if row.size != names.size {
      cells = row.size.with_noun("cell", "cells")
      fail Unreadable {
        message: "Line {above + reader.line} has {cells}, but the header has {names.size}.",
      }
    }

    check_records(rows.size + 1)
    rows.push(row)
  }

  if rows.is_empty() {
    why = if parts.bottom.is_empty() {
      "no records under it"
    } else {
      "no record is left after skipping"
    }

    fail Unreadable { message: "There's a header, but {why}." }
  }

  check_cells(rows.size, names.size)
  pictures = List<Numeric?>.filled(names.size, none)
  Sheet {
    names,
    own_names: names,
    rows,
    pictures,
    is_european: separator == ';',
    skipped: parts.top + parts.bottom,
  }
}

// There's no header, and the copybook's fields are the columns.
pub fn Sheet.read_by(book: Copybook, output: Str, skip: Skip = Skip {}) -> Sheet {
  claim if succeeds {
    result.skipped == skip.divide(output).top + skip.divide(output).bottom
  }

  claim if succeeds {
    result.rows.size + result.skipped.size == lines.filled(output).size
  }

  parts = parts_of(output, skip)
  if parts.kept.is_empty() { fail Unreadable { message: nothing_pasted } }
  names = book.fields.map(field => field.name)
  check_names(names)
  check_records(parts.kept.size)
  check_cells(parts.kept.size, names.size)
  if parts.kept.first_where(it => not book.has_room_for(it.text)) is some(line) {
    fail Unreadable {
      message: "Line {line.number} has {line.text.char_count()} characters, but the copybook’s record has {book.width}.",
    }
  }

  Sheet {
    names,
    own_names: names,
    rows: parts.kept.map(line => {
      characters = book.cut(line.text)
      List.filled_by(names.size, at => book.fields[at].picture.cell(characters[at]))
    }),
    pictures: book.fields.map(field => field.picture.as_numeric()),
    is_european: false,
    skipped: parts.top + parts.bottom,
  }
}

fn check_records(records: Int) {
  if records > max_rows {
    fail Unreadable { message: "There are more than {max_rows.with_commas()} records." }
  }
}

fn check_cells(records: Int, columns: Int) {
  cell_count = records * columns
  if cell_count > max_cells {
    size = "{records.with_commas()} records of {columns} columns"
    fail Unreadable {
      message: "There are {cell_count.with_commas()} cells, in {size}. The limit is {max_cells.with_commas()}.",
    }
  }
}

fn parts_of(output: Str, skip: Skip) -> Parts {
  parts = skip.divide(output)
  count = parts.top.size + parts.bottom.size
  if parts.kept.is_empty() and count > 0 {
    fail Unreadable {
      message: "No record is left after skipping {count.with_noun("line", "lines")}.",
    }
  }

  parts
}

// The library allows for a title above the header, so its guess may be one that the header lacks.
fn separator_of(text: Str) -> csv.Separator {
  (guess, header) = (csv.guess_separator(text), text.trim().cut('\n').0)
  choices: List<csv.Separator> = [guess, '\t', '|', ';', ',']
  choices.first_where(it => header.has(it)) else guess
}

fn next_row(edit reader: csv.Reader, lines_above: Int) -> List<Text>? {
  loop {
    has_row = reader.next() catch problem {
      fail Unreadable {
        message: "Line {lines_above + problem.line} can't be read: {problem.kind.message()}.",
      }
    }

    if not has_row { return none }
    cells: List<Text> = reader.row.map(cell => cell.trim())
    if cells.any(cell => not cell.is_empty()) { return cells }
  }
}

fn check_names(names: [Text]) {
  claim if succeeds { are_distinct(names) }

  if names.size > max_columns {
    fail Unreadable { message: "There are more than {max_columns} columns." }
  }

  for i, name in names {
    if name.is_empty() {
      fail Unreadable { message: "Column {i + 1} has no name in the header." }
    }

    if names[..i].any(earlier => name_key(earlier) == name_key(name)) {
      fail Unreadable { message: "Two columns are called “{name}”." }
    }
  }
}

// COBOL's LATE-FEE, Java's lateFee and SQL's late_fee are one column.
pub fn name_key(name: Str) -> Text {
  unicode.lower(name).replace("-", "").replace("_", "").replace(" ", "")
}

pub fn Sheet.position_of(self, name: Str) -> Size? {
  claim every at, own in @names { (result == at) == (name_key(own) == name_key(name)) }
  claim if result is some(at) { at < @names.size }

  @names.find_where(own => name_key(own) == name_key(name))
}

pub fn Sheet.spelling_of(self, name: Str) -> Text? { @names[try @position_of(name)] }

pub fn Sheet.rename(edit self, at: Size, name: Str) {
  require @position_of(name) is none

  @names[at] = name
}

// What a matched column is called in this output.
pub fn Sheet.former_name(self, name: Str) -> Text? {
  at = try @position_of(name)
  if @own_names[at] == @names[at] { none } else { @own_names[at] }
}

pub fn Sheet.picture_of(self, name: Str) -> Numeric? { @pictures[try @position_of(name)] }

pub fn Sheet.cells(self, name: Str) -> List<Text>? {
  position = try @position_of(name)
  @rows.map(row => row[position])
}

// What a row has in the column of this name, which is nothing if there's no such column.
pub spec fn Sheet.has_cell(self, name: Str, row: Size, cell: Str) -> Bool {
  position = @position_of(name) else return cell == ""
  @rows.get(row) is some(cells) and cells.get(position) is some(own) and own == cell
}
