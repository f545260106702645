// A parallel run: the records that both systems put out, and every cell in which they differ.
import ./amount { Amount, Places }
import ./tolerance { Tolerance }
import ./value { Value, Years }

pub table Side | label: Str | phrase: Str {
  legacy       | "Old"      | "the old system"
  replacement  | "New"      | "the new system"
}

pub fn Side.other(self) -> Side {
  if self == :legacy { :replacement } else { :legacy }
}

// One thing from each system.
pub data Both<T> { legacy: T, replacement: T }

pub fn Both.from<T>(make: fn(Side) -> T) -> Both<T> {
  Both { legacy: make(:legacy), replacement: make(:replacement) }
}

pub fn Both.on<T>(self, side: Side) -> read T {
  if side == :legacy { @legacy } else { @replacement }
}

pub table Kind | phrase: Str {
  number       | "numbers"
  date         | "dates"
  text         | "text"
}

pub table DateOrder | phrase: Str {
  year_first        | "year first"
  day_first         | "day first"
  month_first       | "month first"
  year_and_day      | "year and day of the year"
}

// A column that only one output has can't be compared, but conditions and formulas can use it.
pub type Role = identifier | compared | ignored | only_in(Side)

pub data Column {
  name: Text,
  // Its name in the old output, if the analyst has matched two columns to make it.
  old_name: Text?,
  role: Role,
  kind: Kind,
  places: Both<Places>,
  // How each output's dates were read. It's none if it has no date that the order matters to.
  date_orders: Both<DateOrder?>,
  years: Years,
  // Neither output has anything in it, so nothing shows what kind it is.
  is_blank: Bool,
  // It identifies the records, though the analyst hasn't said so.
  is_guessed_identifier: Bool = false,
  // Only a column of numbers has one.
  tolerance: Tolerance? = none,
}

pub fn Column.most_places(self) -> Places { max(@places.legacy, @places.replacement) }

// A value as people read it, with as many decimal places as its system prints in this column.
pub fn Column.pretty(self, value: Value, side: Side) -> Text {
  value.pretty(@places.on(side), years: @years)
}

// A value that's neither system's, such as a clause's limit, has just the places that it needs.
pub fn Column.quote(self, value: Value) -> Text { value.pretty(years: @years) }

pub fn Column.plain(self, value: Value, side: Side) -> Text {
  value.plain(@places.on(side), years: @years)
}

// Each list has an item for every column. `printed` has the cells as they were pasted.
pub data Record { label: Text, values: Both<List<Value>>, printed: Both<List<Text>> }

pub fn Record.value(self, side: Side, column: Size) -> read Value { @values.on(side)[column] }

pub fn Record.cell(self, column: Size) -> Both<Value> {
  Both { legacy: @value(:legacy, column), replacement: @value(:replacement, column) }
}

pub fn Record.differs(self, column: Size) -> Bool {
  @value(:legacy, column) != @value(:replacement, column)
}

// A record that only one system put out. `identity` has its values in the identifying columns.
pub data Stray { side: Side, label: Text, identity: List<Value>, printed: List<Text> }

// One line of an output. They're numbered from 1, blank ones and all.
pub data Line { number: Int, text: Text }

// One cell that differs, given by its place among the run's records and columns.
pub data Mismatch { record: Size, column: Size }

pub type Run {
  pub readonly columns: List<Column>,
  pub readonly records: List<Record>,
  pub readonly strays: List<Stray>,
  pub readonly skipped: Both<List<Line>>,
  pub readonly mismatches: List<Mismatch>,
}
  claim every record in @records { record.has_width(@columns.size) }
  // Each compared cell whose two values differ is listed just once, and nothing else is. No total
  // comes into it, so errors that cancel each other are listed like any others.
  claim every cell: Mismatch {
    @mismatches.has(cell) == is_difference(@columns, @records, cell)
  }
  claim has_no_repeats(@mismatches)

fn Record.has_width(self, width: Int) -> Bool {
  @values.legacy.size == width and @values.replacement.size == width
}

spec fn is_difference(columns: [Column], records: [Record], cell: Mismatch) -> Bool {
  column = columns.get(cell.column) else return false
  values = records.get(cell.record)?.values else return false
  column.role == :compared and values.legacy.get(cell.column) != values.replacement.get(cell.column)
}

pub spec fn has_no_repeats(cells: [Mismatch]) -> Bool {
  every later in 0..cells.size {
    every earlier in 0..later { cells[earlier] != cells[later] }
  }
}

pub fn Run.new(
  take columns: List<Column>,
  take records: List<Record>,
  take strays: List<Stray>,
  take skipped: Both<List<Line>> = Both { legacy: [], replacement: [] },
) -> Run {
  require records.all(record => record.has_width(columns.size))
  claim result.columns == old columns and result.records == old records
  claim result.strays == old strays and result.skipped == old skipped

  var mismatches = List<Mismatch>()
  for at, record in records {
    for i, column in columns {
      // The list has just the differences among the cells that have been passed.
      invariant every cell: Mismatch {
        is_passed = cell.record < at or (cell.record == at and cell.column < i)
        mismatches.has(cell) == (is_passed and is_difference(columns, records, cell))
      }

      if column.role == :compared and record.differs(i) {
        mismatches.push(Mismatch { record: at, column: i })
      }
    }
  }

  Run { columns, records, strays, skipped, mismatches }
}

pub fn Run.value(self, mismatch: Mismatch, side: Side) -> read Value {
  @records[mismatch.record].value(side, mismatch.column)
}

pub fn Run.pretty(self, cell: Mismatch, side: Side) -> Text {
  @columns[cell.column].pretty(@value(cell, side), side)
}

pub fn Run.mismatches_in(self, column: Size) -> List<Mismatch> {
  @mismatches.filter(mismatch => mismatch.column == column)
}

// The new value less the old one, if both are numbers.
pub fn Run.gap(self, cell: Mismatch) -> Amount? {
  (try @value(cell, :replacement).as_number()).minus(try @value(cell, :legacy).as_number())
}

pub fn Run.is_within_tolerance(self, cell: Mismatch) -> Bool {
  allowed = @columns[cell.column].tolerance else return false
  allowed.allows(@gap(cell) else return false)
}
