// A parallel run: the records that both systems put out, and every cell in which they differ.
import ./amount { Places }
import ./value { Value }

pub table Side | label: Str | phrase: Str {
  legacy       | "Old"      | "the old system"
  replacement  | "New"      | "the new system"
}

pub fn Side.other(self) -> Side {
  if self == :legacy { :replacement } else { :legacy }
}

// One thing from each system.
pub data Both<T> { legacy: T, replacement: T }

pub fn Both.on<T>(self, side: Side) -> read T {
  if side == :legacy { @legacy } else { @replacement }
}

pub type Kind = number | date | text

// A column that only one output has can't be compared, but conditions and formulas can use it.
pub type Role = identifier | compared | ignored | only_in(Side)

pub data Column { name: Text, role: Role, kind: Kind, places: Both<Places> }

pub fn Column.most_places(self) -> Places { max(@places.legacy, @places.replacement) }

// Each list has an item for every column. `printed` has the cells as they were pasted.
pub data Record { label: Text, values: Both<List<Value>>, printed: Both<List<Text>> }

pub fn Record.value(self, side: Side, column: Size) -> read Value { @values.on(side)[column] }

// A record that only one system put out.
pub data Stray { side: Side, label: Text, printed: List<Text> }

// One cell that differs, given by its place among the run's records and columns.
pub data Mismatch { record: Size, column: Size }

pub type Run {
  pub readonly columns: List<Column>,
  pub readonly records: List<Record>,
  pub readonly strays: List<Stray>,
  pub readonly mismatches: List<Mismatch>,
}
  claim lists_every_difference(@columns, @records, @mismatches)

spec fn is_difference(columns: [Column], records: [Record], record: Int, column: Int) -> Bool {
  0 <= record < records.size
    and 0 <= column < columns.size
    and columns[column].role == :compared
    and records[record].values.legacy[column] != records[record].values.replacement[column]
}

// Each compared cell whose two values differ is listed just once, and nothing else is. No total
// comes into it, so errors that cancel each other are listed like any others.
spec fn lists_every_difference(columns: [Column], records: [Record], listed: [Mismatch]) -> Bool {
  (every it in listed { is_difference(columns, records, it.record, it.column) })
    and (every record in 0..records.size {
      every column in 0..columns.size {
        if is_difference(columns, records, record, column) {
          listed.has(Mismatch { record, column })
        }
      }
    })
    and (every later in 0..listed.size {
      every earlier in 0..later { listed[earlier] != listed[later] }
    })
}

pub fn Run.new(
  take columns: List<Column>,
  take records: List<Record>,
  take strays: List<Stray>,
) -> Run {
  claim result.columns == old columns and result.records == old records

  var mismatches = List<Mismatch>()
  for record in 0..records.size {
    for column in 0..columns.size {
      values = records[record].values
      if columns[column].role == :compared and values.legacy[column] != values.replacement[column] {
        mismatches.push(Mismatch { record, column })
      }
    }
  }

  Run { columns, records, strays, mismatches }
}

pub fn Run.value(self, mismatch: Mismatch, side: Side) -> read Value {
  @records[mismatch.record].value(side, mismatch.column)
}

// A value as people read it, with as many decimal places as its system prints in that column.
pub fn Run.pretty(self, cell: Mismatch, side: Side) -> Text {
  @value(cell, side).pretty(@columns[cell.column].places.on(side))
}

pub fn Run.mismatches_in(self, column: Size) -> List<Mismatch> {
  @mismatches.filter(mismatch => mismatch.column == column)
}
