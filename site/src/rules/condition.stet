// A short description of some records, such as "plan is BUSINESS and usage ≥ 5,000".
import time
import ./run { Column, Kind }
import ./value { Value }

pub table Order | symbol: Str {
  below         | "<"
  at_most       | "≤"
  at_least      | "≥"
  above         | ">"
}

pub type Check = among(List<Value>) | outside(List<Value>) | compared(Order, Value)

// `kind` is what its column was compared as when it was made. Its values can't show that, since a
// column of numbers can have text in it. Only one that an earlier version saved has none.
pub data Clause { column: Size, check: Check, kind: Kind? }

// Every clause has to hold, so with none, it describes every record.
pub data Condition { clauses: List<Clause> = [] }

pub fn Condition.holds(self, values: [Value]) -> Bool {
  claim result == @describes(values)

  @clauses.all(clause => clause.check.passes(values[clause.column]))
}

pub spec fn Condition.describes(self, values: [Value]) -> Bool {
  every clause in @clauses {
    values.get(clause.column) is some(value) and clause.check.admits(value)
  }
}

pub fn Condition.suits(self, columns: [Column]) -> Bool {
  claim result == @is_made_for(columns)

  @clauses.all(clause => clause.suits(columns))
}

pub fn Clause.suits(self, columns: [Column]) -> Bool {
  columns[@column].kind == @kind or @check.values().all(value => value is :blank)
}

pub fn Check.values(self) -> List<Value> {
  match self {
    :among(choices) | :outside(choices) => choices
    :compared(_, limit) => [limit]
  }
}

// Whether each column is of the kind that its clause was made for, or the clause only names blank.
// Any other would change its meaning, since the number 12 isn't the text "12".
pub spec fn Condition.is_made_for(self, columns: [Column]) -> Bool {
  every clause in @clauses {
    columns.get(clause.column) is some(column) and match clause.check {
      _ if clause.kind == column.kind => true
      :among(choices) | :outside(choices) => every choice in choices { choice == :blank }
      :compared(_, limit) => limit == :blank
    }
  }
}

// A blank, or text in a column of numbers, is neither above nor below anything.
spec fn Check.admits(self, value: Value) -> Bool {
  match self {
    :among(choices) => any choice in choices { choice == value }
    :outside(choices) => every choice in choices { choice != value }
    :compared(order, :number(limit)) =>
      value is :number(own) and order.relates(own.units, limit.units)
    :compared(order, :date(limit)) =>
      value is :date(own) and order.relates(as_digits(own), as_digits(limit))
    :compared(_, _) => false
  }
}

spec fn Order.relates(self, own: Int, limit: Int) -> Bool {
  match self {
    :below => own < limit
    :at_most => own <= limit
    :at_least => own >= limit
    :above => own > limit
  }
}

// Such as 20270108.
spec fn as_digits(date: time.Date) -> Int { date.year * 10_000 + date.month * 100 + date.day }

pub fn Check.passes(self, value: Value) -> Bool {
  claim result == @admits(value)

  match self {
    :among(choices) => choices.has(value)
    :outside(choices) => not choices.has(value)
    :compared(:below, limit) => value.is_below(limit) == true
    :compared(:at_most, limit) => limit.is_below(value) == false
    :compared(:at_least, limit) => value.is_below(limit) == false
    :compared(:above, limit) => limit.is_below(value) == true
  }
}

// The clauses are kept in the order of their columns, so that one condition always reads the same.
pub fn Condition.narrowed(self, clause: Clause) -> Condition {
  Condition { clauses: (@without(clause).clauses + [clause]).sorted_by(it => it.column) }
}

pub fn Condition.without(self, clause: Clause) -> Condition {
  Condition { clauses: @clauses.filter(it => it != clause) }
}

// Whether they differ only in the order of their clauses, or of the values in one.
pub fn Condition.says_same(self, other: Condition) -> Bool {
  claim every values: List<Value> {
    if result { @describes(values) == other.describes(values) }
  }

  @includes(other) and other.includes(self)
}

fn Condition.includes(self, other: Condition) -> Bool {
  other.clauses.all(
    clause => @clauses.any(it => it.column == clause.column and it.check.says_same(clause.check))
  )
}

fn Check.says_same(self, other: Check) -> Bool {
  match (self, other) {
    (:among(own), :among(theirs)) | (:outside(own), :outside(theirs)) =>
      own.all(it => theirs.has(it)) and theirs.all(it => own.has(it))
    else => self == other
  }
}

pub fn Condition.write(self, columns: [Column]) -> Text {
  if @clauses.is_empty() { return "any record" }
  @clauses.map(clause => clause.write(columns)).join(" and ")
}

pub fn Clause.write(self, columns: [Column]) -> Text {
  column = columns[@column]
  "{column.name} {@check.write(column)}"
}

fn Check.write(self, column: Column) -> Text {
  match self {
    :among(choices) => "is {listed(choices, column)}"
    :outside(choices) => "isn’t {listed(choices, column)}"
    :compared(order, limit) => "{order.symbol} {column.quote(limit)}"
  }
}

fn listed(choices: [Value], column: Column) -> Text {
  choices.map(it => column.quote(it)).join(" or ")
}
