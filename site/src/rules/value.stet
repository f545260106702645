// What a cell means, however it was written. Two cells agree exactly when their values are `==`.
import time
import ./amount { Amount, Places }

pub type Value = blank | number(Amount) | date(time.Date) | text(Text)

// How a column prints its years. They're `short` if any of its dates has no century. Such a date is
// kept as one in the years 0 to 99, and only its column can tell that from one such as 0001-01-01.
pub type Years = full | short

pub fn Value.as_number(self) -> Amount? {
  if self is :number(number) { number } else { none }
}

pub fn Value.as_text(self) -> Text? {
  if self is :text(text) { text } else { none }
}

// Only two numbers or two dates have an order.
pub fn Value.is_below(self, other: Value) -> Bool? {
  match (self, other) {
    (:number(own), :number(limit)) => own < limit
    (:date(own), :date(limit)) => own < limit
    else => none
  }
}

pub fn Value.pretty(self, places: Places = 0, years: Years = :full) -> Text {
  match self {
    :blank => "blank"
    :number(number) => number.pretty(places)
    :date(date) if years == :short and date.year < 100 => "{date}"[2..]
    :date(date) => "{date}"
    :text(text) => text
  }
}

// As a program would want it, with no commas in a number and nothing for a blank.
pub fn Value.plain(self, places: Places, years: Years = :full) -> Text {
  match self {
    :blank => ""
    :number(number) => number.plain(places)
    :date(_) | :text(_) => @pretty(years: years)
  }
}
