fn shown(order: DateOrder, cell: Str) -> Text {
  value = read_date(order, cell)
  if value == :text(cell) {
    "text"
  } else {
    value.pretty(has_short_years: lacks_century(order, cell))
  }
}

test shown {
  :year_first, "270108"       => "27-01-08"
  :year_first, "27/1/8"       => "27-01-08"
  :year_first, "00010101"     => "0001-01-01"
  :year_first, "000000"       => "blank"
  :year_first, "0000-00-00"   => "blank"
  :year_first, "0"            => "blank"
  :year_first, ""             => "blank"
  :year_first, "--"           => "text"
  :year_first, "271332"       => "text"
  :year_first, "0270108"      => "text"
  :year_first, "08/01/2027"   => "text"
  :year_first, "2027-01/08"   => "text"
  :day_first, "30-06-21"      => "21-06-30"
  :day_first, "06/25/2027"    => "text"
  :day_first, "2027-01-08"    => "text"
  :month_first, "10827"       => "text"
  :year_and_day, "2027008"    => "2027-01-08"
  :year_and_day, "2028366"    => "2028-12-31"
  :year_and_day, "27008"      => "27-01-08"
  :year_and_day, "00060"      => "00-02-29"
  :year_and_day, "2027366"    => "text"
  :year_and_day, "2027000"    => "text"
  :year_and_day, "9999999"    => "text"
  :year_and_day, "2027-01-08" => "text"
}

test "a date reads back in the order that it was printed in" (date: time.Date, order: DateOrder) {
  (year, month, day) = (date.year.zero_pad(4), date.month.zero_pad(2), date.day.zero_pad(2))
  for dropped in [0, 2] {
    // Nothing can tell 1900's days from 2000's, and the year 00 is taken to have a leap day.
    if dropped == 2 and order == :year_and_day and date.year % 400 is 100 | 200 | 300 { continue }
    parts: List<Text> = match order {
      :year_first => [year[dropped..], month, day]
      :day_first => [day, month, year[dropped..]]
      :month_first => [month, day, year[dropped..]]
      :year_and_day => [year[dropped..], date.day_of_year().zero_pad(3)]
    }

    for mark in ["", "-", "/", "."] { expect shown(order, parts.join(mark)) == "{date}"[dropped..] }
  }
}

test "any cell is a date, a blank or itself" (order: DateOrder, cell: Text) {
  value = read_date(order, cell)
  expect value is :date(_) | :blank or value == :text(cell)
}
