fn problem(text: Str, skip: Skip = Skip {}) -> Text {
  _ = Sheet.read(text, skip: skip) catch e { return e.message }
  "none"
}

test "commas, tabs, semicolons and bars all separate cells" {
  separator = each(",", "\t", ";", "|")
  sheet = Sheet.read("id{separator} fee \r\n1{separator}  2.50\r\n  \r\n2{separator}\r\n")
  expect sheet.names == ["id", "fee"]
  expect sheet.rows == [["1", "2.50"], ["2", ""]]
}

test "a text that can't be read says why" {
  expect problem(" \n") == "Nothing has been pasted yet."
  expect problem("id,fee") == "There's a header, but no records under it."
  expect problem("id,fee\n1,2\n2,1,000.00") == "Line 3 has 3 cells, but the header has 2."
  expect problem("id,fee\n1,2\n2") == "Line 3 has 1 cell, but the header has 2."
  expect problem("id,,fee\n1,2,3") == "Column 2 has no name in the header."
  expect problem("late_fee,LATE-FEE\n1,2") == "Two columns are called “LATE-FEE”."
  expect problem("id,name\n1,\"Ann") == "Line 2 can't be read: a quote isn't closed."
}

test "the limit on records is exact" {
  expect problem("id\n" + "1\n".repeat(max_rows)) == "none"
  expect problem("id\n" + "1\n".repeat(max_rows + 1)) == "There are more than 50,000 records."
}

test "any text is either read or refused" (text: Text) {
  sheet = Sheet.read("{each("", "id,fee\n1,")}{text}") catch _ { return }
  expect sheet.rows.all(row => row.size == sheet.names.size)
}

table Cell   | pasted: Str {
  blank      | ""
  number     | "1,234.50"
  padded     | "  Zoë "
  separators | "a;b|c\td"
  quoted     | "5\" pipe"
  two_lines  | "1 High St\nLeeds"
}

test "every row that has anything in it is read, cell for cell" (rows: List<(Cell, Cell, Cell)>) {
  pasted: List<List<Text>> = rows.map(row => [row.0.pasted, row.1.pasted, row.2.pasted])
  var out = csv.Writer.for_programs(each(',', '\t', ';', '|'))
  out.write_row(["a", "b", "c"])
  out.write_row(["1", "2", "3"])
  for row in pasted { out.write_row(row) }

  trimmed: List<List<Text>> = pasted.map(row => row.map(cell => cell.trim()))
  expect Sheet.read(out.take_text()).rows[1..] == trimmed.filter(row => row != ["", "", ""])
}

test "the limit on columns is exact" {
  names = List.filled_by(100, i => "c{i}").join(",")
  expect problem("{names}\n{names}") == "none"
  expect problem("{names},more\n{names},more") == "There are more than 100 columns."
}

test "the limit on cells is exact" {
  set_time_limit(240s)  // Each output has three million cells.
  (records, columns, expected) = each(
    (30_000, 100, "none"),
    (50_000, 60, "none"),
    (
      30_001,
      100,
      "There are 3,000,100 cells, in 30,001 records of 100 columns. The limit is 3,000,000.",
    ),
    (
      49_181,
      61,
      "There are 3,000,041 cells, in 49,181 records of 61 columns. The limit is 3,000,000.",
    ),
  )
  header = List.filled_by(columns, i => "c{i}").join(",")
  expect problem(header + "\n1{",".repeat(columns - 1)}".repeat(records)) == expected
}

test "commas in the cells don't outvote the tabs in the header" {
  row = "1,234.50\t\"1 High St\nLeeds\"\t1,234.50\n"
  expect Sheet.read("a\tb\tc\n1\t2\t3\n{row.repeat(3)}").rows[1..]
    == List<List<Text>>.filled(3, ["1,234.50", "1 High St\nLeeds", "1,234.50"])
}

test "the header settles the separator, whatever every row has in it" (row: (Cell, Cell, Cell)) {
  var out = csv.Writer.for_programs(each(',', '\t', ';', '|'))
  out.write_row(["a", "b", "c"])
  for _ in 0..10 {
    out.write_row([row.0.pasted, row.1.pasted, "{row.2.pasted}x"])
  }

  sheet = Sheet.read(out.take_text())
  expect sheet.names == ["a", "b", "c"] and sheet.rows.size == 10
}

test "skipped lines are set aside before the separator is guessed or a quote is read" {
  text =
    "\u{feff}\nRUN|\"42\n\nid;fee\n1;1,00\n \nEND \"\n\n".replace("\n", each("\n", "\r\n", "\r"))
  sheet = Sheet.read(text, skip: Skip { top: 1, bottom: 1 })
  expect sheet.names == ["id", "fee"] and sheet.rows == [["1", "1,00"]]
  expect sheet.skipped == [Line { number: 2, text: "RUN|\"42" }, Line { number: 7, text: "END \"" }]
}

test "skipping changes no cell, and no line's number" {
  skip = Skip { top: 1 }
  expect Sheet.read("RUN\nid,note\n1,\"a\r\n\nb\"", skip: skip).rows == [["1", "a\r\n\nb"]]
  expect problem("\nRUN\n\nid,fee\n1", skip: skip) == "Line 5 has 1 cell, but the header has 2."
  expect problem("RUN\nid\n\"1", skip: skip) == "Line 3 can't be read: a quote isn't closed."
}

test "skipping every record is refused" {
  expect problem("RUN\nid\n1", skip: Skip { top: 1, bottom: 1 })
    == "There's a header, but no record is left after skipping."
  expect problem("RUN\nid\n1", skip: Skip { top: each(0, 2, 999), bottom: each(3, 999) })
    == "No record is left after skipping 3 lines."
}

type Few = Int where 0 <= it <= 3

test "each line that isn't blank is skipped, the header or a row" (
  are_blank: List<Bool>,
  top: Few,
  bottom: Few,
) {
  pasted = List<Text>.filled_by(are_blank.size, at => if are_blank[at] { " " } else { "{at + 1}" })
  filled = pasted.filter(line => line != " ")
  sheet = Sheet.read(pasted.join("\n"), skip: Skip { top, bottom }) catch _ {
    expect filled.size < top + bottom + 2
    return
  }

  expect sheet.skipped.size == top + bottom and sheet.skipped.all(it => it.text == "{it.number}")
  skipped = sheet.skipped.map(line => line.text)
  expect skipped[..top] + sheet.names + sheet.rows.map(row => row[0]) + skipped[top..] == filled
}
