import ../testing/mainframe

const bills = mainframe.copybook

fn problem(text: Str) -> Text {
  _ = Copybook.read(text) catch e { return e.message }
  "none"
}

fn places(text: Str) -> Text {
  book = Copybook.read(text)
  "{book.fields.map(it => "{it.name} {it.start}+{it.picture.width()}").join(", ")} of {book.width}"
}

test "groups and conditions take no room, and a filler takes room but isn't a field" {
  expect places(bills)
    == "BL-ACCT 0+4, BL-PLAN 4+1, BL-USAGE 7+4, BL-RATE 11+4, BL-CHARGE 15+6, BL-ADJ 21+5, BL-ENDS 26+8 of 34"
  expect places("05 A. 10 A PIC X. 88 A VALUE 1. 05 FILLER PIC S9. 05 filler PIC X.")
    == "A 0+1 of 3"
}

test "capitals, margins, line breaks and values change nothing" {
  expect places(bills.lower_ascii()) == places(bills).lower_ascii()
  unnumbered = bills.lines().map(line => line[6..])
  code = unnumbered.filter(line => not line.starts_with("*")).join(" ")
  respelled: List<Text> = [
    unnumbered.join("\n"),
    bills.lines().map(line => "{line.pad_end(72)}BILLREC1").join("\r\n"),
    code,
    code.replace(".", " .").words().list().join("\n"),
    bills.replace("'F'", "'A. B'"),
    bills.replace("VALUE 'F'", "values are 'IT''S', \"'\" X'00'\n1 thru -2.5, 3,4 , spaces"),
    bills.replace("PIC X VALUE 'H'", "VALUE IS ALL '*' PIC X"),
    bills.replace("EACH", "EACH ACCOUNT'S"),
  ]
  for text in respelled { expect Copybook.read(text) == Copybook.read(bills) }
}

test "anything else is refused, with its line and its word" {
  for (entry, word) in [
    ("10 BL-CHARGE PIC 9(4)V99 COMP-3.", "COMP-3"),
    ("10 BL-CHARGE PIC 9(4)V99 OCCURS 3 TIMES.", "OCCURS"),
    ("10 BL-CHARGE PIC 9(4)V99 SIGN LEADING SEPARATE.", "SIGN"),
    ("10 BL-CHARGE REDEFINES BL-RATE PIC 9(4)V99.", "REDEFINES"),
    ("10 BL-CHARGE PIC ZZZ9.99.", "ZZZ9.99"),
    ("10 bl_rate PIC 9(4)V99.", "bl_rate"),
    ("10 BL-CHARGE PIC 9(4)V99 VALUE 0 comp-3.", "comp-3"),
    ("10 BL-CHARGE PIC 9(4)V99 VALUE COMP-3.", "COMP-3"),
    ("10 BL-CHARGES OCCURS 2.", "OCCURS"),
    ("10 BL-CHARGE PIC 9 PICTURE 9.", "PICTURE"),
    ("10 BL-CHARGE PIC 9 VALUE 0 15 NEXT PIC 9.", "15"),
    ("88 BL-FREE VALUE 0 10 NEXT PIC 9.", "NEXT"),
    ("88 BL-FREE PIC 9.", "PIC"),
    ("10 BL-CHARGE PIC X VALUE 'A.", "'A."),
    ("10 PIC X.", "PIC"),
    ("10 COMP-3.", "COMP-3"),
    ("66 BL-ALL RENAMES BL-RATE.", "66"),
    ("77 BL-COUNT PIC 9.", "77"),
    ("01 TRAILER.", "01"),
    ("COPY RATES.", "COPY"),
  ] {
    message = problem(bills.replace("10  BL-CHARGE  PIC 9(4)V99.", entry))
    expect message.starts_with("Line 10: “{word}” ")
  }

  expect problem("05 A\n\nPIC X") == "Line 3: “X” has no full stop after it."
  expect problem("* NOTHING\n01 A. 05 FILLER PIC X.") == "The copybook has no fields."
}

test "the limit on columns counts fields, and not fillers" {
  fields = List.filled_by(100, i => "05 F{i} PIC X.\n").join("")
  expect problem("{fields}05 FILLER PIC X.") == "none"
  expect problem("{fields}05 MORE PIC X.") == "Line 101: “MORE” makes more than 100 fields."
}

test "any text is either read or refused" (text: Text) {
  book = Copybook.read("{each("", "000100", "05 A PIC ", "05 A PIC X VALUE ")}{text}.") catch _ {
    return
  }

  expect book.fields.all(field => field.start + field.picture.width() <= book.width)
}
