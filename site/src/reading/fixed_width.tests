// How records that are cut by a copybook are read and compared, up to both downloads and a rerun.
// Dates in fields are in dates.tests.
import test_tabs { BrowserTab, css, open_tab, wait }
import ../casefile { Format }
import ../rules/amount { Amount }
import ../rules/run { Both }
import ../testing/runs { analyzed, case_of, differences }
import ../testing/scenes {
  approve, compare, download, headline, press_compare, queued, reload, rows, set_columns, show,
  start_over, summary,
}
import ../testing/mainframe { fill_in }
import ./copybook { Copybook }
import ./lines { Skip }
import ./sheet { Sheet }

fn cut(book: Str, output: Str) -> Sheet { Sheet.read_by(Copybook.read(book), output) }

fn problem(book: Str, output: Str) -> Text {
  _ = cut(book, output) catch e { return e.message }
  "none"
}

test "each line is a record or is skipped" {
  sheet = Sheet.read_by(Copybook.read(mainframe.copybook), mainframe.old_output, skip: Skip {
    top: 1,
    bottom: 1,
  })

  expect sheet.rows.size == 6 and sheet.skipped.map(it => it.text) == ["HDR20270108", "TRL000006"]
  expect sheet.rows[0] == ["1001", "F", "1204", "1496", "018012", "0125}", "20270630"]
}

test "a line is cut by characters and not bytes, and a short one is padded" {
  output = "\u{feff} Zoë-\"a,12\n\n  \n😀\n    -".replace("\n", each("\n", "\r\n", "\r"))
  expect cut("05 A PIC X(4). 05 FILLER PIC X. 05 B PIC XXX. 05 C PIC S99.", output).rows
    == [["Zoë", "\"a,", "12"], ["😀", "", ""], ["", "", ""]]
  expect cut("05 A PIC X(999999999). 05 B PIC S9(999999999).", "7").rows == [["7", ""]]
}

test "a line may only have spaces past the record's end" {
  (book, output) = (mainframe.copybook, mainframe.old_output)
  expect problem(book, output.replace("00000000\n", "00000000X\n"))
    == "Line 3 has 35 characters, but the copybook’s record has 34."
  expect cut(book, output.replace("\n", "   \n")).rows == cut(book, output).rows
  expect problem(book, " \n") == "Nothing has been pasted yet."
}

test "the limits count fields as columns" {
  expect problem("05 A PIC X.", "1\n".repeat(50_000)) == "none"
  expect problem("05 A PIC X.", "1\n".repeat(50_001)) == "There are more than 50,000 records."
  wide = List.filled_by(100, i => "05 F{i} PIC 9.").join(" ") + " 05 FILLER PIC X."
  expect problem(wide, "1\n".repeat(30_001))
    == "There are 3,000,100 cells, in 30,001 records of 100 columns. The limit is 3,000,000."
  case = case_of("{"1".repeat(99)}2X", "f0,f99\n1,3", copybook: wide)
  expect differences(analyzed(case).run) == ["1 f99: 2 ≠ 3"]
}

test "a garbled field is a mismatch against any number, even if most of its column is garbled" {
  legacy = "a0125-\nb012.5\nc01}50\nd0125r\ne 1250\nf012\ng     \nh     \ni0000}\nj0125}"
  replacement = "id,n\na,-125\nb,12.5\nc,1\nd,-12.59\ne,1250\nf,12\ng,0\nh,\ni,0\nj,-12.5"
  case = case_of(legacy, replacement, copybook: "05 ID PIC X. 05 N PIC S9(3)V99.")
  expect differences(analyzed(case).run) == [
    "a n: 0125- ≠ −125.00", "b n: 012.5 ≠ 12.50", "c n: 01}50 ≠ 1.00", "d n: 0125r ≠ −12.59",
    "e n:  1250 ≠ 1,250.00", "f n: 012 ≠ 12.00", "g n: blank ≠ 0.00",
  ]
}

test "a field's implied point overrules an odd cell, just as a printed one would" with test_tabs {
  tab = open_tab("/")
  tab.click("Read the old output by a copybook")
  tab.paste(mainframe.copybook_field, "05 ID PIC 9. 05 KWH PIC X(5). 05 FEE PIC 99V99.")
  tab.type("Old system’s output", "11,2041000\n22,9132000\n33,2503000\n412,344000")
  tab.type(
    "New system’s output",
    "id|kwh|fee\n1|1,204|10.00\n2|2,913|20.00\n3|3,250|30.00\n4|1,234|40.00",
  )
  expect tab.texts(css(".preview td:last-child")) == ["1", "1204", "10.00"]

  press_compare(tab)
  expect headline(tab) == "1 unexplained" and queued(tab).is_empty()
  show(tab, "Unexplained")
  expect rows(tab, ".cells") == ["4 | 12,34 | 1,234"]
}

type Cents = Int where -99_999 <= it <= 99_999
type Amounts = List<Both<Cents?>> where 1 <= it.size <= 6

fn punched(cents: Cents?) -> Text {
  digits = (cents else return "     ").abs()
  punches = if (cents else 0) < 0 { "}JKLMNOPQR" } else { "\{ABCDEFGHI" }
  (digits / 10).zero_pad(4) + punches[digits % 10..digits % 10 + 1]
}

test "values under a copybook are compared and explained just as they are with commas" (
  amounts: Amounts,
  has_copybook: Both<Bool>,
) {
  var plain = List<Text>.filled(2, "id,adj\n9,1.00"), fixed = List<Text>.filled(2, "09 00100")
  for id, both in amounts {
    for side, cents in [both.legacy, both.replacement] {
      plain[side].add("\n{id},{cents.map(it => Amount.of(it, 2).plain(2)) else ""}")
      fixed[side].add("\n0{id} {punched(cents)}")
    }
  }

  var case = case_of(plain[0], plain[1])
  expected = analyzed(case)
  format = Format { copybook: "05 id PIC 99. 05 FILLER PIC X. 05 adj PIC S999V99." }
  if has_copybook.legacy {
    (case.outputs.legacy, case.formats.legacy) = (fixed[0], format)
  }

  if has_copybook.replacement {
    (case.outputs.replacement, case.formats.replacement) = (fixed[1], format)
  }

  found = analyzed(case)
  expect found.run.columns == expected.run.columns and found.findings == expected.findings
  expect found.run.records.map(it => it.values) == expected.run.records.map(it => it.values)
}

const matched: List<(Text, Text)> = [
  ("BL-ACCT", "account"), ("BL-PLAN", "plan"), ("BL-USAGE", "usage"), ("BL-RATE", "rate"),
  ("BL-CHARGE", "charge"), ("BL-ADJ", "adj"), ("BL-ENDS", "ends"),
]

fn compare_and_match(tab: BrowserTab, except: Str = "") {
  press_compare(tab)
  expect headline(tab) == "Match some columns"
  for (old_name, name) in matched {
    if name != except { tab.type("Match for {old_name}", name) }
  }

  press_compare(tab)
}

fn give_order(tab: BrowserTab) {
  set_columns(tab, [("Old date order of ends", "Old: year first")])
}

fn defects(tab: BrowserTab) -> List<Text> {
  show(tab, "Defects")
  tab.texts(css(".defect h2, .facts div:first-child dd"))
}

fn uncompared(tab: BrowserTab) -> List<Text> { tab.texts(css(".uncompared li")) }

test "its defects are found, and both downloads have the values that the fields stand for"
    with test_tabs {
  set_time_limit(120s)  // It fills in three forms.
  tab = fill_in()
  compare_and_match(tab)
  expect tab.is_visible("of 7 mismatches in 6 records, paired by account (a guess)")
  expect download(tab, "Every mismatch (CSV)").contains("\n1002,ends,00000000,,,,Unexplained\n")
  give_order(tab)
  expect headline(tab) == "6 unexplained"

  approve(tab, "Truncation in charge")
  approve(tab, "Lost sign in adj")
  expect defects(tab) == ["Truncation in charge", "4", "Lost sign in adj", "2"]
  markdown = download(tab, "Defect list (Markdown)")
  expect markdown.lines().filter(line => line.starts_with("- Net")).join("\n")
    == "- Net −0.04, gross 0.04\n- Net +105.14, gross 105.14"
  expect summary(tab).lines()[1..9].join("\n")
    == "- 2 lines of the old output were skipped\n"
      + matched.map(it => "- Matched: {it.0} with {it.1}").join("\n")
  expect download(tab, "Every mismatch (CSV)")
    .contains(`"1001","adj","-12.50","12.50","25.00","D2"`)
}

test "with nothing skipped, its header and trailer are records with no partner" with test_tabs {
  tab = fill_in()
  mainframe.skip(tab, "0")
  compare_and_match(tab)
  expect tab.is_visible("of 7 mismatches in 6 records, paired by account (a guess)")
  tab.click("2 more records have no partner")
  expect tab.texts(css(".strays td:first-child")) == ["HDR2", "TRL0"]
}

test "making a match keeps her decisions, and undoing one drops just those that use it"
    with test_tabs {
  set_time_limit(120s)  // It compares five times.
  tab = fill_in()
  compare_and_match(tab, except: "adj")
  give_order(tab)
  both: List<Text> = ["Only in the old system: BL-ADJ", "Only in the new system: adj"]
  expect uncompared(tab) == both and headline(tab) == "4 unexplained"

  approve(tab, "Truncation in charge")
  set_columns(tab, [("Match for BL-ADJ", "adj")])
  expect defects(tab) == ["Truncation in charge", "4"] and headline(tab) == "2 unexplained"

  approve(tab, "Lost sign in adj")
  set_columns(tab, [("Match for BL-ADJ", "No match")])
  expect defects(tab) == ["Truncation in charge", "4"] and uncompared(tab) == both

  set_columns(tab, [("Match for BL-RATE", "No match")])
  expect defects(tab).is_empty()
}

test "her setup outlasts a reload and a rerun, until she starts over" with test_tabs {
  set_time_limit(120s)  // It compares four times.
  tab = fill_in()
  compare_and_match(tab)
  give_order(tab)
  approve(tab, "Truncation in charge")
  reload(tab)
  tab.click("Outputs")
  expect rows(tab, ".preview")[6] == "BL-ENDS | 27 to 34 | 20270630 | 2027-06-30"
  fixed = mainframe.new_output.replace(",12.50", ",-12.50").replace(",40.07", ",-40.07")
  tab.type("New system’s output", fixed)
  press_compare(tab)
  expect headline(tab) == "0 unexplained" and defects(tab) == ["Truncation in charge", "4"]

  start_over(tab)
  wait(1s)
  compare(tab, "id,BL-ADJ,BL-ENDS 1,5,000000", "id,adj,BL-ENDS 1,5,")
  expect headline(tab) == "1 unexplained" and uncompared(tab).size == 2
}
