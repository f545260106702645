import test_tabs { css, role }
import ../testing/scenes { headline, press_compare, rows, settle }
import ../testing/mainframe { copybook_field, fill_in }

with test_tabs

test "the first record's fields show before comparing" {
  tab = fill_in()
  expect rows(tab, ".preview") == [
    "BL-ACCT | 1 to 4 | 1001 | 1001",
    "BL-PLAN | 5 | F | F",
    "BL-USAGE | 8 to 11 | 1204 | 1204",
    "BL-RATE | 12 to 15 | 1496 | 0.1496",
    "BL-CHARGE | 16 to 21 | 018012 | 180.12",
    "BL-ADJ | 22 to 26 | 0125} | −12.50",
    "BL-ENDS | 27 to 34 | 20270630 | 2027-06-30",
  ]

  mainframe.skip(tab, "0")
  tab.type(copybook_field, "05 A PIC S999. 05 B PIC X(999999999). 05 C PIC V9(30).")
  expect rows(tab, ".preview") == [
    "A | 1 to 3 | HDR | HDR (text)",
    "B | 4 to 1000000002 | 20270108 | 2027-01-08",
    "C | 1000000003 to 1000000032 |  | blank",
  ]
}

test "a copybook can be opened, and its fields fit a phone" {
  set_time_limit(120s)  // This one needs Chromium, which is slow to start.
  tab = fill_in()
  tab.resize(360, 740)
  expect not tab.overflows_horizontally(css("html, .preview, .preview :has(table), .preview td"))
  wide = "05 A-VERY-LONG-NAME-OF-THIRTY-ONE PIC X(999999999)."
  tab.add_file("wide.cpy", "text/plain", wide.bytes)
  tab.drop_files(copybook_field, ["wide.cpy"])
  expect tab.value(copybook_field) == wide
    and tab.value("Old system’s output") == mainframe.old_output
  expect not tab.overflows_horizontally(css("html, .preview, .preview :has(table), .preview td"))
}

test "a refusal is on its copybook, and all of her text is kept" {
  tab = fill_in()
  packed = mainframe.copybook.replace("9(4)V99", "9(4)V99 COMP-3")
  message =
    "Line 10: “COMP-3” can’t be read. An entry can only have one PIC, a VALUE and a full stop."
  tab.type(copybook_field, packed)
  expect tab.texts(css(".unfinished")) == [message]
  press_compare(tab)
  expect tab.texts(role(:alert)) == [message] and tab.count(css(".unfinished")) == 0
  expect tab.texts(css(".output:first-child details + .alert")) == [message]
  expect tab.value(copybook_field) == packed
    and tab.value("Old system’s output") == mainframe.old_output
}

test "the sample ignores her copybook and her skipped lines" {
  set_time_limit(240s)
  tab = fill_in()
  tab.click("Try a sample of 4,000 bills")
  settle(tab)
  expect headline(tab) == "2,112 unexplained" and tab.count(css(".skipped")) == 0
}
