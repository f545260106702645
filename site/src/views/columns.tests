import test_tabs { BrowserTab, css, role }
import ../testing/bills { new_example, old_example }
import ../testing/scenes {
  add_clause, decide, download, headline, open_bills, open_sample, open_with, queued, reload, rerun,
  set_columns, settle, show, statuses,
}

with test_tabs

test "the guesses are shown, and a column can be left out" {
  tab = open_bills()
  tab.click("Columns")
  expect tab.value("Use of id") == "identifier" and tab.value("Use of plan") == "text"
  expect tab.attribute("Formula for total", "placeholder") == "charge + credit"
  tab.type("Use of paid", "Leave out")
  tab.click("Compare again")
  settle(tab)
  expect headline(tab) == "6 unexplained"
  expect tab.texts(css(".heaps .name")) == ["charge", "credit", "total"]
}

test "a canceled change is forgotten" {
  tab = open_bills()
  tab.click("Columns")
  tab.type("Use of paid", "Leave out")
  tab.click("Cancel")
  tab.click("Columns")
  expect tab.value("Use of paid") == "number" and headline(tab) == "8 unexplained"
}

test "one visit can change a use, make a match and give a tolerance" {
  tab = open_with(
    "id,NOTE,branch,adj 1,a,12,-1.00 2,b,12,-2.00 3,c,13,-3.00 4,d,14,-4.00",
    "id,memo,branch,adj 1,a,12,1.00 2,b,12,2.00 3,c,13,3.00 4,d,14,-4.00",
  )
  tab.click("Adjust")
  add_clause(tab, "branch", "is", "12")
  decide(tab, "Approve")

  set_columns(tab, [
    ("Use of branch", "Compare as text"), ("Match for NOTE", "memo"), ("Tolerance for adj", "2"),
  ])
  show(tab, "Defects")
  expect tab.texts(css(".facts dd"))[0] == "0"
  expect tab.is_visible("D1’s condition doesn’t apply because branch is now text.")
  expect statuses(tab) == ["1 adj: Tolerated", "2 adj: Unexplained", "3 adj: Unexplained"]

  set_columns(tab, [("Use of branch", "Compare as numbers")])
  expect statuses(tab)
    == ["1 adj: Lost sign in adj", "2 adj: Lost sign in adj", "3 adj: Unexplained"]
  expect headline(tab) == "1 unexplained" and tab.count(css(".allowances")) == 0
}

test "a visit that's refused shows every mistake, and saves nothing" {
  tab = open_with(old_example, new_example)
  set_columns(tab, [
    ("Formula for charge", "usage *"), ("Tolerance for adj", "1%"), ("Use of paid", "Leave out"),
  ])
  expect tab.texts(role(:alert)) == [
    "adj: A tolerance is written in digits, with one point at most, such as 0.01.",
    "charge: Expected a column's name or a number at the end.",
  ]

  tab.click("Cancel")
  reload(tab)
  expect headline(tab) == "7 unexplained"
  expect tab.is_visible("of 7 mismatches in 4 records, paired by acct (a guess)")
}

test "a typed formula explains what no guess could" {
  // (100.00 + 2.50) × 0.07 ÷ 4 is 1.79375, and (310.00 + 5.00) × 0.09 ÷ 4 is 7.0875.
  first = "id,price,fee,rate,due 1,100.00,2.50,0.07,1.79"
  tab = open_with("{first} 2,310.00,5.00,0.09,7.09", "{first} 2,310.00,5.00,0.09,7.08")
  expect tab.is_visible("Nothing more to propose")
  set_columns(tab, [("Formula for due", "(price + fee) * rate / 4")])
  expect tab.texts(css("#hearing")) == ["Truncation in due"]
  expect tab.texts(css(".working .figures"))[0] == "(310.00 + 5.00) × 0.09 ÷ 4 = 7.0875"
}

test "a wrong or circular formula is refused, and none turns a guess off" {
  tab = open_bills()
  tab.click("Columns")
  tab.type("Formula for usage", "rate *")
  tab.type("Formula for charge", "total - credit")
  tab.type("Formula for total", "charge + credit")
  tab.click("Compare again")
  expect tab.texts(role(:alert)) == [
    "usage: Expected a column's name or a number at the end.",
    "total: A column can’t be calculated from itself.",
  ]

  tab.type("Formula for usage", "")
  tab.type("Formula for charge", "")
  tab.type("Formula for total", "none")
  tab.click("Compare again")
  settle(tab)
  expect not queued(tab).has("Knock-on effect in total")
}

test "values that agree only as numbers are shown, and can be compared as text" {
  tab = open_with("id,zip 1,00501", "id,zip 1,501")
  tab.click("Columns")
  expect tab.texts(css(".respelled")) == ["00501 = 501"]
  tab.type("Use of zip", "Compare as text")
  tab.click("Compare again")
  settle(tab)
  expect tab.texts(css("#hearing")) == ["Dropped leading zeros in zip"]
}

test "a repeated identifier is pointed out, until a second column tells the records apart" {
  rest = "2,JAN,3.10 3,JAN,4.20"
  tab = open_with(
    "id,month,fee 1,JAN,1.50 1,FEB,2.70 {rest}",
    "id,month,fee 1,FEB,2.70 1,JAN,1.50 {rest}",
  )
  expect tab.has_text(css(".ambiguous"), "2 records share") and headline(tab) == "4 unexplained"
  set_columns(tab, [("Use of month", "Identifies the record")])
  expect tab.is_visible("of 0 mismatches in 4 records, paired by id and month")
  expect tab.count(css(".ambiguous")) == 0
}

test "a run in which nothing pairs doesn't pass for a clean one" {
  tab = open_with("id,fee 1,1.50", "id,fee 2,1.50")
  set_columns(tab, [("Use of id", "Identifies the record")])
  expect tab.is_visible("No records could be paired")
}

test "a repeated identifier is pointed out though its twin is unpaired, or spelled another way" {
  rest = "2,6.20 3,7.30 4,1.10"
  tab = open_with("id,fee 1,5.10 {rest}", "id,fee 1,9.40 1,5.10 {rest}")
  expect headline(tab) == "1 unexplained" and tab.count(css(".ambiguous")) == 1
  expect tab.has_text(css(".ambiguous"), "1 record shares an identifier")

  rerun(tab, "id,fee 007,5.10 7,9.40 {rest}", "id,fee 7,9.40 007,5.10 {rest}")
  warning = "2 records share an identifier with another, and may have the wrong partner"
  expect tab.has_text(css(".ambiguous"), warning)
  expect download(tab, "Defect list (Markdown)").contains("\n- {warning}.\n")
}

test "a column that was blank when Columns was used is compared as numbers once it has some" {
  tab = open_with("id,adj,fee 1,,5.10 2,,6.20", "id,adj,fee 1,,5.10 2,,6.20")
  set_columns(tab, [("Use of fee", "Leave out")])
  rerun(tab, "id,adj,fee 1,001.50-,5.10 2,002.00,6.20", "id,adj,fee 1,-1.50,5.10 2,2.00,6.20")
  expect headline(tab) == "0 unexplained"
}

test "a typed formula that a rerun can't use is pointed out" {
  tab = open_with("id,LATE-FEE,due 1,2.50,0.63", "id,late_fee,due 1,2.50,0.62")
  set_columns(tab, [("Formula for due", "late_fee / 4")])
  expect queued(tab) == ["Truncation in due"] and tab.count(css(".unused-formula")) == 0
  rerun(tab, "id,LATE-FEE,due 1,2.50,0.63", "id,lateFee,due 1,2.50,0.62")
  expect tab.texts(css(".unused-formula")) == [
    "A formula that you typed under Columns wasn’t used. due: Expected a column's name or a number at “late_fee / 4”.",
  ]
}

table Filling | old_cell: Str | new_cell: Str | use: Str {
  amount      | "001.50-"     | "-1.50"       | "number"
  date        | "20270108"    | "2027-01-08"  | "date"
  name        | "ADA"         | "ADA"         | "text"
}

test "after a rerun, a blank column is what its cells show, and a formula is used or pointed out" {
  (filling, spelling) = (Filling.all[each(0..Filling.all.size)], each("FEE", "f_e_e", "charge"))
  tab = open_with("id,extra,fee,due 1,,2.50,0.63", "id,extra,fee,due 1,,2.50,0.62")
  set_columns(tab, [("Formula for due", "fee / 4")])
  header = "id,extra,{spelling},due"
  rerun(tab, "{header} 1,{filling.old_cell},2.50,0.63", "{header} 1,{filling.new_cell},2.50,0.62")

  expect queued(tab).has("Truncation in due") != (tab.count(css(".unused-formula")) == 1)
  expect headline(tab) == "1 unexplained"
  tab.click("Columns")
  expect tab.value("Use of extra") == filling.use
}

fn has_room_under_buttons(tab: BrowserTab) -> Bool {
  frame = tab.bounding_box(css("dialog"))
  ["Cancel", "Compare again"].all(button => {
    box = tab.bounding_box(button)
    box.y + box.height + 16.0 <= frame.y + frame.height
  })
}

test "on a phone, a tolerance can be typed, and the buttons have a margin, even under a refusal" {
  set_time_limit(240s)  // This one needs Chromium, which is slow to start.
  tab = open_sample()
  tab.resize(390, 800)
  tab.click("Columns")
  for typed in ["", "a cent"] {
    tab.type("Tolerance for charge", typed)
    if not typed.is_empty() { tab.click("Compare again") }
    (frame, field) = (tab.bounding_box(css("dialog")), tab.bounding_box("Tolerance for charge"))
    expect frame.x < field.x and field.x + field.width < frame.x + frame.width
    expect not tab.overflows_horizontally(css("html, dialog, .list-of-columns"))
    expect frame.y + frame.height <= 800.0 and has_room_under_buttons(tab)
  }

  expect tab.count(role(:alert)) == 1

  // On its side, the whole dialog has to scroll.
  tab.resize(800, 390)
  tab.scroll_by(css("dialog h2"), 0.0, 1000.0)
  expect has_room_under_buttons(tab)
}

test "a date order and a column's use never contradict each other" {
  tab = open_with("id,due 1,270108", "id,due 1,270108")
  tab.click("Columns")
  for name in ["id", "due"] { tab.type("Old date order of {name}", "Old: year first") }
  expect tab.value("Use of due") == "date" and tab.value("Use of id") == "identifier"
  tab.type("Use of due", "Compare as text")
  expect tab.value("Old date order of due") == ""
}
