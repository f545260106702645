// What a tolerance does to the page and to both downloads.
import test_tabs { BrowserTab, css, role, wait }
import ../testing/scenes {
  all_clears, approve, compare, decide, download, grains, headline, open_second_tab, open_with,
  queued, reload, rerun, rows, set_columns, show, start_over, statuses, summary, tabs,
}

with test_tabs

const old_fees = "id,fee 1,10.00 2,20.00 3,30.00 4,40.00 5,50.00"
const new_fees = "id,fee 1,10.01 2,20.01 3,30.02 4,45.00 5,50.00"
const two_cents = "2 in fee are within 0.01, with a net of +0.02"

fn tolerate(tab: BrowserTab, name: Str, typed: Str) {
  set_columns(tab, [("Tolerance for {name}", typed)])
}

fn open_fees(typed: Str) -> BrowserTab {
  tab = open_with(old_fees, new_fees)
  tolerate(tab, "fee", typed)
  tab
}

fn tolerated(tab: BrowserTab) -> List<Text> { tab.texts(css(".allowances li")) }

// The records that the CSV has as unexplained, and those that it has as tolerated.
fn exported(tab: BrowserTab) -> List<Text> {
  all = statuses(tab)
  ["Unexplained", "Tolerated"].map(
    status => all.filter(row => row.ends_with(status)).map(row => row.cut(' ').0).join(" ")
  )
}

test "a cent comes off the pile, and gets one line on every tab and in the Markdown" {
  tab = open_fees(each("0.01", ".01", " 0.01 "))
  for name in tabs {
    show(tab, name)
    expect headline(tab) == "2 unexplained" and tolerated(tab) == [two_cents]
  }

  show(tab, "Unexplained")
  expect rows(tab, ".panel") == ["3 | 30.00 | 30.02 | +0.02", "4 | 40.00 | 45.00 | +5.00"]
  expect tab.is_visible("Unexplained 2") and tab.count(css(".clue")) == 0
  expect exported(tab) == ["3 4", "1 2"]
  expect summary(tab)
    .ends_with("- Mismatches: 4\n- Explained: 0\n- Tolerated: 2\n  - {two_cents}\n- Unexplained: 2")
}

test "a wider tolerance takes more, and a narrower one, zero or nothing takes none" {
  tab = open_fees("0.02")
  expect tolerated(tab) == ["3 in fee are within 0.02, with a net of +0.04"]
  tolerate(tab, "fee", each("0.009", "0", ""))
  expect headline(tab) == "4 unexplained" and tolerated(tab).is_empty()
  expect summary(tab).ends_with("- Mismatches: 4\n- Explained: 0\n- Unexplained: 4")
  show(tab, "Unexplained")
  expect tab.texts(css(".clue")) == ["2 differ by exactly +0.01."]
}

test "a blank, a text or a hair over the tolerance stays unexplained" {
  tab = open_with(
    "id,fee 1,1.10 2,0.005 3,1.00 4, 5,***** 6,7.00",
    "id,fee 1,1.09 2,-0.005 3,0.989999999999999999 4,0.00 5,0.00 6,7.00",
  )

  tolerate(tab, "fee", "0.01")
  expect tolerated(tab) == ["2 in fee are within 0.01, with a net of −0.02"]
  expect headline(tab) == "3 unexplained" and exported(tab) == ["3 4 5", "1 2"]
}

test "each column of numbers has its own tolerance, which lies idle while it's compared as text" {
  tab = open_with("id,fee,tip,due 1,1.00,2.00,2027-01-08", "id,fee,tip,due 1,1.01,2.01,2027-01-09")
  tab.click("Columns")
  expect tab.count(css("input.tolerance")) == 2
  tab.click("Cancel")

  fee = "1 in fee is within 0.01, with a net of +0.01"
  tip = "1 in tip is within 0.01, with a net of +0.01"
  tolerate(tab, "fee", "0.01")
  expect headline(tab) == "2 unexplained" and tolerated(tab) == [fee]
  tolerate(tab, "tip", "0.01")
  expect headline(tab) == "1 unexplained" and tolerated(tab) == [fee, tip]

  // A field that has gone can't hold the dialog up.
  set_columns(tab, [("Tolerance for fee", "a cent"), ("Use of fee", "Compare as text")])
  expect headline(tab) == "2 unexplained" and tolerated(tab) == [tip]
  set_columns(tab, [("Use of fee", "Compare as numbers")])
  expect tolerated(tab) == [fee, tip]
}

test "anything but digits and a point is refused by its column's name, and changes nothing" {
  tab = open_fees("0.01")
  tab.click("Columns")
  expect tab.value("Tolerance for fee") == "0.01"
  for typed in ["-0.01", "1%", "0,01", "0.0.1", "a cent"] {
    tab.type("Tolerance for fee", typed)
    tab.click("Compare again")
    expect tab.texts(role(:alert))
      == ["fee: A tolerance is written in digits, with one point at most, such as 0.01."]
    expect tab.value("Tolerance for fee") == typed
    expect headline(tab) == "2 unexplained" and tolerated(tab) == [two_cents]
  }
}

test "a tolerance outlasts a reload and a rerun, until she starts over" {
  tab = open_fees("0.01")
  wait(1s)
  reload(tab)
  expect tolerated(tab) == [two_cents]

  rerun(tab, old_fees, new_fees.replace("45.00", "40.01"))
  expect tolerated(tab) == ["3 in fee are within 0.01, with a net of +0.03"]
  expect headline(tab) == "1 unexplained"

  start_over(tab)
  compare(tab, old_fees, new_fees)
  expect headline(tab) == "4 unexplained" and tolerated(tab).is_empty()
}

test "two tabs that each give a tolerance keep both" {
  first = open_with("id,fee,tip 1,1.00,2.00", "id,fee,tip 1,1.01,2.02")
  second = open_second_tab()
  tolerate(first, "fee", "0.01")
  wait(1s)
  tolerate(second, "tip", "0.02")
  expect headline(second) == "0 unexplained" and tolerated(second).size == 2
}

test "a matched column can have a tolerance" {
  tab = open_with(old_fees.replace("fee", "BL-AMT"), new_fees)
  set_columns(tab, [("Match for BL-AMT", "fee")])
  tolerate(tab, "fee", "0.01")
  expect tolerated(tab) == [two_cents]
}

test "an all-clear says how many were tolerated, and not that they were explained" {
  tab = open_fees("5")
  expect headline(tab) == "0 unexplained"
  expect tolerated(tab) == ["4 in fee are within 5, with a net of +5.04"]
  while tab.count(css(".decision")) > 0 { decide(tab, "Reject") }
  expect tab.texts(css(".done h2")) == ["Nothing is unexplained"]
  expect all_clears(tab)
    == ["4 mismatches were tolerated.", "Nothing is unexplained. 4 mismatches were tolerated."]
}

const old_charges = "id,usage,rate,charge 1,1204,0.1496,180.12 2,913,0.1437,131.20 3,7,0.1437,1.01 4,2500,0.0912,228.00 5,333,0.2105,70.10 6,1850,0.0912,168.72"
const new_charges = "id,usage,rate,charge 1,1204,0.1496,180.11 2,913,0.1437,131.19 3,7,0.1437,1.00 4,2500,0.0912,228.00 5,333,0.2105,70.09 6,1850,0.0912,168.52"

fn heap(tab: BrowserTab) -> List<Int> {
  ["unexplained", "proposed", "tolerated", "explained"].map(tone => grains(tab, tone))
}

test "Review proposes what it would with no tolerance, and a defect takes what was tolerated" {
  tab = open_with(old_charges, new_charges)
  figures = css(".queue li, .example, .where, .effect b")
  before = tab.texts(figures)
  tolerate(tab, "charge", "0.01")
  expect tolerated(tab) == ["4 in charge are within 0.01, with a net of −0.04"]
  expect headline(tab) == "1 unexplained" and tab.texts(figures) == before
  expect queued(tab) == ["Truncation in charge"] and tab.texts(css(".queue .gain")) == ["4"]
  expect tab.texts(css(".effect"))
    == ["Approving takes 4 off the pile. That counts 4 tolerated for now."]
  expect heap(tab) == [1, 4, 0, 0]

  approve(tab, "Truncation in charge")
  expect summary(tab).ends_with("- Explained: 4\n- Unexplained: 1") and tolerated(tab).is_empty()
  expect statuses(tab)
    == [1, 2, 3, 5].map(id => "{id} charge: Truncation in charge") + ["6 charge: Unexplained"]
  expect heap(tab) == [1, 0, 0, 4]
  expect tab.count(css(".legend .tolerated")) == 0

  tolerate(tab, "charge", "0.25")
  expect tolerated(tab) == ["1 in charge is within 0.25, with a net of −0.20"]
  expect heap(tab) == [0, 0, 1, 4] and tab.texts(css(".legend .tolerated")) == ["Tolerated"]
  expect tab.texts(css(".done p"))
    == ["1 mismatch was tolerated. The defects that you approved take the rest."]
  show(tab, "Defects")
  expect tab.texts(css(".facts div:first-child dd")) == ["4"]

  tab.click("Reopen Truncation in charge")
  expect tolerated(tab) == ["5 in charge are within 0.25, with a net of −0.24"]
  expect heap(tab) == [0, 0, 5, 0]
}

test "a counterexample and its record say that a mismatch is tolerated" {
  tab = open_with(old_charges, new_charges.replace("131.19", "131.21"))
  tolerate(tab, "charge", "0.01")
  expect rows(tab, ".against") == ["2 | 131.20 → 131.19 | 131.20 | 131.21 | Tolerated"]
  tab.click(css(".against .link"))
  expect rows(tab, "dialog").last() == "charge | 131.20 | 131.21 | Tolerated"
}

const cancelling_cents: List<Text> = ["1 | 10.00 | 10.01 | +0.01", "2 | 20.00 | 19.99 | −0.01"]

test "tolerated errors that cancel in the total are still reported individually" {
  tab = open_with("id,fee 1,10.00 2,20.00", "id,fee 1,10.01 2,19.99")
  tolerate(tab, "fee", "0.01")
  expect headline(tab) == "0 unexplained"
  expect tolerated(tab) == ["2 in fee are within 0.01, with a net of 0.00"]
  show(tab, "Totals")
  expect rows(tab, ".in-column") == cancelling_cents and tab.count(css(".in-tolerance")) == 0
  expect statuses(tab) == [1, 2].map(id => "{id} fee: Tolerated, but cancels in a total")
  expect download(tab, "Defect list (Markdown)")
    .contains("## Errors that cancel in the total of fee")
}

test "tolerated errors that only partly cancel are in the CSV, and are listed under Totals" {
  tab = open_fees("0.01")
  show(tab, "Totals")
  expect tab.count(css(".in-tolerance")) == 0

  rerun(tab, old_fees, new_fees.replace("20.01", "19.99"))
  show(tab, "Totals")
  expect tab.texts(css(".in-tolerance h2"))
    == ["The errors in fee partly cancel, and 2 are tolerated"]
  expect rows(tab, ".in-tolerance") == cancelling_cents and exported(tab) == ["3 4", "1 2"]
}

fn open_parts(legacy: Str, replacement: Str) -> BrowserTab {
  tab = open_with(legacy, replacement)
  set_columns(tab, [("Tolerance for a", "0.01"), ("Tolerance for b", "0.01")])
  tab
}

test "tolerated parts that cancel are in the CSV, though their total differs for another reason" {
  legacy = "id,a,b,c,total 1,1.10,2.35,0.50,3.95 2,4.20,7.15,-3.00,8.35 3,9.99,0.42,1.25,11.66 4,3.33,8.08,-0.75,10.66 5,6.17,1.94,2.10,10.21 6,2.71,5.55,4.40,12.66"
  tab = open_parts(
    legacy,
    legacy
      .replace("4.20,7.15,-3.00,8.35", "4.21,7.14,3.00,14.35")
      .replace("-0.75,10.66", "0.75,12.16"),
  )

  expect headline(tab) == "4 unexplained" and summary(tab).contains("- Tolerated: 2\n")
  expect statuses(tab) == [
    "2 a: Tolerated", "2 b: Tolerated", "2 c: Unexplained", "2 total: Unexplained",
    "4 c: Unexplained", "4 total: Unexplained",
  ]

  show(tab, "Unexplained")
  expect tab.texts(css(".panel tbody .link")) == ["2", "2", "4", "4"]
}

test "so are those whose total is printed first, and its typed formula says that they cancel" {
  legacy = "id,total,a,b 1,34.00,11.00,23.00 2,48.00,19.00,29.00 3,40.00,13.00,27.00"
  tab = open_parts(legacy, legacy.replace("11.00,23.00", "11.01,22.99"))
  expect statuses(tab) == ["1 a: Tolerated", "1 b: Tolerated"]
  set_columns(tab, [("Formula for total", "a+b")])
  expect statuses(tab) == ["a", "b"].map(name => "1 {name}: Tolerated, but cancels in a total")
}
