// The mainframe's own records, from the paste to both downloads and a rerun.
import test_tabs { BrowserTab, css, wait }
import ./testing/scenes {
  approve, compare, download, headline, press_compare, reload, rows, set_columns, show, start_over,
  summary,
}
import ./testing/mainframe { fill_in }

with test_tabs

const matched: List<(Text, Text)> = [
  ("BL-ACCT", "account"), ("BL-PLAN", "plan"), ("BL-USAGE", "usage"), ("BL-RATE", "rate"),
  ("BL-CHARGE", "charge"), ("BL-ADJ", "adj"), ("BL-ENDS", "ends"),
]

fn compare_and_match(tab: BrowserTab, except: Str = "") {
  press_compare(tab)
  expect headline(tab) == "Match some columns"
  for (old_name, name) in matched {
    if name != except { tab.type("Match for {old_name}", name) }
  }

  press_compare(tab)
}

fn give_order(tab: BrowserTab) {
  set_columns(tab, [("Old date order of ends", "Old: year first")])
}

fn defects(tab: BrowserTab) -> List<Text> {
  show(tab, "Defects")
  tab.texts(css(".defect h2, .facts div:first-child dd"))
}

fn uncompared(tab: BrowserTab) -> List<Text> { tab.texts(css(".uncompared li")) }

test "its defects are found, and both downloads have the values that the fields stand for" {
  set_time_limit(120s)  // It fills in three forms.
  tab = fill_in()
  compare_and_match(tab)
  expect tab.is_visible("of 7 mismatches in 6 records, paired by account (a guess)")
  expect download(tab, "Every mismatch (CSV)").contains("\n1002,ends,00000000,,,,Unexplained\n")
  give_order(tab)
  expect headline(tab) == "6 unexplained"

  approve(tab, "Truncation in charge")
  approve(tab, "Lost sign in adj")
  expect defects(tab) == ["Truncation in charge", "4", "Lost sign in adj", "2"]
  markdown = download(tab, "Defect list (Markdown)")
  expect markdown.lines().filter(line => line.starts_with("- Net")).join("\n")
    == "- Net −0.04, gross 0.04\n- Net +105.14, gross 105.14"
  expect summary(tab).lines()[1..9].join("\n")
    == "- 2 lines of the old output were skipped\n"
      + matched.map(it => "- Matched: {it.0} with {it.1}").join("\n")
  expect download(tab, "Every mismatch (CSV)")
    .contains(`"1001","adj","-12.50","12.50","25.00","D2"`)
}

test "with nothing skipped, its header and trailer are records with no partner" {
  tab = fill_in()
  mainframe.skip(tab, "0")
  compare_and_match(tab)
  expect tab.is_visible("of 7 mismatches in 6 records, paired by account (a guess)")
  tab.click("2 more records have no partner")
  expect tab.texts(css(".strays td:first-child")) == ["HDR2", "TRL0"]
}

test "making a match keeps her decisions, and undoing one drops just those that use it" {
  set_time_limit(120s)  // It compares five times.
  tab = fill_in()
  compare_and_match(tab, except: "adj")
  give_order(tab)
  both: List<Text> = ["Only in the old system: BL-ADJ", "Only in the new system: adj"]
  expect uncompared(tab) == both and headline(tab) == "4 unexplained"

  approve(tab, "Truncation in charge")
  set_columns(tab, [("Match for BL-ADJ", "adj")])
  expect defects(tab) == ["Truncation in charge", "4"] and headline(tab) == "2 unexplained"

  approve(tab, "Lost sign in adj")
  set_columns(tab, [("Match for BL-ADJ", "No match")])
  expect defects(tab) == ["Truncation in charge", "4"] and uncompared(tab) == both

  set_columns(tab, [("Match for BL-RATE", "No match")])
  expect defects(tab).is_empty()
}

test "her setup outlasts a reload and a rerun, until she starts over" {
  set_time_limit(120s)  // It compares four times.
  tab = fill_in()
  compare_and_match(tab)
  give_order(tab)
  approve(tab, "Truncation in charge")
  reload(tab)
  tab.click("Outputs")
  expect rows(tab, ".preview")[6] == "BL-ENDS | 27 to 34 | 20270630 | 2027-06-30"
  fixed = mainframe.new_output.replace(",12.50", ",-12.50").replace(",40.07", ",-40.07")
  tab.type("New system’s output", fixed)
  press_compare(tab)
  expect headline(tab) == "0 unexplained" and defects(tab) == ["Truncation in charge", "4"]

  start_over(tab)
  wait(1s)
  compare(tab, "id,BL-ADJ,BL-ENDS 1,5,000000", "id,adj,BL-ENDS 1,5,")
  expect headline(tab) == "1 unexplained" and uncompared(tab).size == 2
}
