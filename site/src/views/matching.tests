import test_tabs { BrowserTab, css, wait }
import ../testing/scenes {
  approve, decide, headline, open_second_tab, open_with, press_compare, queued, reload, rerun,
  set_columns, settle,
}

with test_tabs

const old_fees = "id,A,B 1,-2.50,0.63"
const new_fees = "id,fee,due 1,2.50,0.62"

fn choices(tab: BrowserTab, name: Str) -> List<Text> {
  tab.texts(css("[aria-label='Match for {name}'] option"))
}

test "only a column that's in just the new output, and in no other match, is offered" {
  tab = open_with(old_fees, new_fees)
  tab.click("Columns")
  expect choices(tab, "B") == ["No match", "fee", "due"] and choices(tab, "id").is_empty()
  expect tab.value("Match for A") == "" and tab.value("Match for B") == ""
  tab.type("Match for A", "fee")
  expect choices(tab, "B") == ["No match", "due"]
}

test "a decision goes with its match, and doesn't come back with it" {
  tab = open_with(old_fees, new_fees)
  set_columns(tab, [("Match for A", "fee")])
  expect queued(tab) == ["Lost sign in fee"]
  decide(tab, each("Approve", "Reject"))
  set_columns(tab, [("Match for B", "due")])
  expect not queued(tab).has("Lost sign in fee")
  set_columns(tab, [("Match for A", "No match")])
  set_columns(tab, [("Match for A", "fee")])
  expect queued(tab).has("Lost sign in fee") and tab.is_visible("Defects 0")
}

test "a match outlasts a run that lacks one of its columns" {
  tab = open_with(old_fees, new_fees)
  set_columns(tab, [("Match for A", "fee")])
  rerun(tab, old_fees, "id,due 1,0.62")
  set_columns(tab, [])
  rerun(tab, old_fees, new_fees)
  expect queued(tab) == ["Lost sign in fee"]
}

test "a wrong match leaves no guess behind, and a formula follows its column into a match" {
  tab = open_with("id,NAME,B,fee 1,ADA,00.63,2.50", new_fees)
  set_columns(tab, [("Match for NAME", "due")])
  set_columns(tab, [
    ("Match for NAME", "No match"), ("Match for B", "due"), ("Formula for B", "fee / 4"),
  ])
  expect queued(tab) == ["Truncation in due"]
}

test "two tabs that match and decide in turn lose no decision" {
  first = open_with("id,A,tip,B 1,-2.50,-7.00,3", "id,fee,tip,due 1,2.50,7.00,3")
  second = open_second_tab()
  set_columns(first, [("Match for A", "fee")])
  approve(first, "Lost sign in fee")
  settle(second)
  expect second.is_visible("Defects 1")
  approve(second, "Lost sign in tip")
  set_columns(second, [("Match for B", "due")])
  expect headline(second) == "0 unexplained" and second.is_visible("Defects 2")
}

test "a match holds though it can't be saved" {
  tab = open_with(old_fees, new_fees)
  wait(1s)
  tab.set_storage_full(true)
  set_columns(tab, [("Match for A", "fee")])
  wait(1m)
  expect queued(tab) == ["Lost sign in fee"]
}

test "with no name shared she's asked to match, even after a reload or undoing the last match" {
  tab = open_with("NO,A 1,-2.50", "id,fee 1,2.50")
  reload(tab)
  expect headline(tab) == "Match some columns" and tab.is_disabled("Compare")
  tab.type("Match for A", "fee")
  expect choices(tab, "NO") == ["No match", "id"]
  press_compare(tab)
  approve(tab, "Lost sign in fee")

  set_columns(tab, [("Match for A", "No match")])
  expect headline(tab) == "Match some columns" and tab.value("Match for A") == ""
  tab.click("Back to the outputs")
  expect tab.value("Old system’s output") == "NO,A\n1,-2.50"
}
