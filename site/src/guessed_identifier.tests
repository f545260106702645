// What the page and the defect list say about how the records were paired.
import test_tabs { BrowserTab, css, wait }
import ./scenes { all_clears, headline, open_with, set_columns, settle, summary }

with test_tabs

const caution = "Pairing by paid is a guess, and differences in paid wouldn’t show as mismatches."

// Two payments are swapped, and nothing else tells the records apart.
fn open_payments() -> BrowserTab {
  open_with("plan,paid A,10 A,20 A,30 A,40", "plan,paid A,20 A,10 A,30 A,40")
}

fn count(tab: BrowserTab) -> Text { tab.texts(css(".count .whole")).join("") }

test "a guessed identifier is called a guess, and each all-clear says what it could hide" {
  tab = open_payments()
  expect count(tab) == "of 0 mismatches in 4 records, paired by paid (a guess)"
  expect summary(tab).starts_with("- Records were paired by paid (a guess)\n  - {caution}\n")
  expect all_clears(tab) == [
    "Every record that was paired has the same values in both outputs.",
    caution,
    "Nothing is unexplained. {caution}",
    "No column of numbers differs. {caution}",
  ]
}

test "so does the all-clear that comes once every mismatch is explained" {
  tab = open_with("paid,fee 10,-1.37 20,2.37", "paid,fee 10,1.37 20,2.37")
  expect summary(tab).contains("(a guess)") and not summary(tab).contains(caution)
  scenes.approve(tab, "Lost sign in fee")
  expect tab.is_visible("Every mismatch is explained") and tab.is_visible(caution)
  expect summary(tab).contains(caution)
}

test "Compare again makes the identifier hers, also after a reload" {
  tab = open_payments()
  set_columns(tab, [])
  if each(false, true) {
    wait(1s)
    tab.reload()
    settle(tab)
  }

  expect count(tab) == "of 0 mismatches in 4 records, paired by paid"
  expect summary(tab).starts_with("- Records were paired by paid\n")
  expect not (all_clears(tab) + [tab.screen(), summary(tab)]).any(it => it.contains("guess"))
}

test "once that column is compared, the records are paired in order" {
  tab = open_payments()
  set_columns(tab, [("Use of paid", "Compare as numbers")])
  expect headline(tab) == "2 unexplained"
  expect count(tab) == "of 2 mismatches in 4 records, paired in order"
  expect summary(tab).starts_with("- Records were paired in order\n")
}
