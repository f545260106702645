import test_tabs { BrowserTab, css, wait }
import ../testing/bills { new_adjusted, old_adjusted }
import ../testing/scenes {
  approve, decide, grains, headline, open_bills, open_with, pick, queued, reload, rerun, rows,
  set_columns, show,
}

with test_tabs

test "the queue has causes first, each with what it would take off the pile" {
  tab = open_bills()
  expect queued(tab) == ["Lost sign in credit", "Knock-on effect in total", "Truncation in charge"]
  expect tab.texts(css(".queue .gain")) == ["1", "3", "2"]
  expect tab.texts(css(".queue .strength"))
    == ["New system · No counterexamples", "No counterexamples", "Doubtful: 1 counterexample"]
}

test "an explanation's counterexamples are shown, and approving it shrinks the pile" {
  tab = open_bills()
  pick(tab, "Truncation in charge")
  expect rows(tab, ".against") == ["06 | 3.02 → 3.01 | 3.02 | 3.02 | The systems agree"]
  expect tab.texts(css(".tally")) == ["2 for, 1 against"]
  expect tab.texts(css(".effect")) == ["Approving takes 2 off the pile."]
  expect (grains(tab, "proposed"), grains(tab, "unexplained")) == (2, 6)
  tab.click("The 2 records that it reproduces")
  expect rows(tab, ".hearing > details") == ["01 | 1.01 | 1.00 | −0.01", "05 | 1.87 | 1.86 | −0.01"]

  decide(tab, "Approve anyway")
  expect headline(tab) == "6 unexplained"
  expect tab.texts(css(".heaps .left")) == ["0 of 2", "1 of 1", "3 of 3", "2 of 2"]
  expect grains(tab, "defect-0") == 2
}

test "rejecting leaves the pile as it was, and can be undone" {
  tab = open_bills()
  decide(tab, "Reject")
  expect headline(tab) == "8 unexplained"
    and tab.texts(css("#hearing")) == ["Knock-on effect in total"]
  tab.click("Undo")
  expect tab.texts(css("#hearing")) == ["Lost sign in credit"]
}

// The adjustment is said to be worked out from the total, which is the wrong way round.
fn open_backwards() -> BrowserTab {
  tab = open_with(old_adjusted, new_adjusted)
  set_columns(tab, [("Formula for total", "none"), ("Formula for adj", "total - charge - tax")])
  tab
}

test "rejecting a knock-on effect brings forward the habit that was listed under it" {
  tab = open_backwards()
  expect queued(tab) == ["Knock-on effect in adj"]
  tab.click("1 other habit fits these outputs just as well")
  expect tab.texts(css(".lookalikes li")) == ["The new system drops the minus sign."]
  decide(tab, "Reject")
  expect queued(tab) == ["Lost sign in adj"]
  reload(tab)
  expect queued(tab) == ["Lost sign in adj"]
  decide(tab, "Approve")
  expect tab.texts(css(".heaps .left")) == ["0 of 2", "2 of 2"]

  show(tab, "Defects")
  tab.click("Reopen Knock-on effect in adj")
  for _ in 0..2 {
    expect headline(tab) == "2 unexplained" and tab.is_visible("Review 0")
    expect tab.texts(css(".defect h2")) == ["Lost sign in adj"]
    expect tab.texts(css(".facts dd"))[0] == "2" and tab.count(css(".rejected")) == 0
    reload(tab)
    show(tab, "Defects")
  }
}

test "a knock-on effect that's reopened goes back in the queue, in place of that habit" {
  tab = open_backwards()
  decide(tab, "Reject")
  expect queued(tab) == ["Lost sign in adj"]
  tab.click("Undo")
  expect queued(tab) == ["Knock-on effect in adj"]
}

test "a double click doesn't approve the next explanation unseen" {
  set_time_limit(120s)  // This one needs Chromium, which is slow to start.
  tab = open_bills()
  tab.double_click("Approve")
  wait(1s)
  expect headline(tab) == "7 unexplained"

  // These two explanations are laid out alike, so the second press lands on the next Approve.
  rerun(tab, "id,a,b 1,-1.37,-8.21", "id,a,b 1,1.37,8.21")
  wait(1s)
  tab.double_click("Approve")
  wait(1s)
  expect headline(tab) == "1 unexplained"
}

test "a mismatch that two explanations fit is counted under the first" {
  agreed = "2,5.11 4,6.22 6,7.33"
  tab = open_with("id,fee 1,-1.37 3,-4.19 5,2.48 {agreed}", "id,fee 1,1.37 3,4.19 5,-2.48 {agreed}")
  expect queued(tab) == ["Lost sign in fee", "Flipped sign in fee"]
  decide(tab, "Approve")
  expect headline(tab) == "1 unexplained"
  expect tab.texts(css(".claim")) == ["The old system drops the minus sign."]
  decide(tab, "Reject")
  expect tab.texts(css("#hearing")) == ["Flipped sign in fee"]
  expect tab.texts(css(".effect"))
    == ["Approving takes 1 off the pile. It also fits 2 that an approved defect keeps."]
  decide(tab, "Approve anyway")
  expect (grains(tab, "defect-0"), grains(tab, "defect-1")) == (2, 1)
  expect tab.is_visible("Every mismatch is explained")
}

test "outputs that agree have nothing to review" {
  tab = open_with("id,fee 1,1.50", "id,fee 1,1.5")
  expect headline(tab) == "0 unexplained" and tab.is_visible("No compared value differs")
}

test "a habit is worked through in figures that can be checked by hand" {
  tab = open_bills()
  expect tab.texts(css(".working .figures")) == ["−0.50", "−0.50"]
    and tab.texts(css(".result")) == ["−0.50", "0.50"]
  pick(tab, "Truncation in charge")
  expect tab.texts(css(".working .figures")) == ["7 × 0.1437 = 1.0059", "7 × 0.1437 = 1.0059"]
  expect tab.texts(css(".working small")) == ["rounds half up to 2 places", "truncates to 2 places"]
  expect tab.texts(css(".result")) == ["1.01", "1.00"]
    and tab.texts(css(".result mark")) == ["1", "0"]
  tab.click("Another")
  expect tab.texts(css(".result")) == ["1.87", "1.86"]
  pick(tab, "Knock-on effect in total")
  expect tab.texts(css(".working")) == ["1.01 + 0.00 = 1.01", "1.00 + 0.00 = 1.00"]
}

test "a record opens as it was printed, with what has become of each mismatch" {
  tab = open_bills()
  decide(tab, "Approve")
  tab.click("Another")
  tab.click(css(".example .link"))
  expect rows(tab, "dialog")[4..7] == [
    "charge | 2.87 | 2.87 | ",
    "credit | 0.50- | 0.50 | Counted under D1",
    "total | 2.37 | 3.37 | Unexplained",
  ]

  tab.click("Close")
  expect rows(tab, "dialog").is_empty()
}

test "two columns can't explain each other away, though their formulas are changed in between" {
  tab = open_with(old_adjusted, new_adjusted)
  approve(tab, "Knock-on effect in total")
  set_columns(tab, [("Formula for total", "none"), ("Formula for adj", "total - charge - tax")])
  expect queued(tab) == ["Knock-on effect in adj"] and tab.is_disabled("Approve")
  expect tab.has_text(css(".effect"), "they would explain each other away")

  show(tab, "Defects")
  tab.click("Reopen Knock-on effect in total")
  approve(tab, "Knock-on effect in adj")
  expect tab.texts(css(".heaps .left")) == ["0 of 2", "2 of 2"]
}
