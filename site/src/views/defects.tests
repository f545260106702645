import test_tabs { css }
import ../testing/scenes { approve, decide, download, headline, open_bills, open_with, rows, show }

with test_tabs

test "each defect has its count, its counterexamples and its amounts" {
  tab = open_bills()
  approve(tab, "Truncation in charge")
  approve(tab, "Knock-on effect in total")
  show(tab, "Defects")
  expect tab.texts(css(".defect h2")) == ["Truncation in charge", "Knock-on effect in total"]
  expect tab.texts(css(".facts dd")) == ["2", "1", "−0.02", "0.02", "3", "0", "+0.98", "1.02"]
  tab.click("Records of D2")
  expect rows(tab, ".records")
    == ["01 | 1.01 | 1.00 | −0.01", "02 | 2.37 | 3.37 | +1.00", "05 | 1.87 | 1.86 | −0.01"]
}

test "a defect that was approved anyway keeps its counterexamples in view" {
  tab = open_bills()
  approve(tab, "Truncation in charge")
  show(tab, "Defects")
  tab.click("Records of D1")
  expect rows(tab, ".records > :last-child")
    == ["06 | 3.02 → 3.01 | 3.02 | 3.02 | The systems agree"]
}

test "a knock-on effect names its causes as they're approved" {
  tab = open_bills()
  approve(tab, "Knock-on effect in total")
  approve(tab, "Lost sign in credit")
  show(tab, "Defects")
  expect tab.texts(css(".causes")) == ["Follows from D2 and differences that aren’t explained."]
  approve(tab, "Truncation in charge")
  expect tab.is_visible("2 mismatches are still unexplained.")
  show(tab, "Defects")
  expect tab.texts(css(".causes")) == ["Follows from D2 and D3."]
}

test "reopening puts the mismatches back on the pile, and the explanation back in the queue" {
  tab = open_bills()
  decide(tab, "Reject")
  approve(tab, "Truncation in charge")
  show(tab, "Defects")
  tab.click("Reopen Truncation in charge")
  expect headline(tab) == "8 unexplained" and tab.count(css(".blank-slate")) == 1
  tab.click("Reopen Lost sign in credit")
  expect tab.texts(css("[role=tab]"))[..2] == ["Review 3", "Defects 0"]
}

test "a rounding defect says when its amounts include a difference in the inputs" {
  // In record 3, truncating costs a cent, and the rest comes from the usage.
  (header, rest) = ("id,usage,rate,charge", "4,20,0.1437,2.87 5,33,0.2437,8.04")
  tab = open_with(
    "{header} 1,7,0.1437,1.01 2,13,0.1437,1.87 3,21,0.1437,3.02 {rest}",
    "{header} 1,7,0.1437,1.00 2,13,0.1437,1.86 3,100021,0.1437,14373.01 {rest}",
  )
  approve(tab, "Truncation in charge")
  approve(tab, "Overflow in usage")
  show(tab, "Defects")
  expect tab.texts(css(".facts dd"))[..3] == ["3", "0", "+14,369.97"]
  expect tab.texts(css(".causes")) == ["Partly follows from D2."]
  expect download(tab, "Defect list (Markdown)").contains("\n- Partly follows from: D2\n")
}
