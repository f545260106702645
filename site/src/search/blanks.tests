// What the page makes of blank cells among a formula's inputs.
import test_tabs { css }
import ../testing/bills { new_adjusted, old_adjusted }
import ../testing/scenes { approve, decide, headline, open_with, queued, rows, set_columns, show }

with test_tabs

test "a lost sign is the cause and the total its effect, though most adjustments are blank" {
  tab = open_with(old_adjusted, new_adjusted)
  expect headline(tab) == "4 unexplained"
  tab.click("Columns")
  expect tab.attribute("Formula for total", "placeholder") == "charge + tax + adj"
  expect (tab.attribute("Formula for adj", "placeholder") else "") == ""
  tab.click("Cancel")

  expect queued(tab) == ["Lost sign in adj", "Knock-on effect in total"]
  decide(tab, "Approve")
  decide(tab, "Approve")
  expect headline(tab) == "0 unexplained"
  show(tab, "Defects")
  expect tab.texts(css(".facts dd"))
    == ["2", "0", "+105.00", "105.00", "2", "0", "+105.00", "105.00"]
  expect tab.texts(css(".causes")) == ["Follows from D1."]
}

test "an amount in place of a blank carries into the total, and stays unexplained itself" {
  tab = open_with(old_adjusted, old_adjusted.replace("4.05,,82.15", "4.05,5.00,87.15"))
  expect headline(tab) == "2 unexplained" and queued(tab) == ["Knock-on effect in total"]
  expect tab.texts(css(".working .figures"))
    == ["78.10 + 4.05 + blank = 82.15", "78.10 + 4.05 + 5.00 = 87.15"]
  decide(tab, "Approve")
  show(tab, "Defects")
  expect tab.texts(css(".causes")) == ["Follows from differences that aren’t explained."]
  show(tab, "Unexplained")
  expect rows(tab, ".cells") == ["4 | blank | 5.00"]
}

test "a blank against a zero is a mismatch, though the total treats them alike" {
  tab = open_with(old_adjusted, old_adjusted.replace(",,", ",0.00,"))
  expect headline(tab) == "7 unexplained" and tab.texts(css(".heaps .name")) == ["adj"]
  expect queued(tab) == ["Blank set to zero in adj"]
  decide(tab, "Approve")
  expect headline(tab) == "0 unexplained"
}

test "a blank against a zero isn't named as a cause of a knock-on effect" {
  zeroed = old_adjusted.replace("4.05,,82.15", "4.50,,82.60").replace(",,", ",0.00,")
  tab = open_with(old_adjusted, zeroed)
  approve(tab, "Blank set to zero in adj")
  approve(tab, "Knock-on effect in total")
  show(tab, "Defects")
  expect tab.texts(css(".causes")) == ["Follows from differences that aren’t explained."]
}

test "a typed formula explains the bills in which a blank is added" {
  tab = open_with(
    "id,charge,adj,tax 1,120.10,,9.61 2,45.50,,3.64 3,310.25,-12.50,23.82 4,78.10,,6.25 5,64.00,8.20,5.78",
    "id,charge,adj,tax 1,120.10,,9.60 2,45.50,,3.64 3,310.25,-12.50,23.82 4,78.10,,6.24 5,64.00,8.20,5.77",
  )

  set_columns(tab, [("Formula for tax", "(charge + adj) * 0.08")])
  expect tab.texts(css(".queue .gain")) == ["3"]
  expect tab.texts(css(".working .figures"))[0] == "(120.10 + blank) × 0.08 = 9.608"
  approve(tab, "Truncation in tax")
  show(tab, "Defects")
  expect tab.texts(css(".facts dd")) == ["3", "0", "−0.03", "0.03"]
}

test "a typed formula can add a column that's blank in every bill" {
  tab = open_with("id,charge,adj,tax 1,120.10,,9.61", "id,charge,adj,tax 1,120.10,,9.60")
  set_columns(tab, [("Formula for tax", "(charge + adj) * 0.08")])
  expect queued(tab) == ["Truncation in tax"]
}

test "a blank that's multiplied explains nothing" {
  agreed = "id,qty,rate,fee 1,7,0.25,1.75 2,12,0.40,4.80 3,9,0.35,3.15 4,15,0.22,3.30"
  tab = open_with("{agreed} 5,6,,0.00", "{agreed} 5,6,0.50,3.00")
  set_columns(tab, [("Formula for fee", "qty * rate")])
  expect headline(tab) == "2 unexplained" and tab.is_visible("Nothing more to propose")
}
