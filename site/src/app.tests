import test_tabs { becomes_true, css, open_tab, role }

with test_tabs

test "the sample opens" {
  tab = open_tab("/")
  tab.click("Try a sample of 4,000 bills")
  expect becomes_true(60s, () => tab.is_visible("2,112 mismatches"))
}
