import test_tabs { css, open_tab, role }
import ./testing/bills { new_bills, new_example, old_bills, old_example }
import ./testing/scenes {
  approve, compare, decide, grains, headline, open_bills, open_sample, open_with, pick, queued,
  show, statuses, tabs,
}

with test_tabs

test "README.md's example goes as it says" {
  tab = open_with(old_example, new_example)
  expect headline(tab) == "7 unexplained"
  expect queued(tab) == ["Truncation in charge", "Lost sign in adj"]
  expect tab.texts(css(".queue .gain")) == ["3", "2"]
  expect tab.texts(css(".queue .strength"))
    == ["No counterexamples", "New system · No counterexamples"]

  for _ in 0..2 { decide(tab, "Approve") }
  expect headline(tab) == "2 unexplained"
  show(tab, "Defects")
  expect tab.texts(css(".facts dd")) == ["3", "0", "−0.03", "0.03", "2", "0", "+105.14", "105.14"]
  show(tab, "Totals")
  expect tab.is_visible("The totals of paid agree, but 2 records don’t")
  expect statuses(tab).size == 7
}

test "the pile has a heap for each column that differs, and a grain for each mismatch" {
  tab = open_bills()
  expect headline(tab) == "8 unexplained"
  expect tab.is_visible("of 8 mismatches in 7 records, paired by id (a guess)")
  expect tab.texts(css(".heaps .name")) == ["charge", "credit", "total", "paid"]
  expect tab.texts(css(".heaps .left")) == ["2 of 2", "1 of 1", "3 of 3", "2 of 2"]
  expect grains(tab, "unexplained") + grains(tab, "proposed") == 8
}

test "an output that can't be read is kept, with the reason" {
  tab = open_with("", "id,fee 1,2,3")
  expect tab.texts(role(:alert))
    == ["Nothing has been pasted yet.", "Line 2 has 3 cells, but the header has 2."]
  expect tab.value("New system’s output") == "id,fee\n1,2,3"
  compare(tab, "a 1", "b 1")
  expect tab.count(role(:alert)) == 0 and headline(tab) == "Match some columns"
}

test "a file can be opened in place of pasting" {
  set_time_limit(120s)  // This one needs Chromium, which is slow to start.
  tab = open_tab("/")
  tab.add_file("old.csv", "text/csv", "id,fee\n1,2.50".bytes)
  tab.add_file("ebcdic.dat", "text/plain", [0xc9, 0xc4, 0x6b])
  tab.drop_files("Old system’s output", ["ebcdic.dat"])
  expect tab.texts(role(:alert)) == ["That file isn’t UTF-8 text."]
  tab.drop_files("Old system’s output", ["old.csv"])
  expect tab.value("Old system’s output") == "id,fee\n1,2.50" and tab.count(role(:alert)) == 0
}

test "every screen fits a phone" {
  set_time_limit(120s)  // This one needs Chromium, which is slow to start.
  tab = open_tab("/")
  tab.resize(360, 740)
  expect not tab.overflows_horizontally(css("html"))
  compare(tab, old_bills, new_bills)
  approve(tab, "Knock-on effect in total")
  pick(tab, "Truncation in charge")
  for name in tabs {
    show(tab, name)
    expect not tab.overflows_horizontally(css("html"))
  }
}

test "the sample can be worked through to the defects that no habit explains" {
  set_time_limit(240s)
  tab = open_sample()
  expect headline(tab) == "2,112 unexplained"
  while tab.texts(css(".decision .primary")) == ["Approve"] { decide(tab, "Approve") }
  while tab.count(css(".decision")) > 0 { decide(tab, "Reject") }
  expect headline(tab) == "286 unexplained" and grains(tab, "unexplained") == 286

  show(tab, "Defects")
  counts = tab.texts(css(".facts div:first-child dd")).filter_map(count => count.to_int())
  expect counts.size == 8 and counts.sum() + 286 == 2112

  show(tab, "Unexplained")
  expect tab.texts(css(".profile b")) == [
    "tariff is FARM and region is EAST",
    "tariff is FARM and region is EAST",
    "region is NORTH and channel is BRANCH",
  ]
}

test "a session of random clicks and keys doesn't break the page" {
  set_time_limit(240s)
  open_bills().run_random_steps(80)
}

test "all nine of the sample's heaps fit at 1,280 pixels" {
  set_time_limit(240s)
  tab = open_sample()
  for width in [1280, 1260] {  // A scroll bar may take some of the window.
    tab.resize(width, 800)
    expect tab.count(css(".heaps li")) == 9 and not tab.overflows_horizontally(css("html, .heaps"))
  }
}
