// The steps and questions that the page tests share.
import csv
import test_tabs { BrowserTab, becomes_true, css, open_tab, wait }
import ./bills { new_bills, old_bills }
import ./runs { lines }

pub fn compare(tab: BrowserTab, legacy: Str, replacement: Str) {
  tab.type("Old system’s output", lines(legacy))
  tab.type("New system’s output", lines(replacement))
  press_compare(tab)
}

pub fn press_compare(tab: BrowserTab) {
  tab.click("Compare")
  settle(tab)
}

pub fn rerun(tab: BrowserTab, legacy: Str, replacement: Str) {
  tab.click("Outputs")
  compare(tab, legacy, replacement)
}

pub fn reload(tab: BrowserTab) {
  tab.reload()
  settle(tab)
}

pub fn start_over(tab: BrowserTab) {
  tab.click("Start over")
  tab.click("Erase")
}

// Waits for the worker to finish.
pub fn settle(tab: BrowserTab) {
  expect becomes_true(60s, () => tab.count(css(".spinner")) == 0)
}

pub fn open_with(legacy: Str, replacement: Str) -> BrowserTab {
  tab = open_tab("/")
  compare(tab, legacy, replacement)
  tab
}

pub fn open_bills() -> BrowserTab { open_with(old_bills, new_bills) }

pub fn open_sample() -> BrowserTab {
  tab = open_tab("/")
  tab.click("Try a sample of 4,000 bills")
  settle(tab)
  tab
}

// Another tab in the same browser, which opens the run that's been saved.
pub fn open_second_tab() -> BrowserTab {
  wait(1s)
  tab = open_tab("/")
  settle(tab)
  tab
}

// Fills in some fields under Columns, which are given by their labels.
pub fn set_columns(tab: BrowserTab, fields: [(Text, Text)]) {
  tab.click("Columns")
  for (label, text) in fields { tab.type(label, text) }
  tab.click("Compare again")
  settle(tab)
}

// The form under Adjust has to be open.
pub fn add_clause(tab: BrowserTab, column: Str, relation: Str, value: Str) {
  tab.type("Column", column)
  tab.type("Relation", relation)
  tab.type("Value", value)
  tab.click("Add")
}

pub fn queued(tab: BrowserTab) -> List<Text> { tab.texts(css(".queue .title")) }

pub fn headline(tab: BrowserTab) -> Text { tab.texts(css("h1")).join("") }

// How many grains are drawn in one tone.
pub fn grains(tab: BrowserTab, tone: Str) -> Int {
  var count = 0
  for heap in 1..=tab.count(css(".heaps li")) {
    for layer in 1..=tab.count(css(".heaps li:nth-child({heap}) path")) {
      path = ".heaps li:nth-child({heap}) path:nth-child({layer}).{tone}"
      if tab.count(css(path)) == 0 { continue }
      count += (tab.attribute(css(path), "d") else "").bytes.count(byte => byte == 'M')
    }
  }

  count
}

// Presses a button that decides, and waits until the next can be pressed.
pub fn decide(tab: BrowserTab, button: Str) {
  tab.click(button)
  wait(700ms)
}

// Each row of the table that's inside `within`, with bars between its cells.
pub fn rows(tab: BrowserTab, within: Str) -> List<Text> {
  width = tab.count(css("{within} thead th"))
  if width == 0 { return [] }
  tab.texts(css("{within} tbody td")).chunks(width).map(cells => cells.join(" | "))
}

pub const tabs = ["Review", "Defects", "Unexplained", "Totals", "Unpaired"]

pub fn show(tab: BrowserTab, name: Str) { tab.click(css("[role=tab]", showing: name)) }

pub fn pick(tab: BrowserTab, title: Str) { tab.click(css(".queue .title", text: title)) }

pub fn approve(tab: BrowserTab, title: Str) {
  show(tab, "Review")
  pick(tab, title)
  decide(tab, css(".decision .primary"))
}

pub fn download(tab: BrowserTab, item: Str) -> Text {
  tab.click("Download")
  tab.click(item)
  file = tab.downloads().last() else panic("nothing was downloaded")
  file.text().replace("\u{feff}", "").replace("\r\n", "\n").trim()
}

// The list at the top of the Markdown.
pub fn summary(tab: BrowserTab) -> Text {
  download(tab, "Defect list (Markdown)").split_text("\n\n").list()[1]
}

// What the Review, Unexplained and Totals tabs say when they have nothing to list.
pub fn all_clears(tab: BrowserTab) -> List<Text> {
  ["Review", "Unexplained", "Totals"].flat_map(name => {
    show(tab, name)
    tab.texts(css(".done p, .blank-slate"))
  })
}

// Each of the CSV's rows, as its record, its column and what has become of it.
pub fn statuses(tab: BrowserTab) -> List<Text> {
  csv.rows(download(tab, "Every mismatch (CSV)"), ',')[1..]
    .map(row => "{row[0]} {row[1]}: {row[6]}")
}
