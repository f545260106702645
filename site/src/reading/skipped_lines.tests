// What the page and the defect list say about the lines that were skipped.
import test_tabs { BrowserTab, css, open_tab, role }
import ../testing/scenes { press_compare, reload, show, summary, tabs }

with test_tabs

const top = "Lines to skip at the top of the old output"
const bottom = "Lines to skip at the bottom of the old output"

fn open_skipping(at_bottom: Str) -> BrowserTab {
  tab = open_tab("/")
  tab.type("Old system’s output", "BILLING RUN 42\nid,fee\n1,1.00\n2,2.00\n3,3.00\n\n\n")
  tab.type("New system’s output", "id,fee\n1,1.00\n2,2.00")
  tab.type(top, "1")
  tab.type(bottom, at_bottom)
  press_compare(tab)
  tab
}

// What shows beside the count of mismatches.
fn notice(tab: BrowserTab) -> List<Text> { tab.texts(css(".count .skipped summary")) }

test "skipped lines are counted on every tab and in the defect list, and can be read" {
  tab = open_skipping("1")
  note = "2 lines of the old output were skipped"
  expect tab.is_visible("of 0 mismatches in 2 records, paired by id (a guess)")
  expect tab.is_visible("Unpaired 0") and summary(tab).contains("\n- {note}\n")
  for name in tabs {
    show(tab, name)
    expect notice(tab) == [note]
  }

  tab.click(note)
  expect tab.texts(css(".skipped pre")) == ["Line 1: BILLING RUN 42 Line 5: 3,3.00"]
}

test "skipping every record is refused" {
  tab = open_skipping("3")
  expect tab.texts(role(:alert)) == ["There's a header, but no record is left after skipping."]
}

test "each output has its own skips, which outlast a reload, and an empty field skips nothing" {
  tab = open_skipping("1")
  reload(tab)
  tab.click("Outputs")
  expect tab.value(top) == "1" and tab.value(bottom) == "1"
  tab.type(bottom, "")
  tab.type("Lines to skip at the bottom of the new output", "1")
  press_compare(tab)
  notes: List<Text> = [
    "1 line of the old output was skipped",
    "1 line of the new output was skipped",
  ]
  expect notice(tab) == notes and summary(tab).contains("\n- {notes.join("\n- ")}\n")
  expect tab.is_visible("Unpaired 2")
}

test "a count that isn't a whole number isn't taken for none" {
  tab = open_skipping(each("-1", "1.5", "two"))
  expect tab.count(css(".workspace")) == 0 and tab.is_focused(bottom)
}
