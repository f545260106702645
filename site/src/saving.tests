// What's kept across a reload, a rerun and a second tab.
import test_tabs { BrowserTab, css, open_tab, wait }
import ./testing/bills { new_bills, old_bills }
import ./testing/scenes {
  approve, compare, decide, headline, open_bills, open_second_tab, open_with, queued, reload, rerun,
  set_columns, show, start_over,
}

with test_tabs

test "a reload brings back the outputs, the setup and the decisions" {
  tab = open_bills()
  set_columns(tab, [("Use of paid", "Leave out")])
  decide(tab, "Reject")
  approve(tab, "Truncation in charge")
  reload(tab)
  expect headline(tab) == "4 unexplained"
  expect queued(tab) == ["Knock-on effect in total"]
}

test "decisions carry over to a rerun, which shows what a fix has cleared" {
  tab = open_bills()
  approve(tab, "Lost sign in credit")
  approve(tab, "Truncation in charge")
  rerun(tab, old_bills, new_bills.replace("0.50,3.37", "-0.50,2.37"))
  expect headline(tab) == "4 unexplained"
  show(tab, "Defects")
  expect tab.texts(css(".facts div:first-child dd")) == ["0", "2"]
}

test "decisions aren't applied to other columns, and aren't lost either" {
  tab = open_bills()
  approve(tab, "Truncation in charge")
  rerun(tab, "id,fee 1,1.50", "id,fee 1,9.75")
  expect tab.is_visible("Defects 0")
  rerun(tab, old_bills, new_bills)
  expect tab.is_visible("Defects 1")
}

test "a paste that fails leaves the open run as it was" {
  tab = open_bills()
  rerun(tab, "", "")
  tab.click("Cancel")
  expect headline(tab) == "8 unexplained"
  tab.click("Outputs")
  expect tab.value("Old system’s output") == old_bills and tab.count(css(".alert")) == 0
}

test "starting over asks first, and then leaves nothing behind" {
  tab = open_bills()
  approve(tab, "Truncation in charge")
  tab.click("Start over")
  tab.click("Cancel")
  expect headline(tab) == "6 unexplained"
  start_over(tab)
  wait(1s)
  tab.reload()
  expect tab.value("Old system’s output") == ""
  compare(tab, old_bills, new_bills)
  expect headline(tab) == "8 unexplained"
}

test "two tabs share their decisions" {
  first = open_bills()
  second = open_second_tab()
  approve(first, "Truncation in charge")
  approve(second, "Lost sign in credit")
  expect headline(first) == "5 unexplained" and headline(second) == "5 unexplained"
}

test "the page still works when nothing can be saved" {
  tab = open_tab("/")
  tab.set_storage_full(true)
  compare(tab, old_bills, new_bills)
  approve(tab, "Truncation in charge")
  approve(tab, "Lost sign in credit")
  expect headline(tab) == "5 unexplained"
}

test "a decision about the longest formula that can be typed is saved" {
  tab = open_with("id,a,b 1,1.11,5.55", "id,a,b 1,1.12,5.56")
  set_columns(tab, [("Formula for b", "a+4.44" + "+0".repeat(197))])
  approve(tab, "Knock-on effect in b")
  reload(tab)
  expect headline(tab) == "1 unexplained"
}

fn open_with_formula() -> BrowserTab {
  tab = open_bills()
  set_columns(tab, [("Formula for total", "credit + charge"), ("Use of paid", "Leave out")])
  tab
}

fn expect_formula(tab: BrowserTab) {
  tab.click("Columns")
  expect tab.value("Formula for total") == "credit + charge"
    and tab.value("Use of paid") == "ignored"
  tab.click("Cancel")
}

test "setting up the columns of another run doesn't erase a typed formula" {
  set_time_limit(120s)  // It types out the bills twice.
  tab = open_with_formula()
  rerun(tab, "no,fee 1,1.50", "no,fee 1,9.75")
  set_columns(tab, [("Use of fee", "Compare as text")])
  rerun(tab, old_bills, new_bills)
  expect_formula(tab)
}

test "a rerun in a tab that was opened earlier doesn't erase a typed formula" {
  set_time_limit(120s)  // It types out the bills twice.
  first = open_bills()
  second = open_second_tab()
  set_columns(first, [("Formula for total", "credit + charge"), ("Use of paid", "Leave out")])
  wait(1s)
  rerun(second, old_bills, new_bills.replace("0.50,3.37", "-0.50,2.37"))
  wait(1s)
  reload(first)
  expect_formula(first)
}

type Detour = reload | other_run | same_name | left_out | identified | other_tab | erased_elsewhere

// Each ends with the bills open, and none unsays anything that she said about them.
fn Detour.go(self, tab: BrowserTab, other: BrowserTab) {
  match self {
    :reload => reload(tab)
    :other_run | :same_name => {
      rerun(tab, if self == :same_name { "no,total 1,5" } else { "no 1" }, "no,fee 1,9.75")
      set_columns(tab, [])

      // The formula doesn't fit this run's total, and it's for her to change it.
      if self == :same_name {
        expect tab.texts(css("dialog .alert"))
          == ["total: Expected a column's name or a number at “credit + charge”."]
        tab.click("Cancel")
      }

      rerun(tab, old_bills, new_bills)
    }
    :left_out | :identified => {
      use = if self == :left_out { "Leave out" } else { "Identifies the record" }
      set_columns(tab, [("Use of total", use)])
      set_columns(tab, [("Use of total", "Compare as numbers")])
    }
    :other_tab | :erased_elsewhere => {
      rerun(other, "no,fee 1,1.50", "no,fee 1,9.75")
      if self == :erased_elsewhere { start_over(other) }

      wait(1s)
      rerun(tab, old_bills, new_bills)
    }
  }

  wait(1s)
}

test "whatever comes in between, the run that was last compared is saved with all of its setup" {
  set_time_limit(240s)  // Each detour opens two pages of its own.
  tab = open_bills()
  other = open_second_tab()
  set_columns(tab, [("Formula for total", "credit + charge"), ("Use of paid", "Leave out")])
  wait(1s)
  Detour.all[each(0..Detour.all.size)].go(tab, other)
  Detour.reload.go(tab, other)
  expect headline(tab) == "6 unexplained"
  expect_formula(tab)
}

test "Undo can't take back a decision about another run" {
  tab = open_with("no,tip 1,-2.25", "no,tip 1,2.25")
  approve(tab, "Lost sign in tip")
  rerun(tab, "id,fee 1,-1.37", "id,fee 1,1.37")
  approve(tab, "Lost sign in fee")
  rerun(tab, "no,tip 1,-2.25", "no,tip 1,2.25")
  if tab.is_visible("Undo") { tab.click("Undo") }
  expect tab.is_visible("Defects 1")
}

test "Undo is offered just until its run is replaced or erased" {
  tab = open_with("id,fee 1,-1.37", "id,fee 1,1.37")
  decide(tab, each("Approve", "Reject"))
  show(tab, "Defects")
  tab.click("Outputs")
  tab.click("Cancel")
  expect tab.is_visible("Undo")
  match each("Outputs", "Columns", "Start over") {
    "Outputs" => rerun(tab, "no,tip 1,-2.25", "no,tip 1,2.25")
    "Columns" => set_columns(tab, [("Use of fee", "Leave out")])
    else => start_over(tab)
  }

  wait(1s)
  expect not tab.is_visible("Undo")
}

test "a saved run can be erased without waiting for it to open" {
  tab = open_bills()
  wait(1s)
  tab.reload()
  expect tab.is_visible("Testing explanations…") and tab.is_visible("Start over")
  start_over(tab)
  wait(1s)
  tab.reload()
  expect tab.value("Old system’s output") == ""
}

test "wherever the page waits for a saved run, or gives up on it, Start over is at hand" {
  tab = open_with("id,fee 1,-1.37", "id,fee 1,1.37")
  wait(1s)
  match each("reload", "columns", "unreadable") {
    "reload" => tab.reload()
    "columns" => {
      tab.click("Columns")
      tab.click("Compare again")
    }
    else => {
      saved = tab.stored_file("cases/latest") else panic("the run was saved")
      tab.store_file("cases/latest", saved.text().replace("1,1.37", "1,1,37").bytes)
      reload(tab)
      expect tab.is_visible("Line 2 has 3 cells, but the header has 2.")
    }
  }

  expect tab.count(css(".workspace")) == 0 and tab.is_visible("Start over")
}
