// What the page and the defect list say about how the records were paired.
import test_tabs { BrowserTab, css, wait }
import ../testing/scenes {
  all_clears, approve, headline, open_with, reload, rerun, set_columns, show, summary,
}

with test_tabs

const caution = "Pairing by paid is a guess, and differences in paid wouldn’t show as mismatches."

// Two payments are swapped, and nothing else tells the records apart.
fn open_payments() -> BrowserTab {
  open_with("plan,paid A,10 A,20 A,30 A,40", "plan,paid A,20 A,10 A,30 A,40")
}

fn count(tab: BrowserTab) -> Text { tab.texts(css(".count .whole")).join("") }

test "a guessed identifier is called a guess, and each all-clear says what it could hide" {
  tab = open_payments()
  expect count(tab) == "of 0 mismatches in 4 records, paired by paid (a guess)"
  expect summary(tab).starts_with("- Records were paired by paid (a guess)\n  - {caution}\n")
  expect all_clears(tab) == [
    "Every record that was paired has the same values in both outputs.",
    caution,
    "Nothing is unexplained. {caution}",
    "No column of numbers differs. {caution}",
  ]
}

test "so does the all-clear that comes once every mismatch is explained" {
  tab = open_with("paid,fee 10,-1.37 20,2.37", "paid,fee 10,1.37 20,2.37")
  expect summary(tab).contains("(a guess)") and not summary(tab).contains(caution)
  approve(tab, "Lost sign in fee")
  expect tab.is_visible("Every mismatch is explained") and tab.is_visible(caution)
  expect summary(tab).contains(caution)
}

test "Compare again makes the identifier hers, also after a reload" {
  tab = open_payments()
  set_columns(tab, [])
  if each(false, true) {
    wait(1s)
    reload(tab)
  }

  expect count(tab) == "of 0 mismatches in 4 records, paired by paid"
  expect summary(tab).starts_with("- Records were paired by paid\n")
  expect not (all_clears(tab) + [tab.screen(), summary(tab)]).any(it => it.contains("guess"))
}

test "once that column is compared, the records are paired in order" {
  tab = open_payments()
  set_columns(tab, [("Use of paid", "Compare as numbers")])
  expect headline(tab) == "2 unexplained"
  expect count(tab) == "of 2 mismatches in 4 records, paired in order"
  expect summary(tab).starts_with("- Records were paired in order\n")
}

// What a column has in it. The new system swaps the first two values of any that differ.
table Content | first: Str | second: Str {
  whole       | "10"       | "20"
  cents       | "1.10"     | "2.20"
  names       | "Ann"      | "Bo"
  same        | "A"        | "A"
  blank       | ""         | ""
}

type Contents = List<Content> where 1 <= it.size <= 3
type Step = look | cancel | compare_again | choose_last | reload | rerun
type Steps = List<Step> where it.size <= 3

fn output(contents: [Content], is_swapped: Bool, has_one_record: Bool) -> Text {
  header = List.filled_by(contents.size, at => "c{at}").join(",")
  first = "{contents.map(it => it.first).join(",")},0.50"
  second = "{contents.map(it => it.second).join(",")},0.50"
  if has_one_record { return "{header},fee {first}" }
  if is_swapped { "{header},fee {second} {first}" } else { "{header},fee {first} {second}" }
}

test "the pairing is always named, and is called a guess until she has compared again" (
  contents: Contents,
  has_one_record: Bool,
  steps: Steps,
) {
  set_time_limit(480s)  // Each draw opens a page of its own.
  (legacy, replacement) =
    (output(contents, false, has_one_record), output(contents, true, has_one_record))
  tab = open_with(legacy, replacement)
  for step in steps {
    match step {
      :look => show(tab, "Totals")
      :cancel => {
        tab.click("Columns")
        tab.click("Cancel")
      }
      :compare_again => set_columns(tab, [])
      :choose_last => set_columns(tab, [("Use of c{contents.size - 1}", "Identifies the record")])
      :reload => reload(tab)
      :rerun => rerun(tab, legacy, replacement)
    }

    wait(1s)
  }

  tab.click("Columns")
  names = List
    .filled_by(contents.size, at => "c{at}")
    .filter(name => tab.value("Use of {name}") == "identifier")
  tab.click("Cancel")

  is_guess = not names.is_empty() and not steps.any(step => step is :compare_again | :choose_last)
  basis = if names.is_empty() { "in order" } else { "by {names.join(" and ")}" }
  said = "paired {basis}{if is_guess { " (a guess)" } else { "" }}"
  expect count(tab).ends_with(said) and summary(tab).contains("{said}\n")

  if headline(tab) == "0 unexplained" {
    warning = "differences in {names.join("")} wouldn’t show as mismatches"
    expect (all_clears(tab) + [summary(tab)]).count(it => it.contains(warning))
      == (if is_guess { 4 } else { 0 })
  }
}
