import test_tabs { BrowserTab, css, role, wait }
import ../testing/scenes {
  add_clause, approve, decide, headline, open_bills, open_with, pick, queued, reload, rows,
  set_columns, show,
}

with test_tabs

// Twenty negative fees, from -1.37 down. The ten on plan A, which have even ids, lose their sign.
fn open_fees() -> BrowserTab {
  legacy = List.filled_by(20, i => "{i},{if i % 2 == 0 { "A" } else { "B" }},-{i + 1}.37")
  replacement = legacy.map(line => line.replace("A,-", "A,"))
  open_with("id,plan,fee {legacy.join(" ")}", "id,plan,fee {replacement.join(" ")}")
}

test "choosing a wider condition brings up its counterexamples" {
  tab = open_fees()
  expect tab.is_checked("plan is A") and tab.is_visible("No counterexamples.")
  expect tab.texts(css(".tally")) == ["10 for, 0 against", "10 for, 10 against"]
  expect tab.texts(css(".profile"))
    == ["Most common where plan is A: all 10 such records, and none of 10 others."]
  tab.click("any record")
  expect tab.is_visible("10 counterexamples")
    and tab.is_visible("New system · Doubtful: 10 counterexamples")
  expect rows(tab, ".against")[0] == "1 | −2.37 → 2.37 | −2.37 | −2.37 | The systems agree"
}

test "the condition that's showing is the one that's approved" {
  tab = open_fees()
  tab.click("Adjust")
  add_clause(tab, "fee", "≥", "-5.37")
  expect tab.is_checked("plan is A and fee ≥ −5.37")
    and tab.texts(css(".tally"))[2] == "3 for, 0 against"
  tab.click("Remove plan is A")
  expect tab.is_checked("fee ≥ −5.37") and tab.texts(css(".tally"))[2] == "3 for, 2 against"
  decide(tab, "Approve anyway")
  expect headline(tab) == "7 unexplained"
}

test "a clause that makes no sense is refused, and one that leaves nothing can't be approved" {
  tab = open_fees()
  tab.click("Adjust")
  add_clause(tab, "fee", "is", "lots")
  expect tab.texts(role(:alert)) == ["“lots” isn’t a number."]
  add_clause(tab, "plan", "<", "B")
  expect tab.texts(role(:alert)) == ["Only numbers and dates can be compared with <."]
  add_clause(tab, "plan", "isn’t", "A or blank")
  expect tab.count(role(:alert)) == 0 and tab.is_disabled("Approve")
  expect not tab.has_text(css(".against"), "No counterexamples")
}

test "thin evidence is pointed out, and so are habits that fit just as well" {
  tab = open_bills()
  expect tab.texts(css(".alert"))
    == ["This rests on just one pair of values, −0.50 and 0.50, so it may be a coincidence."]
  pick(tab, "Truncation in charge")
  expect tab.count(css(".alert")) == 0

  // No charge is negative or a tie, so one more mode fits the new system, and three the old.
  tab.click("4 other habits fit these outputs just as well")
  expect tab.has_text(css(".lookalikes li"), "the new one rounds toward −∞.")
}

test "a condition's bar, and the records that it leaves out, are to scale" {
  // Twelve fees on plan A lose their sign, and just one of the 28 on plan B.
  legacy = List.filled_by(40, i => "{i},{if i % 10 < 3 { "A" } else { "B" }},-{i + 1}.37")
  replacement = legacy.map(line => line.replace("A,-", "A,").replace("25,B,-", "25,B,"))
  tab = open_with("id,plan,fee {legacy.join(" ")}", "id,plan,fee {replacement.join(" ")}")
  expect tab.texts(css(".profile"))
    == ["Most common where plan is A: all 12 such records, and 1 of 28 others."]
  expect tab.texts(css(".tally")) == ["12 for, 0 against", "13 for, 27 against"]
  expect (tab.attribute(css(".scope:last-child .hits"), "style") else "").contains("32.5%")
  expect (tab.attribute(css(".scope:last-child .others"), "style") else "").contains("67.5%")
}

// She gives the lost sign a condition of her own, and the truncation is also in the queue.
fn open_adjusted() -> BrowserTab {
  tab = open_bills()
  tab.click("Adjust")
  add_clause(tab, "usage", "≥", "15")
  tab
}

test "a condition that she built is still there after a look at another explanation" {
  tab = open_adjusted()
  pick(tab, "Truncation in charge")
  pick(tab, "Lost sign in credit")
  expect tab.texts(css(".scope .wording")) == ["any record", "usage ≥ 15"]
    and tab.is_checked("usage ≥ 15")
}

type Errand = same_item | other_tab | other_decided | undone | reopened | reopened_after_reload

test "an explanation comes back with the condition that she last gave it" {
  set_time_limit(120s)  // Each errand opens a page of its own.
  tab = open_adjusted()
  errand = Errand.all[each(0..Errand.all.size)]
  if errand is :undone | :reopened | :reopened_after_reload { decide(tab, "Approve") }
  match errand {
    :same_item => {}
    :other_tab => show(tab, "Totals")
    :other_decided => approve(tab, "Truncation in charge")
    :undone => {
      pick(tab, "Truncation in charge")
      tab.click("Undo")
    }
    :reopened | :reopened_after_reload => {
      if errand == :reopened_after_reload { reload(tab) }

      show(tab, "Defects")
      tab.click("Reopen Lost sign in credit")
    }
  }

  show(tab, "Review")
  pick(tab, "Lost sign in credit")
  expect tab.texts(css(".scope .wording")).has("usage ≥ 15") and tab.is_checked("usage ≥ 15")
}

// Eight negative fees, from -1.37 down. The four on plan A, which have odd ids, lose their sign.
fn open_eight_fees() -> BrowserTab {
  legacy =
    "id,plan,fee 1,A,-1.37 2,B,-2.37 3,A,-3.37 4,B,-4.37 5,A,-5.37 6,B,-6.37 7,A,-7.37 8,B,-8.37"
  open_with(legacy, legacy.replace("A,-", "A,"))
}

// Each condition that she can choose, with its figures.
fn choices(tab: BrowserTab) -> List<Text> {
  tab.texts(css(".scope :is(.wording, .tally)")).chunks(2).map(parts => parts.join(": "))
}

test "a condition that she built is still a choice after she has chosen another" {
  tab = open_eight_fees()
  tab.click("Adjust")
  add_clause(tab, "fee", "≥", "-3.37")
  tab.click("any record")
  listed: List<Text> = [
    "plan is A: 4 for, 0 against",
    "any record: 4 for, 4 against",
    "plan is A and fee ≥ −3.37: 2 for, 0 against",
  ]
  expect choices(tab) == listed and tab.is_checked("any record")

  show(tab, "Totals")
  show(tab, "Review")
  expect choices(tab) == listed
  tab.click("plan is A and fee ≥ −3.37")
  decide(tab, "Approve")
  expect headline(tab) == "2 unexplained"
}

// The conditions that two clauses make. The page offers the two that have no limit.
table Built | has_plan: Bool | has_limit: Bool | wording: Str                | figures: Str {
  plan      | true           | false           | "plan is A"                 | "4 for, 0 against"
  neither   | false          | false           | "any record"                | "4 for, 4 against"
  limit     | false          | true            | "fee ≥ −3.37"               | "2 for, 1 against"
  both      | true           | true            | "plan is A and fee ≥ −3.37" | "2 for, 0 against"
}

fn built_of(has_plan: Bool, has_limit: Bool) -> Built {
  Built.all.first_where(it => it.has_plan == has_plan and it.has_limit == has_limit)
    else panic("all four are listed")
}

type Move =
  | switch_plan
  | switch_limit
  | choose_plan
  | choose_any
  | choose_own
  | look_away
  | undo
  | reload
  | reopen_after_reload

type Moves = List<Move> where it.size <= 4

// Adds the clause, or removes it if it's there.
fn switch_clause(tab: BrowserTab, column: Str, relation: Str, value: Str) {
  if not tab.is_visible("Add") { tab.click("Adjust") }
  remove = "Remove {column} {relation} {value.replace("-", "−")}"
  if tab.is_visible(remove) { tab.click(remove) } else { add_clause(tab, column, relation, value) }
}

test "whatever she does, her choices are the page's and the last one that she built, once each" (
  moves: Moves,
) {
  set_time_limit(480s)  // Each draw opens a page of its own.
  tab = open_eight_fees()
  var chosen = Built.plan, own = Built.plan
  for move in [Move.switch_limit] + moves {
    match move {
      :switch_plan => {
        switch_clause(tab, "plan", "is", "A")
        own = built_of(not chosen.has_plan, chosen.has_limit)
        chosen = own
      }
      :switch_limit => {
        switch_clause(tab, "fee", "≥", "-3.37")
        own = built_of(chosen.has_plan, not chosen.has_limit)
        chosen = own
      }
      :choose_plan | :choose_any | :choose_own => {
        chosen = if move == :choose_own { own } else { built_of(move == :choose_plan, false) }
        tab.click(chosen.wording)
      }
      :look_away => show(tab, "Totals")
      :undo => {
        decide(tab, css(".decision .primary"))
        tab.click("Undo")
      }
      :reload => {
        reload(tab)
        (chosen, own) = (:plan, :plan)
      }
      :reopen_after_reload => {
        decide(tab, css(".decision .primary"))
        reload(tab)
        show(tab, "Defects")
        tab.click("Reopen Lost sign in fee")
        own = chosen
      }
    }

    wait(1s)
    show(tab, "Review")
    listed = Built.all.filter(it => not it.has_limit or it == own)
    expect choices(tab) == listed.map(it => "{it.wording}: {it.figures}")
    expect tab.is_checked(chosen.wording)
  }
}

test "one of the page's conditions is listed once, though she builds it in another order" {
  plans = ["A", "B", "C", "D"]
  legacy = "id,plan,fee " + List.filled_by(40, i => "{i},{plans[i % 4]},-{i + 1}.37").join(" ")
  tab = open_with(legacy, legacy.replace("A,-", "A,").replace("B,-", "B,"))
  listed = choices(tab)
  expect listed[0] == "plan is A or B: 20 for, 0 against"
  tab.click("any record")
  tab.click("Adjust")
  add_clause(tab, "plan", "is", "B or A")
  expect choices(tab) == listed and tab.is_checked("plan is A or B")
}

test "each explanation keeps its own built condition, until there's a new comparison" {
  tab = open_adjusted()
  tab.click("any record")
  pick(tab, "Truncation in charge")
  expect tab.texts(css(".scope .wording")) == ["any record"]
  pick(tab, "Lost sign in credit")
  expect tab.texts(css(".scope .wording")) == ["any record", "usage ≥ 15"]
  set_columns(tab, [])
  expect tab.texts(css(".scope .wording")) == ["any record"]
}

// The search only finds "plan is B" for a flipped sign, which has far more against it elsewhere.
fn open_rivals() -> BrowserTab {
  var legacy = "id,plan,fee", replacement = "id,plan,fee"
  for at, (count, before, after) in [
    (2, "B,-12.81", "B,0.00"),
    (3, "B,0.37", "B,0.37"),
    (3, "B,-12.81", "B,12.81"),
    (5, "A,-12.81", "A,-12.81"),
    (4, "A,0.37", "A,0.37"),
  ] {
    for i in 0..count {
      legacy.add(" {at}x{i},{before}")
      replacement.add(" {at}x{i},{after}")
    }
  }

  open_with(legacy, replacement)
}

test "a habit is proposed under a worse one's condition, if it has less against it there" {
  tab = open_rivals()
  expect queued(tab) == ["Lost sign in fee", "Negative set to zero in fee"]
  expect choices(tab) == ["plan is B: 3 for, 2 against", "any record: 3 for, 7 against"]
  expect tab.is_checked("plan is B")
  pick(tab, "Negative set to zero in fee")
  expect tab.texts(css(".queue .strength"))[0] == "New system · Doubtful: 2 counterexamples"

  // The worse one comes forward once this is rejected.
  pick(tab, "Lost sign in fee")
  decide(tab, "Reject")
  expect queued(tab)[0] == "Flipped sign in fee"
  expect choices(tab)[0] == "plan is B: 3 for, 3 against"
}

test "such a habit is approved under that condition, and has it again when it's reopened" {
  tab = open_rivals()
  approve(tab, "Lost sign in fee")
  reload(tab)
  show(tab, "Defects")
  expect tab.texts(css(".defect .where")) == ["Only where plan is B."]
  expect tab.texts(css(".facts dd"))[..3] == ["3", "2", "+76.86"]

  tab.click("Reopen Lost sign in fee")
  show(tab, "Review")
  expect queued(tab)[0] == "Lost sign in fee" and tab.is_checked("plan is B")
  expect choices(tab) == ["plan is B: 3 for, 2 against", "any record: 3 for, 7 against"]
}
