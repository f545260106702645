import random
import ../results/defects
import ../rules/amount { Amount }
import ../rules/ledger
import ../testing/damage { dollars }
import ../testing/runs { at_its_best, run_of }
import ../words

type Percent = Int where 0 <= it <= 100

// A run of bills with two columns that most of them don't use. The total adds `adj`, and adds or
// subtracts `extra`. The new system loses the sign of `adj`, and that carries into the total.
data Billing { seed: u16, unused_percent: Percent, is_extra_subtracted: Bool, is_adj_first: Bool }

// `unused` is what each system writes in a cell that has no amount.
fn Billing.analyzed(self, size: Int, unused: Both<Text>) -> Analysis {
  var rng = random.new(@seed)
  header = if @is_adj_first { "acct,adj,charge,tax" } else { "acct,charge,tax,adj" }
  var outputs = List<Text>.filled(2, "{header},extra,total")
  for at in 0..size {
    (charge, tax) = (rng.between(100_00, 900_00), rng.between(1_00, 50_00))

    // The first four bills use both columns, and two of them have a sign to lose.
    amounts = List.filled_by(2, _ => {
      is_used = at < 4 or rng.below(100) >= @unused_percent
      if is_used {
        rng.between(1_00, 40_00) * (if at % 2 == 0 { -1 } else { 1 })
      } else {
        0
      }
    })

    for i, empty in [unused.legacy, unused.replacement] {
      (adj, extra) = (if i == 0 { amounts[0] } else { amounts[0].abs() }, amounts[1])
      total = charge + tax + adj + (if @is_extra_subtracted { -extra } else { extra })
      cells = [charge, tax, adj, extra, total].map(it => if it == 0 { empty } else { dollars(it) })
      order = if @is_adj_first { [2, 0, 1, 3, 4] } else { [0, 1, 2, 3, 4] }
      outputs[i].add(" {at + 1},{order.map(it => cells[it]).join(",")}")
    }
  }

  analyze(run_of(outputs[0], outputs[1]), Map())
}

// What the defect list says once the lost sign and every knock-on effect are approved. Any blanks
// that became zeros are left unexplained, so they'd show if they were taken for a cause.
fn defect_list(found: Analysis) -> List<Text> {
  approved = found.findings.map(at_its_best)
    .filter(it => it.habit.is_knock_on() or it.habit == :slip(:replacement, :sign_lost))
  defects.list(found.run, approved, ledger.tally(found.run, approved)).map(defect => {
    title = words.title(defect.explanation, found.run.columns)
    "{title}: {defect.cells.size} for, {defect.counterexamples.size} against, from {words.causes(defect.causes)}"
  })
}

const zeros: Both<Text> = Both { legacy: "0.00", replacement: "0.00" }

test "blanks in a sum give the formulas and the defects that zeros would" (
  billing: Billing,
  is_blank: Both<Bool>,
) {
  with_zeros = billing.analyzed(24, zeros)
  with_blanks = billing.analyzed(24, Both {
    legacy: if is_blank.legacy { "" } else { "0.00" },
    replacement: if is_blank.replacement { "" } else { "0.00" },
  })

  expect with_blanks.formulas == with_zeros.formulas
  expect defect_list(with_blanks) == defect_list(with_zeros)
}

test "on 2,000 bills, the lost sign is the cause however many are blank" {
  for unused_percent in [60, 100] {
    billing = Billing { seed: 1, unused_percent, is_extra_subtracted: true, is_adj_first: false }
    found = billing.analyzed(2000, Both { legacy: "", replacement: "" })
    lost = found.run.records.count(it => it.printed.legacy[3].starts_with("-"))
    expect defect_list(found) == [
      "Lost sign in adj: {lost} for, 0 against, from ",
      "Knock-on effect in total: {lost} for, 0 against, from D1",
    ]
  }
}

// The new system truncates the interest. `is_trimmed` is whether it prints 25.00 as 25, and 1.50
// as 1.5. Of the 200 accounts, all but one in `period` have the `usual` balance, in dollars.
fn interest_run(period: Int, usual: Int, is_trimmed: Bool) -> Analysis {
  var outputs = List<Text>.filled(2, "id,balance,rate,interest")
  for id in 1..=200 {
    balance = if id % period == 0 { 100_07 + 137 * id } else { usual * 100 }
    rate = if id % period == 0 { 151 + id } else { 200 }
    inputs = " {id},{dollars(balance)},0.0{rate}"
    outputs[0].add("{inputs},{dollars((balance * rate + 5000) / 10_000)}")
    outputs[1].add(
      "{inputs},{Amount.of(balance * rate / 10_000, 2).plain(if is_trimmed { 0 } else { 2 })}"
    )
  }

  var given = Map<Size, Formula?>()
  given[3] = Formula.column(1).then(:multiply, :column(2))
  analyze(run_of(outputs[0], outputs[1]), given)
}

// The finding that reproduces the most, and how much it leaves.
fn best_finding(found: Analysis) -> Text {
  best = found.findings.max_by(it => it.reproduced.size) else return "nothing"
  left = found.run.mismatches.size - best.reproduced.size
  "{words.sentence(best.habit, found.run.columns)} {best.scopes[0].inside.others} against, {left} left"
}

test "truncation is found in a column that's nearly all zeros, printed as 0" {
  expect best_finding(interest_run(20, 0, true))
    == "In working out balance × rate to 2 places, the old system rounds half up and the new one truncates. 0 against, 0 left"
}

type Period = Int where 1 <= it <= 60
type Tens = Int where 0 <= it <= 50

test "dropping the zeros after the point doesn't change the best explanation" (
  period: Period,
  usual: Tens,
) {
  expect best_finding(interest_run(period, usual * 10, true))
    == best_finding(interest_run(period, usual * 10, false))
}

test "nor does it hide a rounded amount among whole ones" {
  whole = List.filled_by(20, id => "{id},25").join(" ")
  found = analyze(run_of("id,fee {whole} 20,12.349", "id,fee {whole} 20,12.34"), Map())
  expect best_finding(found) == "The new system truncates to 2 places. 0 against, 0 left"
}
