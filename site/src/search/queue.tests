import ../rules/formula { Formula }
import ../rules/ledger
import ../rules/run { Run }
import ../sample/billing
import ../sample/sample
import ../testing/damage { Damage, dollars }
import ../testing/runs { at_its_best, proposed, proposed_habits, run_of, sample_run }
import ../words
import ./analysis { Analysis }

fn headlines(found: Analysis, review: Review = Review {}) -> List<Text> {
  proposed(found, review: review).map(it => {
    finding = found.findings[it.finding]
    scope = it.scope.condition.write(found.run.columns)
    "{words.title(at_its_best(finding), found.run.columns)}: {scope}, {strength_of(it.scope.inside).name}"
  })
}

fn leading(paired: Run) -> Text { proposed_habits(paired).first() else "nothing" }

fn leading_for(legacy: Str, replacement: Str) -> Text {
  leading(run_of("id,x 1,{legacy}", "id,x 1,{replacement}"))
}

test "the sample's planted defects are proposed, and its coincidences are doubted" {
  expect headlines(analysis.analyze(sample_run(), Map())) == [
    "Truncation in charge: tariff is FARM or BUSINESS, airtight",
    "Two-digit year in contract_end: any record, airtight",
    "Lost sign in adjustment: tariff is SOLAR and channel is PAPER, airtight",
    "Text cut short in customer: any record, airtight",
    "Different rounding in tax: any record, airtight",
    "Overflow in billed_to_date: any record, airtight",
    "Knock-on effect in total: any record, airtight",
    "Knock-on effect in tax: any record, airtight",
    "Extra rounding in adjustment: tariff is FARM and region is EAST, doubtful",
    "Extra rounding in service_fee: tariff is FARM and region is EAST, doubtful",
    "Extra rounding in service_fee: tariff is FARM and region is EAST, doubtful",
  ]
}

test "approving the airtight ones leaves just the defects that no habit explains" {
  found = analysis.analyze(sample_run(), Map())
  var review = Review {}
  for proposal in proposed(found, review: review) {
    finding = found.findings[proposal.finding]
    if strength_of(finding.scopes[0].inside) == :airtight { review.approve(at_its_best(finding)) }
  }

  accounts = billing.invent_accounts(sample.size + 3)[2..]
  is_levied = accounts.map(it => it.tariff == :farm and it.region == :east)
  planted = found.run.mismatches.filter(it => match found.run.columns[it.column].name {
    "paid" => true
    "adjustment" | "service_fee" => is_levied[it.record]
    else => false
  })

  expect ledger.tally(found.run, review.approved).unexplained == planted
}

test "each kind of slip is recognized, on the side that has it" {
  expect leading_for("12.349", "12.34") == "1: The new system truncates to 2 places."
  expect leading_for("12.35", "12.345") == "1: The old system rounds half up to 2 places."
  expect leading_for("0.30", "0.30000000000000004")
    == "1: The old system rounds half up to 2 places."
  expect leading_for("5.25", "-5.25") == "1: The old system drops the minus sign."
  expect leading_for("-5.25", "0") == "1: The new system writes zero for a negative amount."
  expect leading_for("0.00", "") == "1: The old system writes zero for a blank."
  expect leading_for("2345.67", "12345.67")
    == "1: The old system keeps only 4 digits before the point."
  expect leading_for("12.34", "1234") == "1: The new system moves the point 2 places to the right."
  expect leading_for("2027-03-04", "2027-04-03") == "1: The new system swaps the day and the month."
  expect leading_for("03/04/27", "2027-03-04")
    == "1: The old system prints only two digits of the year."
  expect leading_for("ADA", "Ada") == "1: The old system writes in capitals."
  expect leading_for("00A1", "A1") == "1: The new system drops the zeros in front."
  expect leading_for("12.34", "56.78") == "nothing"
}

test "an unusual pivot is worked out from the years" {
  paired = run_of(
    "id,ends 1,2036-01-01 2,2037-01-01 3,2045-01-01",
    "id,ends 1,2036-01-01 2,1937-01-01 3,1945-01-01",
  )
  expect leading(paired)
    == "2: The new system keeps two digits of the year, and reads them as 1937 to 2036."
}

test "a rate that's shortened before it's used is recognized" {
  header = "id,usage,rate,charge"
  paired = run_of(
    "{header} 1,1000,0.1437,143.00 2,207,0.2219,45.75 3,50,0.1100,5.50",
    "{header} 1,1000,0.1437,143.70 2,207,0.2219,45.93 3,50,0.1100,5.50",
  )

  expect leading(paired)
    == "2: In working out usage × rate, the old system first truncates rate to 3 places, and then rounds half up to 2 places, while the new one rounds half up to 2 places."
}

test "the habits that are listed under any but a knock-on effect go with it if it's rejected" {
  found = analysis.analyze(run_of("id,fee 1,-1.37", "id,fee 1,1.37"), Map())
  [only] = found.findings else panic("every habit that fits is listed under the first")
  expect only.lookalikes.has(:slip(:replacement, :sign_flipped))
  expect headlines(found, review: Review { rejected: [at_its_best(only)] }).is_empty()
}

test "a rival comes forward when a better explanation is rejected" {
  found = analysis.analyze(run_of("id,fee 1,-1.37 2,2.48", "id,fee 1,1.37 2,-2.48"), Map())
  expect headlines(found) == ["Flipped sign in fee: any record, airtight"]
  var review = Review {}
  review.reject(proposed(found, review: review)[0].explanation(found.findings))
  expect headlines(found, review: review)
    == List<Text>.filled(2, "Lost sign in fee: any record, airtight")
}

// The new system damages the fee, and that may carry into the total.
data Bill { cents: i16, damage: Damage, is_carried: Bool }
  where damage is not (:rounded | :off_by_a_cent | :blanked)

type Bills = List<Bill> where 1 <= it.size <= 8

fn run_of_bills(bills: Bills) -> Run {
  var legacy = "id,fee,total", replacement = "id,fee,total"
  for id, bill in bills {
    (old_fee, new_fee) = (dollars(Int(bill.cents)), dollars(bill.damage.done_to(bill.cents)))
    legacy.add(" {id},{old_fee},{old_fee}")
    replacement.add(" {id},{new_fee},{if bill.is_carried { new_fee } else { old_fee }}")
  }

  run_of(legacy, replacement, treatments: [("id", :identifier)])
}

fn analyzed_with(paired: Run, fee: Formula?) -> Analysis {
  var given = Map<Size, Formula?>()
  given[1] = fee
  given[2] = none
  analysis.analyze(paired, given)
}

fn findings_proposed(found: Analysis, review: Review) -> List<Finding> {
  proposed(found, review: review).map(it => found.findings[it.finding])
}

test "with the knock-on effect rejected, the review goes as if the column had no formula" (
  bills: Bills,
  approvals: List<Bool>,
) {
  paired = run_of_bills(bills)
  (calculated, plain) = (analyzed_with(paired, :column(2)), analyzed_with(paired, none))
  knock_on = calculated.findings.first_where(it => it.habit.is_knock_on()) else return

  // Until then, it stands for the habits that are listed under it.
  in_fee = findings_proposed(calculated, Review {}).filter(it => it.column == 1)
  expect in_fee.all(it => not knock_on.lookalikes.has(it.habit))

  var review = Review { rejected: [at_its_best(knock_on)] }
  for is_approved in approvals + [true] {
    expected = findings_proposed(plain, review).map(it => (at_its_best(it), it.lookalikes))
    expect findings_proposed(calculated, review).map(it => (at_its_best(it), it.lookalikes))
      == expected
    (next, _) = expected.first() else return
    if is_approved { review.approve(next) } else { review.reject(next) }
  }
}
