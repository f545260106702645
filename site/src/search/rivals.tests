// Which is proposed, of the habits that take the same mismatches.
import ../helpers { run_of }
import ../rules/amount { Amount }
import ../rules/review { Review }
import ../rules/rounding { Mode }
import ../rules/run { Both, Run }
import ../words
import ./analysis
import ./queue

// How each system rounds plan A's charges, and how both round plan B's.
data Plans { a: Both<Mode>, b: Mode }

// Usage is the id, and the plan is A if 3 divides it.
fn charges(size: Int, plans: Plans, rate: Int = 1437) -> Run {
  outputs = [plans.a.legacy, plans.a.replacement].map(mode_of_a => {
    var text = "id,plan,usage,rate,charge"
    for id in 1..=size {
      (plan, mode) = if id % 3 == 0 { ("A", mode_of_a) } else { ("B", plans.b) }
      charge = Amount.of(rounding.divide(id * rate, 100, mode), 2)
      text.add(" {id},{plan},{id},{Amount.of(rate, 4).plain(4)},{charge.plain(2)}")
    }

    text
  })

  run_of(outputs[0], outputs[1])
}

fn truncating(mode: Mode) -> Plans {
  Plans { a: Both { legacy: mode, replacement: :truncate }, b: mode }
}

fn first_proposal(paired: Run) -> Text {
  found = analysis.analyze(paired, Map())
  finding = found.findings[queue.proposals(found.findings, Review {}, paired.mismatches)[0].finding]
  sentence = words.sentence(finding.explanation.habit, paired.columns)
  "{sentence} Where {finding.explanation.condition.write(paired.columns)}, {finding.counts().hits} for and {finding.counts().others} against."
}

const half_even_in_a = "In working out usage × rate to 2 places, the old system rounds half-even and the new one truncates. Where plan is A, 99 for and 0 against."

test "an old system that rounds half-even is said to, however many records there are" {
  expect first_proposal(charges(600, truncating(:half_even))) == half_even_in_a
  for size in [499, 1000] {
    proposal = first_proposal(charges(size, truncating(:half_even)))
    expect proposal.contains(
      "the old system rounds half-even and the new one truncates. Where plan is A,"
    )
    expect proposal.ends_with(" 0 against.")
  }
}

test "one that rounds half up is said to" {
  expect first_proposal(charges(600, truncating(:half_up)))
    == half_even_in_a.replace("half-even", "half up").replace("99", "100")
}

test "so is one that only rounds half-even for the plan that goes wrong" {
  expect first_proposal(charges(600, Plans { ..truncating(:half_even), b: :half_up }))
    == half_even_in_a
}
