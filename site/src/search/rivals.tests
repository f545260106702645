// Which is proposed, of the habits that take the same mismatches.
import ../rules/amount { Amount, Rounding }
import ../rules/condition { Condition }
import ../rules/formula { Formula }
import ../rules/ledger
import ../rules/review { Review }
import ../rules/rounding { Mode }
import ../rules/run { Side }
import ../testing/damage { Damage, dollars }
import ../testing/runs { at_its_best, proposed, run_of }
import ../words
import ./analysis { Analysis }

// How each system rounds plan A's charges, and how both round plan B's.
data Plans { a: Both<Mode>, b: Mode }

// Usage is the id, and the plan is A if 3 divides it.
fn charges(size: Int, plans: Plans, rate: Int = 1437) -> Run {
  outputs = [plans.a.legacy, plans.a.replacement].map(mode_of_a => {
    var text = "id,plan,usage,rate,charge"
    for id in 1..=size {
      (plan, mode) = if id % 3 == 0 { ("A", mode_of_a) } else { ("B", plans.b) }
      charge = Amount.of(rounding.divide(id * rate, 100, mode), 2)
      text.add(" {id},{plan},{id},{Amount.of(rate, 4).plain(4)},{charge.plain(2)}")
    }

    text
  })

  run_of(outputs[0], outputs[1])
}

fn truncating(mode: Mode) -> Plans {
  Plans { a: Both { legacy: mode, replacement: :truncate }, b: mode }
}

fn first_proposal(paired: Run) -> Text {
  found = analysis.analyze(paired, Map())
  first = proposed(found)[0]
  sentence = words.sentence(found.findings[first.finding].habit, paired.columns)
  counts = first.scope.inside
  "{sentence} Where {first.scope.condition.write(paired.columns)}, {counts.hits} for and {counts.others} against."
}

const half_even_in_a = "In working out usage × rate to 2 places, the old system rounds half-even and the new one truncates. Where plan is A, 99 for and 0 against."

test "an old system that rounds half-even is said to, however many records there are" {
  expect first_proposal(charges(600, truncating(:half_even))) == half_even_in_a
  for size in [499, 1000] {
    proposal = first_proposal(charges(size, truncating(:half_even)))
    expect proposal.contains(
      "the old system rounds half-even and the new one truncates. Where plan is A,"
    )
    expect proposal.ends_with(" 0 against.")
  }
}

test "one that rounds half up is said to" {
  expect first_proposal(charges(600, truncating(:half_up)))
    == half_even_in_a.replace("half-even", "half up").replace("99", "100")
}

test "so is one that only rounds half-even for the plan that goes wrong" {
  expect first_proposal(charges(600, Plans { ..truncating(:half_even), b: :half_up }))
    == half_even_in_a
}

// Under one condition: what a habit would take off the pile, and how many counterexamples it has.
fn figures(paired: Run, explanation: Explanation, pile: [Mismatch]) -> (List<Mismatch>, Int) {
  (
    pile.filter(cell => explanation.covers(paired, cell)),
    explanation.evidence(paired).counterexamples.size,
  )
}

// Whether one of these habits would take the same under the same condition, with less against it.
fn is_outdone(paired: Run, proposal: Explanation, rivals: [Habit], pile: [Mismatch]) -> Bool {
  (taken, against) = figures(paired, proposal, pile)
  against > 0 and rivals.any(habit => {
    (own, fewer) = figures(paired, Explanation { ..proposal, habit }, pile)
    own == taken and fewer < against
  })
}

fn explanations(found: Analysis, review: Review) -> List<Explanation> {
  proposed(found, review: review).map(it => it.explanation(found.findings))
}

const product = Formula.column(2).then(:multiply, :column(3))

// How many of one system's charges a method gets wrong, in the records that meet a condition.
fn misfits(paired: Run, condition: Condition, side: Side, method: Method) -> Int {
  paired.records.count(
    it => condition.holds(it.values.legacy)
      and method.result(product, it.values.on(side)) != it.value(side, 4)
  )
}

type Sixties = Int where 1 <= it <= 20
type Rate = Int where 1400 <= it <= 1450

test "whatever is planted, no roundings that fit the outputs as well have less against them" (
  sixties: Sixties,
  plans: Plans,
  rate: Rate,
) {
  set_time_limit(240s)  // A run has to be long for a few of its records to be passed over.
  paired = charges(60 * sixties, plans, rate: rate)
  found = analysis.analyze(paired, Map.of([Size(4)], column => (column, some(product))))
  first = explanations(found, Review {}).first() else return
  :calculation(_, methods) = first.habit else return
  fitting = Side.all.map(side => {
    limit = misfits(paired, first.condition, side, methods.on(side))
    Mode.all
      .map(mode => Method { rounding: Rounding { places: 2, mode } })
      .filter(method => misfits(paired, first.condition, side, method) <= limit)
  })

  rivals = fitting[0].flat_map(
    legacy => fitting[1].map(replacement => Habit.calculation(product, Both {
      legacy,
      replacement,
    }))
  )
  expect not is_outdone(paired, first, rivals, paired.mismatches)

  // If either system rounds all of its charges in one way, one habit reproduces every mismatch.
  if plans.b == plans.a.legacy or plans.b == plans.a.replacement {
    expect found.findings.any(it => it.sightings.size == paired.mismatches.size)
  }
}

type Times = Int where 1 <= it <= 12

table Fee | cents: Int {
  credit  | -1237
  refund  | -1281
  small   | 37
  charge  | 1281
}

// Some bills that are all alike.
data Batch { is_plan_a: Bool, fee: Fee, damage: Damage, size: Times }
  where damage is not (:tenfold | :off_by_a_cent | :blanked)

type Batches = List<Batch> where 1 <= it.size <= 8

fn fees(batches: [Batch]) -> Run {
  var legacy = "id,plan,fee", replacement = "id,plan,fee"
  for at, batch in batches {
    for i in 0..batch.size {
      start = " {at}x{i},{if batch.is_plan_a { "A" } else { "B" }}"
      legacy.add("{start},{dollars(batch.fee.cents)}")
      replacement.add("{start},{dollars(batch.damage.done_to(batch.fee.cents))}")
    }
  }

  run_of(legacy, replacement)
}

test "whatever she has decided, no proposal has a rival that's undecided and has less against it" (
  batches: Batches,
  approvals: List<Bool>,
) {
  paired = fees(batches)
  found = analysis.analyze(paired, Map())
  var review = Review {}, rivals = candidates.habits_for(paired, 2, none)
  for is_approved in approvals + [true] {
    pile = ledger.tally(paired, review.approved).untaken
    queued = explanations(found, review)
    expect queued.all(it => not is_outdone(paired, it, rivals, pile))
    next = queued.first() else return
    if is_approved { review.approve(next) } else { review.reject(next) }

    // A decision also goes for the habits that were listed under it, or left out for it.
    rivals =
      found.findings.filter(it => not review.has_decided(at_its_best(it))).map(it => it.habit)
  }
}
