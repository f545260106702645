import ../testing/runs { run_of }
import ./amount { Amount }
import ./condition { Clause, Condition }

const lost = Explanation { column: 1, habit: :slip(:replacement, :sign_lost) }
const flipped = Explanation { column: 1, habit: :slip(:replacement, :sign_flipped) }

// Both explanations cover record 1, only a flip covers 2, neither covers 3, and 4 agrees.
fn signs() -> Run {
  run_of(
    "id,fee,tip 1,-1.5,-1.5 2,2.5,0 3,-3.5,0 4,-4.5,0",
    "id,fee,tip 1,1.5,1.5 2,-2.5,0 3,3.6,0 4,-4.5,0",
  )
}

fn summary(approved: [Explanation]) -> List<Text> {
  paired = signs()
  ledger = tally(paired, approved)
  (ledger.counted + [ledger.unexplained]).map(
    pile => pile.map(it => "{paired.columns[it.column].name}{it.record + 1}").join(" ")
  )
}

test "the first explanation to be approved gets a mismatch that two of them cover" {
  expect summary([]) == ["fee1 tip1 fee2 fee3"]
  expect summary([lost, flipped]) == ["fee1", "fee2", "tip1 fee3"]
  expect summary([flipped, lost]) == ["fee1 fee2", "", "tip1 fee3"]
  expect summary([lost, lost]) == ["fee1", "", "tip1 fee2 fee3"]
}

test "a condition reads the value from before the slip" {
  negative = Clause { column: 1, check: :compared(:below, :number(Amount.of(0))), kind: :number }
  narrowed = Explanation { ..flipped, condition: Condition { clauses: [negative] } }
  expect summary([narrowed]) == ["fee1", "tip1 fee2 fee3"]
  evidence = narrowed.evidence(signs())
  expect (evidence.reproduced, evidence.counterexamples) == ([0], [2, 3])
}

test "only two numbers within their own column's tolerance are tolerated, in exact decimals" {
  paired = run_of(
    "id,fee,tip 1,1.10,1.10 2,0.005,0 3,1.00,0 4,,0 5,*****,0 6,7.00,0",
    "id,fee,tip 1,1.09,1.09 2,-0.005,0 3,0.989999999999999999,0 4,0.00,0 5,0.00,0 6,7.01,0",
    tolerances: [("fee", "0.01")],
  )

  ledger = tally(paired, [])
  expect ledger.tolerated.map(it => (it.record + 1, it.column)) == [(1, 1), (2, 1), (6, 1)]
  expect ledger.unexplained.map(it => (it.record + 1, it.column))
    == [(1, 2), (3, 1), (4, 1), (5, 1)]
  expect ledger.untaken == paired.mismatches
}

test "a defect takes its mismatches, however small" {
  paired = run_of("id,fee 1,-0.005 2,1.00", "id,fee 1,0.005 2,1.01", tolerances: [("fee", "0.01")])
  ledger = tally(paired, [lost])
  expect ledger.counted == [paired.mismatches[..1]] and ledger.tolerated == paired.mismatches[1..]
  expect ledger.unexplained.is_empty()
}
