// Counts each mismatch under the first approved explanation that covers it, or else as tolerated
// or unexplained.
import ./explanation { Explanation }
import ./run { Mismatch, Run }

// `counted` has a list for each explanation, in the order that they were approved.
pub type Ledger {
  pub readonly counted: List<List<Mismatch>>,
  // Those that no defect takes, whatever the tolerances. The next two lists divide them.
  pub readonly untaken: List<Mismatch>,
  pub readonly tolerated: List<Mismatch>,
  pub readonly unexplained: List<Mismatch>,
}
  // No mismatch is under two explanations, or is more than one of explained, tolerated and
  // unexplained.
  claim every i, counted in @counted {
    every mismatch in counted {
      not @unexplained.has(mismatch)
        and not @tolerated.has(mismatch)
        and every earlier in 0..i { not @counted[earlier].has(mismatch) }
    }
  }
  claim every mismatch in @tolerated { not @unexplained.has(mismatch) }

pub fn tally(run: Run, approved: [Explanation]) -> Ledger {
  claim result.counted.size == approved.size and is_fair(run, approved, result.counted)
  claim every mismatch: Mismatch {
    is_left = is_open(run, approved, approved.size, mismatch)
    result.untaken.has(mismatch) == is_left
      and result.tolerated.has(mismatch) == (is_left and is_close(run, mismatch))
      and result.unexplained.has(mismatch) == (is_left and not is_close(run, mismatch))
  }

  claim result.counted.sum(it => it.size) + result.tolerated.size + result.unexplained.size
    == run.mismatches.size

  // With no tolerance, the pile is all that the defects leave.
  claim if run.columns.all(column => column.tolerance is none) {
    result.tolerated.is_empty() and result.unexplained == result.untaken
  }

  var counted = List<List<Mismatch>>(), untaken = copy run.mismatches
  for done, explanation in approved {
    // The pile is always what the explanations so far have left.
    invariant every it: Mismatch { untaken.has(it) == is_open(run, approved, done, it) }

    counted.push(take_covered(run, explanation, edit untaken))
  }

  tolerated = untaken.filter(it => run.is_within_tolerance(it))
  unexplained = untaken.filter(it => not run.is_within_tolerance(it))
  Ledger { counted, untaken, tolerated, unexplained }
}

// Whether this is a mismatch that none of the first `count` explanations covers.
spec fn is_open(run: Run, approved: [Explanation], count: Int, mismatch: Mismatch) -> Bool {
  run.mismatches.has(mismatch) and every i in 0..count { not approved[i].covers(run, mismatch) }
}

// Whether both values are numbers, and no further apart than their column's tolerance.
spec fn is_close(run: Run, cell: Mismatch) -> Bool {
  limit = run.columns.get(cell.column)?.tolerance?.limit else return false
  values = run.records.get(cell.record)?.values else return false
  values.legacy.get(cell.column) is some(:number(before))
    and values.replacement.get(cell.column) is some(:number(after))
    and -limit.units <= after.units - before.units <= limit.units
}

// Each explanation gets just the mismatches that it covers, and that no earlier one does.
spec fn is_fair(run: Run, approved: [Explanation], counted: [List<Mismatch>]) -> Bool {
  every i, own in counted {
    every it: Mismatch {
      own.has(it) == (is_open(run, approved, i, it) and approved[i].covers(run, it))
    }
  }
}

fn take_covered(run: Run, explanation: Explanation, edit pile: List<Mismatch>) -> List<Mismatch> {
  claim every it: Mismatch {
    result.has(it) == ((old pile).has(it) and explanation.covers(run, it))
  }

  claim every it: Mismatch {
    pile.has(it) == ((old pile).has(it) and not explanation.covers(run, it))
  }

  claim result.size + pile.size == (old pile).size

  var covered = List<Mismatch>(), left = List<Mismatch>()
  for mismatch in pile {
    if explanation.covers(run, mismatch) { covered.push(mismatch) } else { left.push(mismatch) }
  }

  pile = left
  covered
}

// Whether this is the explanation that the mismatch is counted under. None stands for no
// explanation.
pub spec fn Ledger.puts(self, mismatch: Mismatch, owner: Size?) -> Bool {
  (if owner is some(at) { at < @counted.size } else { true })
    and every i, counted in @counted { counted.has(mismatch) == (owner == i) }
}

// Which explanation each explained mismatch is counted under.
pub fn Ledger.owners(self) -> Map<Mismatch, Size> {
  claim every mismatch: Mismatch { @puts(mismatch, result.get(mismatch)) }

  var owners = Map<Mismatch, Size>()
  for i, counted in @counted {
    for done, mismatch in counted {
      // The map has each mismatch that's been passed, and only under a list that has it.
      invariant every it, owner in owners { owner < @counted.size and @counted[owner].has(it) }
      invariant every earlier in 0..i {
        every it in @counted[earlier] { owners.has(it) }
      }

      invariant every it in counted[..done] { owners.has(it) }

      owners[mismatch] = i
    }
  }

  owners
}
