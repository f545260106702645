// Decides which row of one output goes with which row of the other.
import ../rules/run { Both }
import ../rules/value { Value }

// A row's values in the columns that identify a record.
pub type Identity = List<Value>

// Rows are given by their places in their outputs.
pub data Partners { pairs: List<Both<Size>>, unpaired: Both<List<Size>> }

// Whether each row is in just one pair, or else is unpaired just once, and there are no others.
pub spec fn Partners.use_each_once(self, sizes: Both<Size>) -> Bool {
  every row: Size {
    @pairs.count(it => it.legacy == row) + @unpaired.legacy.count_of(row) == Int(row < sizes.legacy)
      and @pairs.count(it => it.replacement == row) + @unpaired.replacement.count_of(row)
        == Int(row < sizes.replacement)
  }
}

// Rows with the same identity are paired in the order that they come.
pub fn find(legacy: [Identity], replacement: [Identity]) -> Partners {
  claim result.use_each_once(Both { legacy: legacy.size, replacement: replacement.size })

  // Nobody's record is compared with somebody else's.
  claim every pair in result.pairs { legacy.get(pair.legacy) == replacement.get(pair.replacement) }

  var waiting = rows_by_identity(replacement)
  var is_taken = List.filled(replacement.size, false)
  var pairs = List<Both<Size>>(), unpaired = List<Size>()
  for row, identity in legacy {
    invariant is_taken.size == replacement.size and are_queues(waiting, replacement)
    invariant every _, rows in waiting {
      every it in rows { is_taken.get(it) == false }
    }

    invariant every it: Size {
      pairs.count(pair => pair.legacy == it) + unpaired.count_of(it) == Int(it < row)
    }

    invariant every it: Size {
      pairs.count(pair => pair.replacement == it) == Int(is_taken.get(it) == true)
    }

    invariant every pair in pairs { legacy.get(pair.legacy) == replacement.get(pair.replacement) }

    match waiting.get_or_insert(identity, []).pop() {
      some(partner) => {
        pairs.push(Both { legacy: row, replacement: partner })
        is_taken[partner] = true
      }
      none => unpaired.push(row)
    }
  }

  Partners { pairs, unpaired: Both { legacy: unpaired, replacement: untaken(is_taken) } }
}

// Each identity's rows, with the first one last.
fn rows_by_identity(identities: [Identity]) -> Map<Identity, List<Size>> {
  claim are_queues(result, identities)

  var queues = Map<Identity, List<Size>>()
  for row in reverse 0..identities.size {
    invariant are_queues(queues, identities)
    invariant every _, rows in queues {
      every it in rows { it >= row }
    }

    queues.get_or_insert(identities[row], []).push(row)
  }

  queues
}

spec fn are_queues(queues: Map<Identity, List<Size>>, identities: [Identity]) -> Bool {
  every identity, rows in queues {
    every later, row in rows {
      row < identities.size
        and identities[row] == identity
        and every earlier in 0..later { rows[earlier] > row }
    }
  }
}

fn untaken(is_taken: [Bool]) -> List<Size> {
  claim every row: Size { result.count_of(row) == Int(is_taken.get(row) == false) }

  var rows = List<Size>()
  for row in 0..is_taken.size {
    if not is_taken[row] { rows.push(row) }
  }

  rows
}
