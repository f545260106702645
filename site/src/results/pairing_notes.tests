import ../testing/runs { run_of }

table Spelling | id: Str | number: Int {
  seven        | "7"     | 7
  padded       | "007"   | 7
  eight        | "8"     | 8
  nine         | "9"     | 9
}

type Ids = List<Spelling> where 1 <= it.size <= 4

// Each row has a fee of its own.
fn rows_of(ids: [Spelling]) -> List<Text> { List.filled_by(ids.size, at => "{ids[at].id},{at}") }

fn paired_by_id(legacy: [Text], replacement: [Text]) -> Run {
  run_of("id,fee {legacy.join(" ")}", "id,fee {replacement.join(" ")}", treatments: [
    ("id", :identifier),
  ])
}

test "a record is called ambiguous just when another row could have been in its pair" (
  legacy: Ids,
  replacement: Ids,
) {
  found = paired_by_id(rows_of(legacy), rows_of(replacement))
  expect count_ambiguous(found) == [7, 8, 9].sum(number => {
    counts = [legacy, replacement].map(ids => ids.count(it => it.number == number))
    if counts.sum() > 2 { min(counts[0], counts[1]) } else { 0 }
  })

  // With no warning, the order of the rows can't have mattered.
  if count_ambiguous(found) == 0 {
    expect paired_by_id(rows_of(legacy), rows_of(replacement).reversed()).records == found.records
  }
}

expect count_ambiguous(run_of("fee 1.5 1.5", "fee 1.5 1.5 1.5")) == 0
