import random
import ../rules/run { Run }
import ../testing/runs { run_of }

data Row { plan: Text, usage: Int, year: Int, luck: Int }

fn rows(count: Size, seed: Int = 1) -> List<Row> {
  var rng = random.new(seed)
  List.filled_by(count, _ => Row {
    plan: ["A", "B", "C", "D", "E"][rng.below(5)],
    usage: rng.between(-2000, 9000),
    year: rng.between(2030, 2070),
    luck: rng.below(100),
  })
}

// The output leaves out `luck`, so nothing can describe it.
fn run_from(all: [Row]) -> Run {
  lines = List.filled_by(all.size, i => "{i},{all[i].plan},{all[i].usage},{all[i].year}-06-15")
  output = "id,plan,usage,ends {lines.join(" ")}"
  run_of(output, output)
}

fn scopes(all: [Row], is_hit: fn(Row) -> Bool) -> List<Scope> {
  hits = List<Size>.filled_by(all.size, i => i).filter(i => is_hit(all[i]))
  paired = run_from(all)
  profile(paired, index.build(paired, :legacy), hits)
}

fn best(is_hit: fn(Row) -> Bool) -> Text {
  all = rows(600)
  scopes(all, is_hit).first()?.condition.write(run_from(all).columns) else "nothing"
}

test "a planted condition is found, with a round limit" {
  expect best(row => row.plan == "B") == "plan is B"
  expect best(row => row.plan != "B") == "plan isn’t B"
  expect best(row => row.usage >= 5000) == "usage ≥ 5,000"
  expect best(row => row.usage < 0) == "usage < 0"
  expect best(row => row.year >= 2050) == "ends ≥ 2050-01-01"
  expect best(row => row.plan == "C" and row.usage < 0) == "plan is C and usage < 0"
}

test "a condition is found even if only half of its records are hit" {
  expect best(row => row.plan == "B" and row.luck < 50) == "plan is B"
}

test "chance, every record and no record have no description" {
  expect best(row => row.luck < 30) == "nothing"
  expect best(_ => true) == "nothing"
  expect best(_ => false) == "nothing"
}

test "a scope's counts are those of its condition" (seed: u8, limit: u8) {
  all = rows(60, seed: seed)
  paired = run_from(all)
  for scope in scopes(all, row => is_planted(row, limit)) {
    inside = List
      .filled_by(all.size, i => i)
      .filter(i => scope.condition.holds(paired.records[i].values.legacy))
    expect scope.inside.hits == inside.count(i => is_planted(all[i], limit))
    expect scope.inside.size() == inside.size
    expect 1 <= scope.condition.clauses.size <= max_clauses
  }
}

fn is_planted(row: Row, limit: Int) -> Bool {
  row.usage > limit * 30 and row.plan != "A" or row.luck < 5
}
