test "the first six grains make a triangle" {
  expect List.filled_by(6, n => place_of(n)) == [(0, 0), (-2, 0), (2, 0), (-1, 1), (1, 1), (0, 2)]
}

test "no two grains share a place, and each rests on two earlier ones" {
  var placed = Set<(Int, Int)>()
  for n in 0..max_grains {
    (x, row) = place_of(n)
    expect row == 0 or (placed.has((x - 1, row - 1)) and placed.has((x + 1, row - 1)))
    expect placed.add((x, row))
  }
}

test "one unexplained mismatch still has a grain when grains stand for many" {
  layers = layers_of([(:unexplained, 1), (:proposed, 0), (:defect(0), 99)], 10)
  expect layers.map(it => (it.tone, it.path.bytes.count(byte => byte == 'M')))
    == [(:unexplained, 1), (:defect(0), 9)]
}
