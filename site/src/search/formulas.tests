import ../testing/runs { run_of, sample_run }

fn written(paired: Run, given: Map<Size, Formula?> = Map()) -> List<Text> {
  names = paired.columns.map(it => it.name)
  var lines = List<Text>()
  for column, found in discover(paired, given) {
    if found is some(formula) { lines.push("{names[column]} = {formula.write(names)}") }
  }

  lines
}

fn found_in(output: Str) -> List<Text> { written(run_of(output, output)) }

test "the sample's three formulas are found, and none of them backwards" {
  expect written(sample_run()) == [
    "charge = usage × rate",
    "tax = charge × tax_percent ÷ 100",
    "total = charge + tax + adjustment + service_fee",
  ]
}

test "a rate that isn't in the output is worked out" {
  expect found_in("id,net,tax 1,104.20,8.60 2,977.13,80.61 3,55.55,4.58 4,310.00,25.58")
    == ["tax = net × 0.0825"]
}

test "daily interest is found, even to the left of its inputs" {
  output = "id,interest,balance,rate,days 1,36.10,10000.00,4.25,31 2,6.12,2500.50,3.19,28 3,447.12,80000.00,6.80,30"
  expect found_in(output) == ["interest = balance × rate × days ÷ 36500"]
}

test "a difference is found" {
  expect found_in("id,discount,gross,net 1,1.10,20.00,18.90 2,7.25,93.10,85.85")
    == ["net = gross − discount"]
}

test "one record, or unrelated columns, give no formula" {
  expect found_in("id,a,b,c 1,1.10,2.20,3.30").is_empty()
  expect found_in("id,a,b 1,17.10,52.20 2,93.55,12.01 3,40.07,77.70").is_empty()
}

test "what the analyst says comes first, and nothing is then calculated from itself" {
  output = "id,total,a,b 1,30.30,10.10,20.20 2,79.00,71.50,7.50"
  paired = run_of(output, output)
  expect written(paired) == ["b = total − a"]
  sum: Formula? = Formula.column(2).then(:add, :column(3))
  expect written(paired, given: Map.of([Size(1)], column => (column, sum))) == ["total = a + b"]
}
