import ../testing/runs { run_of }

test "errors that cancel leave a net of nothing, and still show in each direction" {
  paired = run_of("id,fee 1,1.00 2,-2.00 3,3.00 4,9.99", "id,fee 1,1.30 2,-2.10 3,2.80 4,9.99")
  total = add_up(paired.records, 1)
  expect total.sums.legacy == Amount.of(1199, 2) and total.net() == amount.zero
  expect total.higher == Drift { count: 1, sum: Amount.of(30, 2) }
  expect total.lower == Drift { count: 2, sum: Amount.of(-30, 2) }
  expect total.gross() == Amount.of(60, 2)
}

test "the largest amounts add up at the largest size" {
  large = "999999999999999.999999999999999999"
  record = run_of("id,fee 1,-{large}", "id,fee 1,{large}").records[0]
  expect add_up(List.filled(50_000, record), 1).gross().plain()
    == "99999999999999999999.9999999999999"
}

test "a right total can be made of wrong parts" {
  paired = run_of("id,a,b,sum 1,1,2,3 2,1,2,3 3,1,2,3", "id,a,b,sum 1,1,2,3 2,2,1,3 3,2,3,5")
  expect right_by_accident(paired, 3, :apply(:column(1), :add, :column(2))) == [1]
}
