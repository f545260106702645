import ../testing/runs { sample_run }

test "the sample's two notations are read as the same values, apart from the planted defects" {
  accounts = billing.invent_accounts(size + 3)
  legacy = billing.bill_on_mainframe(accounts)[2..size + 2]
  replacement = billing.bill_on_replacement(accounts[2..])
  planted = List.filled_by(size, i => {
    cells = (cells_of(legacy[i], cents => "{cents}"), cells_of(replacement[i], cents => "{cents}"))
    List
      .filled_by(16, column => column)
      .filter(column => cells.0[column] != cells.1[column])
      .map(column => (i, column))
  })

  paired = sample_run()
  expect paired.mismatches.map(it => (Int(it.record), Int(it.column))) == planted.flat_map(it => it)
  expect paired.strays.map(it => it.side) == [:legacy, :legacy, :replacement]
}
