import ./rules/explanation { Explanation }

test "any decision reads back as it was saved" (layout: Layout, explanation: Explanation) {
  var decisions = Decisions {}
  decisions.review_of(layout).approved.push(explanation)
  expect json.try_decode<Decisions>(write_decisions(decisions)) == decisions
}

test "a formula for columns that have gone doesn't stop a new run" {
  var case = Case { outputs: Both { legacy: "id,total\n1,2.50", replacement: "id,total\n1,2.51" } }
  case.setup.formulas["total"] = "charge + tax"
  expect case.examine() is :analyzed(found) and found.run.mismatches.size == 1
}

test "a case that was saved before there were copybooks opens as it did" {
  saved = `{"outputs":{"legacy":"id\n1","replacement":"id\n2"},"setup":{"treatments":{"id":"text"},"formulas":{}}}`
  var case = Case { outputs: Both { legacy: "id\n1", replacement: "id\n2" } }
  case.setup.treatments["id"] = :text
  expect json.try_decode<Case>(saved) == case
}

test "a case that was saved before there were tolerances has none" {
  saved = `{"outputs":{"legacy":"id\n1","replacement":"id\n2"},"setup":{"treatments":{},"formulas":{},"matches":{"a":"b"},"date_orders":{"legacy":{},"replacement":{}}}}`
  expect json.try_decode<Case>(saved) is some(case)
    and case.setup.tolerances.size == 0
    and case.setup.matches.size == 1
}

test "a tolerance is saved with all of its digits" {
  var case = Case {}
  case.setup.tolerances["fee"] = Tolerance.read(
    each("0.01", "0.0099999999999999999", "9".repeat(60))
  ) else panic("it isn't zero")
  expect json.try_decode<Case>(json.encode(case)) == case
}
