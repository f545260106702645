import ./rules/explanation { Explanation }

test "any decision reads back as it was saved" (layout: Layout, explanation: Explanation) {
  var decisions = Decisions {}
  decisions.review_of(layout).approved.push(explanation)
  expect json.try_decode<Decisions>(write_decisions(decisions)) == decisions
}

test "a formula for columns that have gone doesn't stop a new run" {
  var case = Case { outputs: Both { legacy: "id,total\n1,2.50", replacement: "id,total\n1,2.51" } }
  case.setup.formulas["total"] = "charge + tax"
  expect case.examine() is :analyzed(found) and found.run.mismatches.size == 1
}
