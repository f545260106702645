import ../testing/runs { run_of }

const output = "id,tax,TAX-RATE,usage,plan 1,2.50,-0.075,1284,A"

// The formula as it's written back, and its exact result for the one record.
fn worked(text: Str) -> Text {
  paired = run_of(output, output)
  parsed = parse(text, paired.columns) catch problem { return problem.message }
  exact = parsed.evaluate(paired.records[0].values.legacy)
  "{parsed.write(paired.columns.map(it => it.name))} = {exact?.pretty() else "nothing"}"
}

test "formulas follow the usual order of operations, exactly" {
  expect worked("tax + usage*tax-rate") == "tax + usage × TAX-RATE = −93.8"
  expect worked("(tax+usage) × 0.1") == "(tax + usage) × 0.1 = 128.65"
  expect worked("usage - tax - tax") == "usage − tax − tax = 1,279"
  expect worked("usage - (tax - tax)") == "usage − (tax − tax) = 1,284"
  expect worked("0.1 + 0.2") == "0.1 + 0.2 = 0.3"
  expect worked("1 / 3 * 3") == "1 ÷ 3 × 3 = 1"
  expect worked("tax / tax-rate") == "tax ÷ TAX-RATE = −33.333333…"
}

test "a division by zero, or a result too large to hold, has no value" {
  expect worked("tax / 0") == "tax ÷ 0 = nothing"
  large = "999999999999999"
  expect worked("{large}*{large}*{large}").ends_with("= nothing")
}

test "a mistake is pointed out" {
  expect worked("taxes * 2") == "Expected a column's name or a number at “taxes * 2”."
  expect worked("tax *") == "Expected a column's name or a number at the end."
  expect worked("tax usage") == "Expected +, -, * or / at “usage”."
  expect worked("(tax") == "Expected a closing bracket at the end."
  expect worked("plan * 2") == "“plan” isn't a column of numbers."
  expect worked("(".repeat(401)) == "That formula is too long."
}

test "no text makes the parser panic" (pieces: List<u8>, text: Text) {
  words = ["(", ")", "tax", "×", "-", "2", ".", " ", "é", "usage", "/"]
  expect not worked(pieces.map(it => words[Int(it) % words.size]).join("")).is_empty()
  expect not worked(text).is_empty()
}
