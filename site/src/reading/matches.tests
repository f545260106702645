import ../casefile { Case }
import ../results/report
import ../rules/ledger
import ../rules/run { Column }
import ../testing/bills { new_bills, old_bills }
import ../testing/runs { analyzed, case_of, lines }

fn matched_case(legacy: Str, replacement: Str, matched: [(Text, Text)]) -> Case {
  var case = case_of(lines(legacy), lines(replacement))
  for (old_name, new_name) in matched { make(edit case.setup.matches, old_name, new_name) }
  case
}

fn columns_after(matched: [(Text, Text)]) -> Text {
  columns = analyzed(matched_case("id,A-1,B 1,2,3", "id,x,Y 1,2,3", matched)).run.columns
  columns.map(it => it.old_name.map(name => "{name}={it.name}") else it.name).join(" ")
}

test "each column is in one match at most, and none is guessed" {
  expect columns_after([]) == "id A-1 B x Y"
  expect columns_after([("a1", "y"), ("B", "x")]) == "id A-1=Y B=x"
  expect columns_after([("A-1", "x"), ("B", "x")]) == "id A-1 B=x Y"
  expect columns_after([("B", "x"), ("B", "Y")]) == "id A-1 B=Y x"
}

test "a match lies idle in a run that lacks one of its columns, or shares it" {
  for matched in [("B", "z"), ("C", "x"), ("id", "x"), ("B", "id"), ("x", "B")] {
    expect columns_after([(matched.0, matched.1)]) == "id A-1 B x Y"
  }
}

test "matched columns are compared and explained like shared ones, and listed" (
  are_renamed: [Bool; 8],
) {
  (header, records) = old_bills.cut('\n')
  var names: List<Text> = header.split_text("|").map(it => Text(it)), matched = List<(Text, Text)>()
  for at, is_renamed in are_renamed {
    if not is_renamed { continue }
    matched.push(("F{at}", names[at].lower_ascii()))
    names[at] = "F{at}"
  }

  expected = analyzed(matched_case(old_bills, new_bills, []))
  found = analyzed(matched_case("{names.join("|")}\n{records else ""}", new_bills, matched))
  expect found.run.columns.map(it => Column { ..it, old_name: none }) == expected.run.columns
  expect found.run.records == expected.run.records and found.run.strays == expected.run.strays
  expect found.findings == expected.findings

  markdown = report.write(found.run, [], [], ledger.tally(found.run, []))
  expect markdown.lines().filter(line => line.contains("Matched")).map(line => Text(line))
    == matched.map(it => "- Matched: {it.0} with {it.1}")
}

test "a formula that was typed before a match is still understood" {
  var case =
    matched_case("id,BL-FEE,due 1,2.50,0.63", "id,fee,due 1,2.50,0.62", [("BL-FEE", "fee")])
  case.setup.formulas["due"] = "bl-fee / 4"
  expect analyzed(case).formulas[2]?.write(["id", "fee", "due"]) == "fee ÷ 4"
}
