import ../casefile { Decisions }
import ../search/analysis { Analysis }
import ../testing/bills { new_bills, old_bills }
import ../testing/runs { analyzed, case_of }
import ../words

const names = ["id", "plan", "usage", "rate", "charge", "credit", "total", "paid"]

// The bills, with every old name but the first changed, and some of them matched again.
fn matched_bills(are_matched: [Bool]) -> Analysis {
  legacy = "id|old_{names[1..].join("|old_")}\n{old_bills.cut('\n').1 else ""}"
  var case = case_of(legacy, new_bills)
  for at, name in names[1..] {
    if are_matched[at] { case.setup.matches["old{name}"] = name }
  }

  analyzed(case)
}

// All that it says, with each column under its new name and the clauses in one order.
fn wording(own: Explanation, columns: [Column]) -> Text {
  clauses = own.condition.clauses.map(it => it.write(columns).replace("old_", "")).sorted()
  sentence = words.sentence(own.habit, columns).replace("old_", "")
  "{words.title(own, columns)}. {sentence} {clauses.join(" and ")}"
}

test "a decision says what it did before, unless it names a column whose match was undone" (
  first: [Bool; 7],
  second: [Bool; 7],
) {
  (before, after) = (matched_bills(first), matched_bills(second))
  all = before.findings.flat_map(found => found.scopes.map(it => found.under(it.condition)))

  var expected = all.map(it => wording(it, before.run.columns))
  for at, name in names[1..] {
    if first[at] and not second[at] { expected.retain(it => not it.contains(name)) }
  }

  carried = Renumbering.between(before.run.columns, after.run.columns)
    .review(Review { approved: all, rejected: all })
  expect carried.approved.map(it => wording(it, after.run.columns)) == expected
  expect carried.rejected == carried.approved
}

test "a shortened input moves with its formula" (method: Method) {
  shortened = [Size(0), 2].map(input => Habit.calculation(:column(input), Both {
    legacy: Method { ..method, shortcut: none },
    replacement: Method { ..method, shortcut: Shortcut { input, rounding: method.rounding } },
  }))

  expect Renumbering { places: [2] }.habit(shortened[0]) == shortened[1]
}

test "decisions that are carried over join any that were made about the same columns" {
  before = matched_bills([false, false, false, false, true, false, false]).run.columns
  after = matched_bills([true; 7]).run.columns
  lost = Explanation { column: 5, habit: :slip(:replacement, :sign_lost) }
  earlier = Explanation { ..lost, column: 7 }
  var decisions = Decisions {}
  decisions.review_of(casefile.layout_of(after)).approved = [earlier, lost]
  decisions.review_of(casefile.layout_of(before)).approve(lost)
  decisions.carry_over(before, after)
  expect decisions.reviews.keys() == [casefile.layout_of(after)]
  expect decisions.reviews.values() == [Review { approved: [lost, earlier] }]
}
