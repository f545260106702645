import ./casefile { Case }
import ./testing/runs { analyzed, case_of, lines }

// Its columns are id, fee, due, tip, which is blank, and then AMT and amount, which each output has
// alone.
fn bills() -> Case {
  case_of(lines("id,fee,due,tip,AMT 1,2.50,270108,,5"), lines("id,fee,due,tip,amount 1,2.51,1,,5"))
}

fn drafts_for(case: Case) -> List<Draft> {
  analyzed(case).run.columns.map(column => Draft.of(column, case.setup))
}

// One visit to Columns.
fn Case.visit(edit self, fill_in: fn(edit List<Draft>)) {
  var drafts = drafts_for(self)
  fill_in(edit drafts)
  @setup = revise(@setup, drafts)
}

fn uses(setup: Setup) -> List<Text> { setup.treatments.map((name, use) => "{name} {use.name}") }

test "the guesses are saved as they stand, except for a blank column's" {
  var case = bills()
  case.visit(_ => {})
  expect uses(case.setup) == ["id identifier", "fee number", "due number"]
  case.visit(drafts => drafts[3].treatment = :number)
  expect uses(case.setup).last() == "tip number"
}

test "what she fills in is there at her next visit, and emptying a field takes it back" {
  var case = bills()
  case.visit(drafts => {
    (drafts[1].tolerance, drafts[1].formula) = (" .01 ", " amount / 2 ")
    drafts[2].orders.legacy = :year_first
  })

  shown = drafts_for(case)
  expect (shown[1].tolerance, shown[1].formula) == ("0.01", "amount / 2")
  expect shown[2].orders.legacy == :year_first and shown[2].treatment == :date

  case.visit(drafts => {
    (drafts[1].tolerance, drafts[1].formula, drafts[2].orders.legacy) = ("", " ", none)
  })

  expect case.setup == Setup { treatments: case.setup.treatments }
}

test "what was said of another run's columns is kept" {
  var case = bills()
  case.setup.formulas["total"] = "a + b"
  case.setup.date_orders.legacy["ends"] = :day_first
  case.visit(_ => {})
  expect case.setup.formulas.get("total") == "a + b"
  expect case.setup.date_orders.legacy.get("ends") == :day_first
}

test "a match takes its formula along, unless the partner has its own" {
  var case = bills()
  own = each("", "fee + 1")
  case.visit(drafts => {
    (drafts[4].partner, drafts[4].formula, drafts[5].formula) = ("amount", "fee * 2", own)
  })

  shown = drafts_for(case)
  expect shown.size == 5 and shown[4].partner == "amount"
  expect shown[4].formula == (if own.is_empty() { "fee * 2" } else { own })
}

test "undoing a match forgets how its column was compared" {
  var case = bills()
  case.visit(drafts => drafts[4].partner = "amount")
  case.visit(drafts => drafts[4].treatment = :text)
  case.visit(drafts => drafts[4].partner = "")
  expect case.setup.matches.size == 0 and not case.setup.treatments.has("amount")
}

test "every tolerance and formula is checked, but only in a column of numbers" {
  var drafts = drafts_for(bills())
  (drafts[1].formula, drafts[2].tolerance) = ("fee", "1%")
  mistakes: List<Text> = [
    "due: A tolerance is written in digits, with one point at most, such as 0.01.",
    "fee: A column can’t be calculated from itself.",
  ]
  expect revise(Setup {}, drafts) fails Refused { mistakes: found } and found == mistakes

  for at in [1, 2] { drafts[at].treatment = :text }
  expect revise(Setup {}, drafts).tolerances.size == 0
}
