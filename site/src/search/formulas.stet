// Works out which columns are calculated from others. This uses floats, since it only proposes a
// formula. Whether that explains anything is decided in exact arithmetic, a record at a time.
import ../rules/amount { Amount }
import ../rules/formula { Formula, Operator }
import ../rules/run { Run, Side }
import ../rules/value { Value }
import ./shapes

// A formula's inputs are looked for among this many of the nearest columns.
const max_inputs = 12

// A formula has to fit this share of the values. Defects may have spoiled the others.
const needed_percent = 40

// One system's values in one record. `numbers` has NaN for any that isn't a number.
data Row { side: Side, values: [Value], numbers: List<F64> }

// One value that a formula has to come within a last digit of.
data Trial { row: Size, expected: F64, tolerance: F64 }

// Returns a formula, or none, for each column. `given` has what the analyst has said instead.
pub fn discover(run: Run, given: Map<Size, Formula?>) -> List<Formula?> {
  rows = rows_of(run)
  numeric = List<Size>
    .filled_by(run.columns.size, i => i)
    .filter(i => run.columns[i].kind == :number and run.columns[i].role != :identifier)
  var formulas = List<Formula?>.filled(run.columns.size, none)
  for column, formula in given { formulas[column] = formula }

  // `total = a + b` fits just as well as `b = total − a`. Reports tend to put a result after its
  // inputs, so that's tried for every column before anything else is.
  for is_strict in [true, false] {
    for column in numeric {
      if formulas[column] is not none or given.has(column) { continue }
      usable = numeric.filter(input => not depends_on(formulas, input, column))
      var nearest = usable
        .filter(input => input < column or not is_strict)
        .sorted_by(input => (input - column).abs())
      nearest.truncate(max_inputs)
      trials = trials_for(run, rows, column)
      formulas[column] = best_fit(nearest.sorted(), rows, trials)
        .map(found => completed(found, usable, rows, trials))
    }
  }

  formulas
}

// Whether `column` is `other`, or is calculated from it, however indirectly.
pub fn depends_on(formulas: [Formula?], column: Size, other: Size) -> Bool {
  formula.sources([column], next => formulas[next]?.inputs() else []).has(other)
}

fn rows_of(run: Run) -> List<Row> {
  var rows = List<Row>()
  for record in run.records {
    for side in Side.all {
      values = record.values.on(side)
      numbers = values.map(value => value.as_number()?.approximate() else F64.nan())
      rows.push(Row { side, values, numbers })
    }
  }

  rows
}

// A value of just a digit or two is left out, since too many formulas come close to it by chance.
fn trials_for(run: Run, rows: [Row], column: Size) -> List<Trial> {
  var trials = List<Trial>()
  for at, row in rows {
    last_digit = Amount.of(1, run.columns[column].places.on(row.side)).approximate()
    expected = row.numbers[column]
    if expected.abs() >= 20.0 * last_digit {
      trials.push(Trial {
        row: at,
        expected,
        tolerance: max(last_digit * 0.9999, expected.abs() * 1e-13),
      })
    }
  }

  trials
}

fn best_fit(inputs: [Size], rows: [Row], trials: [Trial]) -> Formula? {
  (few, many) = (spread(trials, 11), spread(trials, 301))

  // Three trials are from at least two records, and five from at least three.
  var best: Formula? = none, to_beat = max(2, many.size * needed_percent / 100)
  shapes.each_formula(inputs, formula => {
    if count_fits(formula, rows, few) * 4 < few.size { return }
    fits = count_fits(formula, rows, many)
    if fits > to_beat { (best, to_beat) = (formula, fits) }
  })

  to_beat = max(to_beat, 4)
  largest = try many.max_by(trial => trial.expected.abs())
  for input in inputs {
    shapes.each_multiple(input, largest.expected / rows[largest.row].numbers[input], formula => {
      fits = count_fits(formula, rows, many)
      if fits > to_beat { (best, to_beat) = (formula, fits) }
    })
  }

  best
}

// Adds any terms that make the formula fit more records, such as a fee that's usually zero.
fn completed(formula: Formula, inputs: [Size], rows: [Row], trials: [Trial]) -> Formula {
  var best = formula, most = count_fits(formula, rows, trials)
  for input in inputs {
    for operator in [Operator.add, :subtract] {
      if most == trials.size or best.reads(input) { continue }
      longer = best.then(operator, :column(input))
      fits = count_fits(longer, rows, trials)
      if fits > most { (best, most) = (longer, fits) }
    }
  }

  best
}

fn spread(trials: [Trial], count: Size) -> List<Trial> {
  if trials.size <= count {
    trials
  } else {
    List.filled_by(count, i => trials[i * trials.size / count])
  }
}

fn count_fits(formula: Formula, rows: [Row], trials: [Trial]) -> Int {
  trials.count(
    trial => (estimate(formula, rows[trial.row]) - trial.expected).abs() < trial.tolerance
  )
}

fn estimate(formula: Formula, row: Row) -> F64 {
  match formula {
    :column(column) => row.numbers[column]
    :constant(constant) => constant.approximate()
    :apply(left, :add, right) => term(left, row) + term(right, row)
    :apply(left, :subtract, right) => term(left, row) - term(right, row)
    :apply(left, :multiply, right) => estimate(left, row) * estimate(right, row)
    :apply(left, :divide, right) => estimate(left, row) / estimate(right, row)
  }
}

fn term(formula: Formula, row: Row) -> F64 {
  if formula.is_blank_in(row.values) { 0.0 } else { estimate(formula, row) }
}
