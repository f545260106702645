// The formulas that are worth trying on a column, with the simplest first.
import ../rules/amount { Amount }
import ../rules/formula { Formula, Operator }

const max_terms = 4

pub fn each_formula(inputs: [Size], visit: fn(Formula)) {
  columns: List<Formula> = inputs.map(input => :column(input))
  for column in columns { visit(column) }
  each_product(columns, visit)
  for terms in 2..=max_terms {
    for first, column in columns { each_sum(column, columns, first, 0, terms - 1, visit) }
  }

  each_with_three(columns, visit)
}

// Two columns, as for a price, a percentage, a month's interest or an instalment.
fn each_product(columns: [Formula], visit: fn(Formula)) {
  for i, a in columns {
    for b in columns[i + 1..] {
      each_divided(a.then(:multiply, b), [100, 12, 1200, 1000], visit)
    }

    for j, b in columns {
      if i != j { visit(a.then(:divide, b)) }
    }

    each_divided(a, [3, 12, 52, 365], visit)
  }
}

// Adds `more` terms from `columns[from..]`. The column at `first` leads the sum, and it's the
// leftmost of those that are added, so that each sum comes up once.
fn each_sum(
  sum: Formula,
  columns: [Formula],
  first: Int,
  from: Int,
  more: Int,
  visit: fn(Formula),
) {
  if more == 0 { return visit(sum) }
  for next in from..columns.size {
    if next > first {
      each_sum(sum.then(:add, columns[next]), columns, first, next + 1, more - 1, visit)
    }

    if next != first {
      each_sum(sum.then(:subtract, columns[next]), columns, first, next + 1, more - 1, visit)
    }
  }
}

// Three columns, as for daily interest, a share of a period, a price and a fee, or tax on a sum.
fn each_with_three(columns: [Formula], visit: fn(Formula)) {
  for i, a in columns {
    for j in i + 1..columns.size {
      b = columns[j]
      product = a.then(:multiply, b)
      for k, c in columns {
        if k == i or k == j { continue }
        if k > j {
          each_divided(product.then(:multiply, c), [100, 360, 365, 36_000, 36_500], visit)
        }

        visit(product.then(:divide, c))
        for operator in [Operator.add, :subtract] { visit(product.then(operator, c)) }
        for base in [a.then(:add, b), a.then(:subtract, b), b.then(:subtract, a)] {
          each_divided(base.then(:multiply, c), [100], visit)
        }
      }
    }
  }
}

fn each_divided(formula: Formula, divisors: [Int], visit: fn(Formula)) {
  visit(formula)
  for divisor in divisors { visit(formula.then(:divide, :constant(Amount.of(divisor)))) }
}

// A column times a rate that isn't in the output, where `ratio` is that rate, roughly.
pub fn each_multiple(input: Size, ratio: F64, visit: fn(Formula)) {
  for places in 0..=6 {
    digits = (ratio * F64(10.pow(places))).round().to_int() else return
    if digits != 0 {
      visit(Formula.column(input).then(:multiply, :constant(Amount.of(digits, places))))
    }
  }
}
