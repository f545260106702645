// An explanation knows its columns by their places, which shift when a match is made or undone.
import ./condition { Clause, Condition }
import ./explanation { Explanation }
import ./formula { Formula }
import ./formula_spec
import ./habit { Habit, Method, Shortcut }
import ./review { Review }
import ./run { Both, Column }

// Each column's new place. It's none for one whose match was undone.
pub data Renumbering { places: List<Size?> }

// Both lists have the columns of the same two outputs, under different matches.
pub fn Renumbering.between(before: [Column], after: [Column]) -> Renumbering {
  Renumbering { places: before.map(column => after.find_where(it => carries_on(it, column))) }
}

fn carries_on(later: Column, earlier: Column) -> Bool {
  if earlier.old_name is none {
    return later.name == earlier.name or later.old_name == earlier.name
  }

  later.name == earlier.name and later.old_name == earlier.old_name
}

pub fn Renumbering.review(self, decided: Review) -> Review {
  Review {
    approved: decided.approved.filter_map(it => @explanation(it)),
    rejected: decided.rejected.filter_map(it => @explanation(it)),
  }
}

fn Renumbering.explanation(self, own: Explanation) -> Explanation? {
  // It's dropped just when its column, its formula or its condition uses a column that has gone.
  claim (result is not none)
    == (@keeps(own.column)
      and @keeps_habit(own.habit)
      and every clause in own.condition.clauses { @keeps(clause.column) })

  var clauses = List<Clause>()
  for clause in own.condition.clauses {
    clauses.push(Clause { ..clause, column: try @places[clause.column] })
  }

  Explanation {
    column: try @places[own.column],
    habit: try @habit(own.habit),
    condition: Condition { clauses: clauses.sorted_by(clause => clause.column) },
  }
}

fn Renumbering.habit(self, own: Habit) -> Habit? {
  match own {
    :slip(_, _) => own
    :calculation(formula, methods) => :calculation(try @formula(formula), try @methods(methods))
    :knock_on(formula, methods) => :knock_on(try @formula(formula), try @methods(methods))
  }
}

fn Renumbering.formula(self, own: Formula) -> Formula? {
  claim (result is not none) == @keeps_formula(own)

  match own {
    :column(column) => :column(try @places[column])
    :constant(_) => own
    :apply(left, operator, right) => :apply(try @formula(left), operator, try @formula(right))
  }
}

fn Renumbering.methods(self, own: Both<Method>) -> Both<Method>? {
  Both { legacy: try @method(own.legacy), replacement: try @method(own.replacement) }
}

fn Renumbering.method(self, own: Method) -> Method? {
  shortcut = own.shortcut else return own
  Method { ..own, shortcut: Shortcut { ..shortcut, input: try @places[shortcut.input] } }
}

spec fn Renumbering.keeps(self, column: Size) -> Bool { @places.get(column) is some(some(_)) }

spec fn Renumbering.keeps_formula(self, own: Formula) -> Bool {
  every column: Size { not formula_spec.mentions(own, column) or @keeps(column) }
}

spec fn Renumbering.keeps_habit(self, own: Habit) -> Bool {
  match own {
    :slip(_, _) => true
    :calculation(formula, methods) | :knock_on(formula, methods) => @keeps_formula(formula)
      and @keeps_method(methods.legacy)
      and @keeps_method(methods.replacement)
  }
}

spec fn Renumbering.keeps_method(self, own: Method) -> Bool {
  shortcut = own.shortcut else return true
  @keeps(shortcut.input)
}
