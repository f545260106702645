import ./amount { Rounding }
import ./formula { Formula }
import ./habit { Method }
import ./rounding { Mode }
import ./run { Both }

const width = 5

type Place = Int where 0 <= it < width
type Distance = Int where 1 <= it < width

// It works one column out from two others, which may be the same.
data Drawn { column: Place, first: Distance, second: Distance, is_knock_on: Bool }
type Step = approve(Drawn) | reject(Drawn) | reopen_oldest

fn cents(mode: Mode) -> Method { Method { rounding: Rounding { places: 2, mode } } }

fn Drawn.inputs(self) -> List<Int> { [(@column + @first) % width, (@column + @second) % width] }

fn Drawn.explanation(self) -> Explanation {
  sum = Formula.column(@inputs()[0]).then(:add, :column(@inputs()[1]))
  methods = Both { legacy: cents(:half_up), replacement: cents(:truncate) }
  Explanation {
    column: @column,
    habit: if @is_knock_on { :knock_on(sum, methods) } else { :calculation(sum, methods) },
  }
}

// Whether the columns can be put in an order in which each formula reads only earlier ones.
fn have_first_causes(all: [Drawn]) -> Bool {
  var placed = Set<Int>()
  for _ in 0..width {
    for column in 0..width {
      if all.all(it => it.column != column or it.inputs().all(input => placed.has(input))) {
        placed.add(column)
      }
    }
  }

  placed.size == width
}

test "an approval is taken just when every defect can still be traced back to a first cause" (
  steps: List<Step>,
) {
  var review = Review {}, taken = List<Drawn>()
  for step in steps {
    match step {
      :approve(drawn) => {
        if not review.has_decided(drawn.explanation()) and have_first_causes(taken + [drawn]) {
          taken.push(drawn)
        }

        review.approve(drawn.explanation())
      }
      :reject(drawn) => review.reject(drawn.explanation())
      :reopen_oldest => if not taken.is_empty() { review.reopen(taken.remove(0).explanation()) }
    }

    expect review.approved == taken.map(it => it.explanation())
  }
}
