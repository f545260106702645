// Lays out each column's mismatches as a heap of grains. The unexplained ones are the core, so the
// heap shrinks as its outer layers are explained or tolerated.
import ../rules/ledger { Ledger }
import ../rules/run { Mismatch, Run }

const max_grains = 4000

// A `defect` is a place among the approved explanations.
pub type Tone = unexplained | proposed | tolerated | defect(Size)

// `path` has a dot for each grain. Grains are two units apart, and the heap stands on y = 0.
pub data Layer { tone: Tone, path: Text }
pub data Heap { key column: Size, total: Int, unexplained: Int, rows: Int, layers: List<Layer> }

// In a very large run, one grain stands for several mismatches.
pub fn grain_size(run: Run) -> Int { max(1, run.mismatches.size.ceil_div(max_grains)) }

// `proposed` has the mismatches that are to stand out, which may be unexplained or tolerated.
pub fn lay_out(run: Run, ledger: Ledger, proposed: [Mismatch]) -> List<Heap> {
  lit = Set.of(proposed)
  var heaps = List<Heap>()
  for column in 0..run.columns.size {
    total = count_in(run.mismatches, column)
    if total == 0 { continue }

    unexplained = count_in(ledger.unexplained, column)
    var counts: List<(Tone, Int)> = [
      (:unexplained, ledger.unexplained.count(cell => cell.column == column and not lit.has(cell))),
      (:proposed, count_in(proposed, column)),
      (:tolerated, ledger.tolerated.count(cell => cell.column == column and not lit.has(cell))),
    ]

    for i, counted in reverse ledger.counted {
      counts.push((:defect(i), count_in(counted, column)))
    }

    rows = 2 * shell_of(total.ceil_div(grain_size(run)) - 1) + 1
    heaps.push(Heap {
      column,
      total,
      unexplained,
      rows,
      layers: layers_of(counts, grain_size(run)),
    })
  }

  heaps
}

fn count_in(cells: [Mismatch], column: Size) -> Int { cells.count(cell => cell.column == column) }

// Rounding up means that the core is never gone while anything is unexplained.
fn layers_of(counts: [(Tone, Int)], grain: Int) -> List<Layer> {
  var layers = List<Layer>(), done = 0
  for (tone, count) in counts {
    var path = ""
    for n in done.ceil_div(grain)..(done + count).ceil_div(grain) {
      (x, row) = place_of(n)
      path.add("M{x} {(-height_of(row)).to_fixed(2)}h0")
    }

    if not path.is_empty() { layers.push(Layer { tone, path }) }
    done += count
  }

  layers
}

pub fn height_of(rows: Int) -> F64 { F64(rows) * 1.732 }

// Each shell is the two slopes of a triangle, and is filled from the ground up.
fn place_of(grain: Int) -> (Int, Int) {
  shell = shell_of(grain)
  step = grain - grains_within(shell)
  reach = 2 * shell - step / 2
  (if step % 2 == 0 { -reach } else { reach }, step / 2)
}

fn grains_within(shell: Int) -> Int { shell * (2 * shell - 1) }

fn shell_of(grain: Int) -> Int {
  var shell = 0
  while grains_within(shell + 1) <= grain { shell += 1 }
  shell
}

// How many pixels a unit takes, so that the tallest heap fits the band that it's drawn in.
pub fn scale(heaps: [Heap]) -> F64 {
  tallest = heaps.map(heap => heap.rows).max() else 1
  min(9.0, 116.0 / height_of(tallest))
}
