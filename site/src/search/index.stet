// Numbers each column's values once, so that a search for conditions only has to count.
import ../rules/run { Run, Side }
import ../rules/value { Value }

// Beyond this many different values, a condition names only the ones that are common.
const few_values = 40

pub data Ranked {
  side: Side,
  column: Size,
  // For each different value, a record that has it. The values themselves would be a second copy
  // of the run. The first `ordered` of them are numbers or dates, from low to high.
  holders: List<Size>,
  ordered: Size,
  // For each record, the place of its value in `holders`.
  ranks: List<Int>,
  // The places of the values that are worth naming.
  nameable: List<Int>,
}

pub type Index = List<Ranked>

pub fn Ranked.value(self, run: Run, place: Int) -> read Value {
  run.records[@holders[place]].value(@side, @column)
}

pub fn build(run: Run, side: Side) -> Index {
  var index = List<Ranked>()
  for at, column in run.columns {
    if column.role != :ignored {
      index.push(rank(side, at, run.records.map(record => record.value(side, at))))
    }
  }

  index
}

fn rank(side: Side, column: Size, cells: [Value]) -> Ranked {
  var counts = Map<Value, Int>()
  for cell in cells { counts.get_or_insert(cell, 0) += 1 }

  var ordered = counts.keys().filter(has_order)
  ordered.sort_with((a, b) => a.is_below(b) == true)
  values = ordered + counts.keys().filter(value => not has_order(value))

  var places = Map<Value, Int>(), nameable = List<Int>()
  for place, value in values {
    places[value] = place
    if values.size <= few_values or counts[value] * few_values >= cells.size {
      nameable.push(place)
    }
  }

  ranks = cells.map(cell => places[cell])
  var holders = List<Size>.filled(values.size, 0)
  for record, place in ranks { holders[place] = record }
  Ranked { side, column, holders, ordered: ordered.size, ranks, nameable }
}

fn has_order(value: Value) -> Bool { value is :number(_) | :date(_) }
