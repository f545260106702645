// The habits that are worth testing on a column, with the likelier ones first.
import ../rules/amount { Places, Rounding }
import ../rules/formula { Formula }
import ../rules/habit { Habit, Method, Shortcut }
import ../rules/rounding { Mode }
import ../rules/run { Both, Mismatch, Record, Run, Side }
import ../rules/slip { Pivot, Slip }

// These are the pivots of SQL Server, Excel, DB2 and POSIX, and of always writing 19 or 20.
const usual_pivots: List<Pivot> = [0, 100, 50, 30, 40, 69]

// A value that's longer than this, and than the rest of its column, is taken for a float's noise.
const max_rare_places = 6

// Returns just the habits that reproduce at least one of the column's mismatches.
pub fn habits_for(run: Run, column: Size, formula: Formula?) -> List<Habit> {
  mismatches = run.mismatches_in(column)
  if mismatches.is_empty() { return [] }

  var habits = if formula is some(found) { calculations(run, column, found) } else { [] }
  for side in [Side.replacement, :legacy] {
    slips = match run.columns[column].kind {
      // An overflow fits wherever a dropped century does, but a year has no decimal places.
      :number if run.columns[column].most_places() == 0 =>
        year_slips(run, mismatches, side) + number_slips(finest_places(run, column, side))
      :number => number_slips(finest_places(run, column, side)) + year_slips(run, mismatches, side)
      :date => year_slips(run, mismatches, side) + [:day_month_swapped]
      :text => text_slips(run, mismatches, side)
    }

    for slip in slips { habits.push(:slip(side, slip)) }
  }

  // These two fit whenever the other side loses a sign or drops a century, which is likelier.
  habits.sort_by(habit => habit is :slip(_, :sign_flipped) | :slip(_, :century_guessed(_)))
  habits.filter(
    habit => mismatches.any(it => habit.judge(run.records[it.record], column) == :reproduces)
  )
}

// A system that prints 25.00 as 25 may keep more places than it usually shows.
fn finest_places(run: Run, column: Size, side: Side) -> Places {
  var places = run.columns[column].places.on(side)
  for record in run.records {
    number = record.value(side, column).as_number() else continue
    if number.units % amount.step(max_rare_places) != 0 { continue }
    while number.units % amount.step(places) != 0 { places += 1 }
  }

  places
}

fn number_slips(printed_places: Places) -> List<Slip> {
  var slips: List<Slip> = [:sign_lost, :sign_flipped, :negative_as_zero, :blank_as_zero]
  for places in reverse 0..=printed_places {
    for mode in Mode.all { slips.push(:rounded(Rounding { places, mode })) }
  }

  for digits in reverse 1..=amount.max_whole_digits { slips.push(:overflowed(digits)) }
  for by in 1..=6 { slips.extend([:point_shifted(by), :point_shifted(-by)]) }
  slips
}

// Besides the usual pivots, this tries the ones that just take in every year that was changed.
fn year_slips(run: Run, mismatches: [Mismatch], side: Side) -> List<Slip> {
  years = mismatches.filter_map(it => slip.year_in(run.value(it, side)))
  var pivots = Set.of(usual_pivots)
  if years.filter(year => year / 100 == 19).min() is some(year) { pivots.add(year % 100) }
  if years.filter(year => year / 100 == 20).max() is some(year) { pivots.add(year % 100 + 1) }

  var slips: List<Slip> = [:century_dropped]
  for pivot in pivots { slips.push(:century_guessed(pivot)) }
  slips
}

// A field is at least as wide as the longest text that's in it.
fn text_slips(run: Run, mismatches: [Mismatch], side: Side) -> List<Slip> {
  var slips: List<Slip> = [:upper_cased, :zeros_dropped], widths = Set<Size>()
  for mismatch in mismatches {
    short = run.value(mismatch, side).as_text() else continue
    long = run.value(mismatch, side.other()).as_text() else continue
    if long.starts_with(short) { widths.add(short.char_count()) }
  }

  for width in widths.keys().sorted().reversed() { slips.push(:cut_short(width)) }
  slips
}

// One of the systems is taken to keep to its usual method, and every method is tried for the other.
fn calculations(run: Run, column: Size, formula: Formula) -> List<Habit> {
  methods = Both {
    legacy: methods_for(run, column, formula, :legacy),
    replacement: methods_for(run, column, formula, :replacement),
  }

  legacy = Results { column, formula, side: :legacy }.best_method(methods.legacy, run.records)
  replacement =
    Results { column, formula, side: :replacement }.best_method(methods.replacement, run.records)

  pairs = methods.replacement.map(it => Both { legacy, replacement: it })
    + methods.legacy.filter(it => it != legacy).map(it => Both { legacy: it, replacement })
  var habits: List<Habit> = [:knock_on(formula, Both { legacy, replacement })]
  for pair in pairs {
    if pair.legacy != pair.replacement { habits.push(:calculation(formula, pair)) }
  }

  habits
}

fn methods_for(run: Run, column: Size, formula: Formula, side: Side) -> List<Method> {
  var methods = List<Method>()
  for places in reverse run.columns[column].places.on(side)..=finest_places(run, column, side) {
    methods.extend(methods_to(places, run, formula))
  }

  methods
}

// Only an input with more decimal places than the result, such as a rate, is tried shortened.
fn methods_to(places: Places, run: Run, formula: Formula) -> List<Method> {
  var methods = Mode.all.map(mode => Method { rounding: Rounding { places, mode } })
  for input in formula.inputs().filter(input => run.columns[input].most_places() > places) {
    for kept in reverse places..run.columns[input].most_places() {
      for (early, late) in [
        (Mode.truncate, Mode.half_up),
        (:half_up, :half_up),
        (:truncate, :truncate),
      ] {
        shortcut = Shortcut { input, rounding: Rounding { places: kept, mode: early } }
        methods.push(Method { rounding: Rounding { places, mode: late }, shortcut })
      }
    }
  }

  methods
}

// One system's values in a calculated column.
pub data Results { column: Size, formula: Formula, side: Side }

fn Results.is_missed(self, method: Method, record: Record) -> Bool {
  method.result(@formula, record.values.on(@side)) != record.value(@side, @column)
}

spec fn Results.misses(self, method: Method, records: [Record]) -> Int {
  records.count(record => @is_missed(method, record))
}

// The first of the methods that fit these records best. Every record counts, since just a few ties
// may tell two modes apart. In each round, each method runs on to its next miss.
fn Results.best_method(self, methods: [Method], records: [Record]) -> Method {
  claim methods.has(result)
  claim every other in methods { @misses(result, records) <= @misses(other, records) }

  var reached = List<Size>.filled(methods.size, 0)
  for round in 0..=records.size {
    invariant reached.size == methods.size and every j, other in methods {
      reached[j] <= records.size and @misses(other, records[..reached[j]]) == round
    }

    for i, method in methods {
      invariant reached.size == methods.size and every j, other in methods {
        reached[j] <= records.size and @misses(other, records[..reached[j]]) == round + Int(j < i)
      }

      miss = records[reached[i]..].find_where(record => @is_missed(method, record))
      reached[i] += 1 + (miss else return method)
    }
  }

  panic("there's a method for each mode, and none misses more than every record")
}

// The methods that give the same values as `tried` where it's `reproduced`, and miss no more of the
// records `inside`. Of those that miss the very same ones, just the first is kept.
pub fn Results.no_worse_than(
  self,
  tried: Method,
  run: Run,
  reproduced: [Size],
  inside: [Size],
) -> List<Method> {
  limit = inside.count(at => @is_missed(tried, run.records[at]))
  if limit == 0 { return [tried] }

  var by_misses = Map<List<Size>, Method>()
  for method in [tried] + methods_for(run, @column, @formula, @side) {
    if reproduced.any(at => @is_missed(method, run.records[at])) { continue }
    missed = inside.filter(at => @is_missed(method, run.records[at]))
    if missed.size <= limit { _ = by_misses.get_or_insert(missed, method) }
  }

  by_misses.values()
}
