// Runs generated outputs through the whole search, and checks what's counted against whole cents.
import ../rules/amount
import ../rules/formula
import ../rules/habit { Habit }
import ../rules/ledger
import ../rules/rounding { Mode }
import ../search/analysis
import ../testing/damage { Damage, dollars }
import ../testing/runs { at_its_best, run_of }

data Fee { cents: i32, damage: Damage } where damage is not (:zeroed | :rounded)

fn output(cents: [Int?]) -> Text {
  "id,fee " + List.filled_by(cents.size, i => "{i},{dollars(cents[i])}").join(" ")
}

// The standard library has every mode but one.
fn round_plainly(number: Int, unit: Int, mode: Mode) -> Int {
  standard = Round.read(if mode == :truncate { "down" } else { mode.name })
    else return (2 * number + unit).floor_div(2 * unit) * unit
  (number.mul_div(1, unit, standard) else panic("it fits")) * unit
}

// Whether a slip turns one number of cents into the other.
fn turns_into(habit: Habit, legacy: Int?, replacement: Int?) -> Bool {
  :slip(side, slip) = habit else return false
  (start, end) = if side == :legacy { (replacement, legacy) } else { (legacy, replacement) }
  from = start else return slip == :blank_as_zero and end == 0
  to = end else return false
  match slip {
    :sign_lost => to == from.abs()
    :sign_flipped => to == -from
    :negative_as_zero => to == max(from, 0)
    :rounded(how) => to == round_plainly(from, 10.pow(2 - how.places), how.mode)
    :overflowed(digits) => to == from % 10.pow(digits + 2)
    :point_shifted(by) => if by > 0 { to == from * 10.pow(by) } else { from == to * 10.pow(-by) }
    :century_dropped | :century_guessed(_) => from % 100 == 0 and (from - to) % 100_00 == 0
    else => false
  }
}

test "whatever is approved, each mismatch is counted once, and only if it's exact" (
  fees: List<Fee>,
  is_reversed: Bool,
) {
  if fees.is_empty() { return }
  legacy: List<Int?> = fees.map(fee => Int(fee.cents))
  replacement = fees.map(fee => fee.damage.done_to(fee.cents))
  paired =
    run_of(output(legacy), output(replacement), treatments: [("id", :identifier), ("fee", :number)])
  var approved = analysis.analyze(paired, Map()).findings.map(at_its_best)
  if is_reversed { approved.reverse() }

  tallied = ledger.tally(paired, approved)
  var times_seen = List.filled(fees.size, 0)
  for cell in tallied.unexplained { times_seen[cell.record] += 1 }
  for defect in list(paired, approved, tallied) {
    for cell in defect.cells {
      times_seen[cell.record] += 1
      expect turns_into(defect.explanation.habit, legacy[cell.record], replacement[cell.record])
    }

    gaps = defect.cells.map(it => (replacement[it.record] else 0) - (legacy[it.record] else 0))
    expect defect.total?.net().plain(2) == dollars(gaps.sum())
    expect defect.total?.gross().plain(2) == dollars(gaps.sum(gap => gap.abs()))
  }

  expect times_seen
    == List.filled_by(fees.size, i => if legacy[i] == replacement[i] { 0 } else { 1 })
}

test "a product is rounded as whole numbers would round it" (usage: i16, rate: u16, mode: Mode) {
  line = "id,usage,rate 1,{usage},{dollars(Int(rate))}"
  values = run_of(line, line, treatments: [("id", :identifier)]).records[0].values.legacy
  product = formula.Formula.column(1).then(:multiply, :column(2))
  expect product.result(values, amount.Rounding { places: 1, mode })?.plain(2)
    == dollars(round_plainly(Int(usage) * rate, 10, mode))
}

type Usage = Int where -40 <= it <= 40
data Reading { usage: Usage, is_sign_lost: Bool, is_truncated: Bool }
type Readings = List<Reading> where 1 <= it.size <= 12

fn bill(id: Int, usage: Int, mode: Mode) -> Text {
  " {id},{usage},0.1437,{dollars(round_plainly(usage * 1437, 100, mode) / 100)}"
}

test "a calculated column's defect names a cause just when one of its records has one" (
  readings: Readings,
) {
  var legacy = "id,usage,rate,charge", replacement = "id,usage,rate,charge"
  for id, it in readings {
    legacy.add(bill(id, it.usage, :half_up))
    usage = if it.is_sign_lost { it.usage.abs() } else { it.usage }
    replacement.add(bill(id, usage, if it.is_truncated { :truncate } else { :half_up }))
  }

  paired = run_of(legacy, replacement, treatments: [("id", :identifier)])
  var given = Map<Size, formula.Formula?>()
  given[3] = formula.Formula.column(1).then(:multiply, :column(2))
  for finding in analysis.analyze(paired, given).findings {
    if finding.column != 3 or finding.habit is :slip(_, _) { continue }
    approved = [at_its_best(finding)]
    defect = list(paired, approved, ledger.tally(paired, approved))[0]
    has_cause =
      defect.cells.any(it => readings[it.record].is_sign_lost and readings[it.record].usage < 0)
    expect defect.causes.is_empty() == not has_cause
  }
}
