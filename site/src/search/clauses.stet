// Finds the best single clauses that one column offers for telling two groups of records apart.
import time
import ../rules/amount { Amount }
import ../rules/condition { Check, Clause }
import ../rules/run { Run }
import ../rules/value { Value }
import ./index { Ranked }

const max_named_values = 3

// Some records, by their places in the run. A condition should take in the hits and not the others.
pub data Groups { hits: List<Size>, others: List<Size> }
pub data Counts { hits: Int = 0, others: Int = 0 }

// `cost` is the logarithm of how many clauses like this one there were to choose from.
pub data Offer { clause: Clause, inside: Counts, cost: F64 }

pub fn Groups.counts(self) -> Counts { Counts { hits: @hits.size, others: @others.size } }
pub fn Counts.size(self) -> Int { @hits + @others }

pub fn Counts.hit_rate(self) -> F64 {
  if @hits == 0 { 0.0 } else { F64(@hits) / F64(@size()) }
}

fn Counts.plus(self, more: Counts) -> Counts {
  Counts { hits: @hits + more.hits, others: @others + more.others }
}

pub fn Counts.minus(self, less: Counts) -> Counts {
  Counts { hits: @hits - less.hits, others: @others - less.others }
}

// How much is learned, in nats, by knowing whether a record is inside. It's 0 unless hits are more
// common there.
pub fn information(inside: Counts, all: Counts) -> F64 {
  if inside.hit_rate() <= all.hit_rate() { return 0.0 }
  all.disorder() - inside.disorder() - all.minus(inside).disorder()
}

fn Counts.disorder(self) -> F64 { n_log_n(@size()) - n_log_n(@hits) - n_log_n(@others) }

fn n_log_n(n: Int) -> F64 {
  if n <= 1 { 0.0 } else { F64(n) * F64(n).ln() }
}

// `groups` has the records that the earlier clauses let in, and `all` counts every record.
pub fn offers(run: Run, ranked: Ranked, groups: Groups, all: Counts) -> List<Offer> {
  var counts = List.filled(ranked.holders.size, Counts {})
  for record in groups.hits { counts[ranked.ranks[record]].hits += 1 }
  for record in groups.others { counts[ranked.ranks[record]].others += 1 }

  var found = by_name(run, ranked, counts, groups.counts())
  if by_limit(run, ranked, counts, all) is some(offer) { found.push(offer) }
  found
}

// Lets in the values that have the most hits, or keeps out those that have the fewest.
fn by_name(run: Run, ranked: Ranked, counts: [Counts], within: Counts) -> List<Offer> {
  var places = ranked.nameable.filter(place => counts[place].size() > 0)
  places.sort_with((a, b) => counts[a].hit_rate() > counts[b].hit_rate())

  // Where a word and a number pick out the same records, the word is likelier to be the reason.
  cost_of_name = F64(ranked.nameable.size).ln() + (if ranked.ordered > 0 { 1.0 } else { 0.0 })

  var found = List<Offer>()
  for size in 1..=min(max_named_values, places.size) {
    (best, worst) = (places[..size].sorted(), places[places.size - size..].sorted())
    cost = F64(size) * cost_of_name
    among = clause_about(run, ranked, :among(best.map(place => ranked.value(run, place))))
    outside = clause_about(run, ranked, :outside(worst.map(place => ranked.value(run, place))))
    found.push(Offer { clause: among, inside: count_at(counts, best), cost })
    found.push(Offer { clause: outside, inside: within.minus(count_at(counts, worst)), cost })
  }

  found
}

fn clause_about(run: Run, ranked: Ranked, check: Check) -> Clause {
  Clause { column: ranked.column, check, kind: run.columns[ranked.column].kind }
}

fn count_at(counts: [Counts], places: [Int]) -> Counts {
  Counts {
    hits: places.sum(place => counts[place].hits),
    others: places.sum(place => counts[place].others),
  }
}

// Two neighboring values to cut between, and which side of the cut is let in.
data Cut { low: Int, high: Int, keeps_lower: Bool, inside: Counts }

fn by_limit(run: Run, ranked: Ranked, counts: [Counts], all: Counts) -> Offer? {
  present = List.filled_by(ranked.ordered, place => place).filter(place => counts[place].size() > 0)
  ordered = count_at(counts, present)
  var lower = Counts {}, best: Cut? = none, most = 0.0
  for i in 1..present.size {
    (low, high) = (present[i - 1], present[i])
    lower = lower.plus(counts[low])

    // The best cut is never in the middle of a stretch of just hits, or of just others.
    pair = counts[low].plus(counts[high])
    if pair.hits == 0 or pair.others == 0 { continue }
    for keeps_lower in [true, false] {
      inside = if keeps_lower { lower } else { ordered.minus(lower) }
      learned = information(inside, all)
      if learned > most {
        (best, most) = (Cut { low, high, keeps_lower, inside }, learned)
      }
    }
  }

  cut = try best
  check = limit_check(ranked.value(run, cut.low), ranked.value(run, cut.high), cut.keeps_lower)
  Offer {
    clause: clause_about(run, ranked, check),
    inside: cut.inside,
    cost: F64(present.size).ln(),
  }
}

fn limit_check(low: Value, high: Value, keeps_lower: Bool) -> Check {
  limit = match (low, high) {
    (:number(from), :number(to)) => Value.number(roundest_amount(from, to))
    (:date(from), :date(to)) => Value.date(roundest_date(from, to))
    else => high
  }

  if limit == low {
    return :compared(if keeps_lower { :at_most } else { :above }, limit)
  }

  :compared(if keeps_lower { :below } else { :at_least }, limit)
}

// A limit in a program is likelier to be 10,000 than 10,012.
fn roundest_amount(from: Amount, to: Amount) -> Amount {
  for zeros in reverse 1..=amount.max_places + amount.max_whole_digits {
    round = Amount { units: to.units - to.units.floor_mod(amount.ten_to(zeros)) }
    if round >= from { return round }
  }

  to
}

fn roundest_date(from: time.Date, to: time.Date) -> time.Date {
  starts = [(to.year - to.year % 10, 1), (to.year, 1), (to.year, to.month)]
  starts.filter_map(((year, month)) => time.Date.of(year, month, 1)).first_where(it => it > from)
    else to
}
