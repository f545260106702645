// Searches for short conditions that describe one group of records and not another.
import ../rules/condition { Condition }
import ../rules/run { Run }
import ./clauses { Counts, Groups }
import ./index { Index }

const max_clauses = 3
const max_results = 3

// How many of the best conditions of one length are tried with a further clause.
const beam_width = 4

// Something always fits a little by chance, so a clause has to beat its own cost by this much.
const margin = 1.5

// A condition, with the counts of the records that meet it.
pub data Scope { condition: Condition, inside: Counts }

// The first of these whose condition says the same as this one.
pub fn among(scopes: [Scope], condition: Condition) -> Scope? {
  scopes.first_where(it => it.condition.says_same(condition))
}

// `worth` is what the condition tells about the hits, less the cost of all of its clauses.
data Attempt { scope: Scope, cost: F64, worth: F64 }

// Returns the best first, and nothing if no condition does better than chance. No clause is about
// the column `without`.
pub fn search(run: Run, index: Index, groups: Groups, without: Size? = none) -> List<Scope> {
  var beam = [
    Attempt {
      scope: Scope { condition: Condition {}, inside: groups.counts() },
      cost: 0.0,
      worth: 0.0,
    },
  ].list()
  var found = List<Attempt>()
  for _ in 0..max_clauses {
    beam = best_of(
      beam.flat_map(attempt => refinements(run, index, groups, attempt, without)),
      beam_width,
    )
    found.extend(beam)
  }

  best = best_of(found, max_results)
  scopes =
    best.filter(attempt => attempt.worth * 2.0 >= best[0].worth).map(attempt => attempt.scope)
  scopes.filter(scope => not scopes.any(other => other.beats(scope)))
}

// A condition that's no shorter than another, and fits worse in every way, isn't worth offering.
fn Scope.beats(self, other: Scope) -> Bool {
  @inside != other.inside
    and @condition.clauses.size <= other.condition.clauses.size
    and @inside.hits >= other.inside.hits
    and @inside.others <= other.inside.others
}

fn refinements(
  run: Run,
  index: Index,
  groups: Groups,
  attempt: Attempt,
  without: Size?,
) -> List<Attempt> {
  if attempt.scope.inside.others == 0 { return [] }
  within = meeting(run, index, groups, attempt.scope.condition)
  var longer = List<Attempt>()
  for ranked in index {
    if without == ranked.column { continue }
    for offer in clauses.offers(run, ranked, within, groups.counts()) {
      cost = attempt.cost + offer.cost + F64(index.size).ln() + margin
      worth = clauses.information(offer.inside, groups.counts()) - cost
      if worth <= attempt.worth { continue }
      scope = Scope {
        condition: attempt.scope.condition.narrowed(offer.clause),
        inside: offer.inside,
      }

      longer.push(Attempt { scope, cost, worth })
    }
  }

  longer
}

// Conditions that let in the same numbers of records are taken for one, said in different ways.
fn best_of(take attempts: List<Attempt>, count: Size) -> List<Attempt> {
  attempts.sort_with((a, b) => a.worth > b.worth)
  var best = List<Attempt>()
  for attempt in take attempts {
    if best.size < count and best.all(it => it.scope.inside != attempt.scope.inside) {
      best.push(attempt)
    }
  }

  best
}

fn meeting(run: Run, index: Index, take groups: Groups, condition: Condition) -> Groups {
  for clause in condition.clauses {
    ranked = index.first_where(it => it.column == clause.column)
      else panic("a clause comes from the index")
    passes =
      List.filled_by(ranked.holders.size, place => clause.check.passes(ranked.value(run, place)))
    groups.hits.retain(record => passes[ranked.ranks[record]])
    groups.others.retain(record => passes[ranked.ranks[record]])
  }

  groups
}

// What sets these records apart from all the rest of a run's.
pub fn profile(run: Run, index: Index, records: [Size]) -> List<Scope> {
  var is_hit = List.filled(run.records.size, false)
  for record in records { is_hit[record] = true }
  others = List<Size>.filled_by(run.records.size, at => at).filter(at => not is_hit[at])
  search(run, index, Groups { hits: records, others })
}
