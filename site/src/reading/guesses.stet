// Guesses what kind a column is, and which notation each output prints it in.
import ../rules/run { Kind }
import ./notation { Notation }

// The kind that most of a column's cells are. Dates go first, since 20270108 is also a number.
pub fn guess_kind(cells: [Text]) -> Kind {
  filled = cells.count(cell => not cell.is_empty())
  for kind in [Kind.date, :number] {
    notations = notations_for(kind)
    readable = cells.count(cell => notations.any(it => it.parse(cell) is not none))
    if readable > 0 and readable * 10 >= filled * 7 { return kind }
  }

  :text
}

// The notation that a column is plainly in. It has to read at least a tenth more of the cells than
// its rival does, so that one garbled cell shows nothing.
pub fn shown_by(cells: [Text]) -> Notation? {
  [best, rival] =
    notations_for(guess_kind(cells)).sorted_by(it => misses(it, cells)) else return none
  if (misses(rival, cells) - misses(best, cells)) * 10 >= cells.size { best } else { none }
}

// The one notation of this kind that's `shown` by an output's other columns, if it holds for these
// cells. Its rival has to change the values of at least three for each odd one that only it fits.
pub fn settled_by(shown: [Notation], kind: Kind, cells: [Text]) -> Notation? {
  [usual_way] = notations_for(kind).filter(it => shown.has(it)) else return none
  rival = try notations_for(kind).first_where(it => it != usual_way)
  var odd = 0, changed = 0
  for cell in cells {
    value = usual_way.parse(cell)
    if value == rival.parse(cell) { continue }
    if value is none { odd += 1 } else { changed += 1 }
  }

  if changed >= 3 * odd { usual_way } else { none }
}

// What there is to go by when a column can be read either way, with the best evidence first.
pub data Hints {
  // The notations that the other columns of its own output show.
  own: List<Notation> = [],
  // The same column in the other output, and the notations that are shown there.
  other_cells: List<Text> = [],
  others: List<Notation> = [],
}

// Unless its own output settles it, this is the notation that reads the most cells. Where either
// would do, the hints decide, and failing that, a European file gets its own.
pub fn guess_notation(
  kind: Kind,
  cells: [Text],
  is_european: Bool,
  hints: Hints = Hints {},
) -> Notation {
  if settled_by(hints.own, kind, cells) is some(settled) { return settled }
  choices = if is_european { notations_for(kind).reversed() } else { notations_for(kind) }
  counts = choices.map(choice => misses(choice, cells))
  tied =
    List.filled_by(choices.size, i => i).filter(i => counts.min() == counts[i]).map(i => choices[i])
  if tied.size == 1 { return tied[0] }

  // An odd cell that's outnumbered in the other output mustn't decide this one either.
  settled_there = settled_by(hints.others, kind, hints.other_cells)
  tied.min_by(
    it => (
      not hints.own.has(it),
      settled_there != it,
      misses(it, hints.other_cells),
      not hints.others.has(it),
    )
  ) else panic("every kind has a notation")
}

fn misses(way: Notation, cells: [Text]) -> Int { cells.count(cell => way.parse(cell) is none) }

fn notations_for(kind: Kind) -> List<Notation> { Notation.all.filter(it => it.kind == kind) }
