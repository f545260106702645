// Guesses what kind a column is, and which notation each output prints it in.
import ../rules/run { Kind }
import ./notation { Notation }
import ./printout { Printout }
import ./sheet { Sheet }

// The kind that most of a column's cells are. Dates go first, since 20270108 is also a number.
pub fn guess_kind(cells: [Text]) -> Kind {
  filled = cells.count(cell => not cell.is_empty())
  for kind in [Kind.date, :number] {
    notations = notations_for(kind)
    readable = cells.count(cell => notations.any(it => it.parse(cell) is not none))
    if readable > 0 and readable * 10 >= filled * 7 { return kind }
  }

  :text
}

// Unless its own output's other columns settle it, this is the notation that reads the most cells.
pub fn guess_notation(kind: Kind, own: Printout, other: Printout = Printout {}) -> Notation {
  if settled_by(own.shown, kind, own.cells) is some(settled) { return settled }
  choices = if own.is_european { notations_for(kind).reversed() } else { notations_for(kind) }
  counts = choices.map(choice => misses(choice, own.cells))
  tied =
    List.filled_by(choices.size, i => i).filter(i => counts.min() == counts[i]).map(i => choices[i])
  if tied.size == 1 { return tied[0] }

  // The other output only has a say if the two are alike.
  if own.is_european == other.is_european {
    break_tie(tied, own, other)
  } else {
    break_tie(tied, own, Printout {})
  }
}

// The best evidence comes first. With none, it's the first of the notations that are `tied`.
fn break_tie(tied: [Notation], own: Printout, other: Printout) -> Notation {
  other_cells = other.written_out(other.cells)

  // An odd cell that's outnumbered in the other output mustn't decide this one either.
  settled_there = settled_by(other.shown, tied[0].kind, other_cells)
  tied.min_by(
    it => (
      not own.shown.has(it),
      settled_there != it,
      misses(it, other_cells),
      not other.shown.has(it),
    )
  ) else panic("every kind has a notation")
}

// The notation that each of an output's columns is plainly in, by the column's `name_key`.
pub type Survey { notations: Map<Text, Notation> }

// In a short output, one odd cell can make a column seem plain, so any that the others overrule is
// left out.
pub fn Survey.of(output: Sheet) -> Survey {
  var seeming = Survey { notations: Map() }
  for name in output.names {
    printed = Printout.of(output, name)
    shown = shown_by(printed.written_out(printed.sample())) else continue
    seeming.notations[sheet.name_key(name)] = shown
  }

  var plain = copy seeming
  for name, own in seeming.notations {
    others = seeming.beside(name)
    if others.has(own) { continue }
    printed = Printout.of(output, name)
    if settled_by(others, own.kind, printed.written_out(printed.cells)) is not none {
      _ = plain.notations.swap_remove(name)
    }
  }

  plain
}

// What the columns other than this one show.
pub fn Survey.beside(self, name: Str) -> List<Notation> {
  own = sheet.name_key(name)
  @notations.filter((key, _) => key != own).values()
}

// The notation that a column is plainly in. It has to read at least a tenth more of the cells than
// its rival does, so that one garbled cell shows nothing.
fn shown_by(cells: [Text]) -> Notation? {
  [best, rival] =
    notations_for(guess_kind(cells)).sorted_by(it => misses(it, cells)) else return none
  if (misses(rival, cells) - misses(best, cells)) * 10 >= cells.size { best } else { none }
}

// The one notation of this kind that's `shown` by an output's other columns, if it holds for these
// cells. Its rival has to change the values of at least three for each odd one that only it fits.
fn settled_by(shown: [Notation], kind: Kind, cells: [Text]) -> Notation? {
  [usual_way] = notations_for(kind).filter(it => shown.has(it)) else return none
  rival = try notations_for(kind).first_where(it => it != usual_way)
  var odd = 0, changed = 0
  for cell in cells {
    value = usual_way.parse(cell)
    if value == rival.parse(cell) { continue }
    if value is none { odd += 1 } else { changed += 1 }
  }

  if changed >= 3 * odd { usual_way } else { none }
}

fn misses(way: Notation, cells: [Text]) -> Int { cells.count(cell => way.parse(cell) is none) }

fn notations_for(kind: Kind) -> List<Notation> { Notation.all.filter(it => it.kind == kind) }
