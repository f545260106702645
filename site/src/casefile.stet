// All that the analyst has given the page. Everything else is worked out from it.
import json { Json }
import ./reading/copybook { Copybook }
import ./reading/dates { Orders }
import ./reading/formula_text
import ./reading/lines { Skip }
import ./reading/matches { Matches }
import ./reading/pairing
import ./reading/sheet { Sheet, Unreadable }
import ./reading/sources { Treatment }
import ./rules/formula { Formula }
import ./rules/renumbering { Renumbering }
import ./rules/review { Review }
import ./rules/run { Both, Column, Side }
import ./rules/tolerance { Tolerance }
import ./search/analysis { Analysis }
import ./search/formulas

// What she has said about the columns, by each one's `name_key`. A formula is as she typed it.
pub data Setup {
  treatments: Map<Text, Treatment> = Map(),
  formulas: Map<Text, Text> = Map(),
  matches: Matches = Map(),
  date_orders: Both<Orders> = Both { legacy: Map(), replacement: Map() },
  tolerances: Map<Text, Tolerance> = Map(),
}

// How one output is to be read. If its copybook is blank, it has a header and separators.
pub data Format { copybook: Text = "", skip: Skip = Skip {} }

pub const plain_formats = Both { legacy: Format {}, replacement: Format {} }

pub data Case {
  outputs: Both<Text> = Both { legacy: "", replacement: "" },
  formats: Both<Format> = plain_formats,
  setup: Setup = Setup {},
}

pub Case is Json

pub fn Case.has_outputs_of(self, other: Case) -> Bool {
  @outputs == other.outputs and @formats == other.formats
}

// The names of a run's columns, in order.
pub type Layout = List<Text>

// An explanation knows its columns by their places, so it only makes sense for one layout. It
// carries over to any later run that has the same one, such as a rerun after a fix.
pub data Decisions { reviews: Map<Layout, Review> = Map() }
pub Decisions is Json

pub fn write_decisions(decisions: Decisions) -> Text {
  json.encode_deep(decisions) catch _ { panic("no formula is long enough to nest too deeply") }
}

pub fn layout_of(columns: [Column]) -> Layout { columns.map(column => sheet.name_key(column.name)) }

pub fn Decisions.review_of(edit self, layout: Layout) -> edit Review {
  @reviews.get_or_insert(layout, Review {})
}

// A change of matches gives a run another layout, and its decisions move there. None stays behind,
// or one that she later reopened would come back with the old layout.
pub fn Decisions.carry_over(edit self, before: [Column], after: [Column]) {
  decided = @reviews.swap_remove(layout_of(before)) else return
  carried = Renumbering.between(before, after).review(decided)
  earlier = @reviews.get(layout_of(after)) else Review {}
  var joined = Review {}
  for review in [carried, earlier] {
    for explanation in review.approved { joined.approve(explanation) }
    for explanation in review.rejected { joined.reject(explanation) }
  }

  @reviews[layout_of(after)] = joined
}

pub data Problem { side: Side, message: Text, is_in_copybook: Bool = false }

// Outputs are `unmatched` if they share no name. That has each one's names.
pub type Outcome = analyzed(Analysis) | unmatched(Both<List<Text>>) | refused(List<Problem>)

fn Case.sheet_on(self, side: Side) -> Sheet {
  (output, format) = (@outputs.on(side), @formats.on(side))
  var book: Copybook? = none
  if not format.copybook.is_blank() {
    book = Copybook.read(format.copybook) catch unreadable {
      fail Problem { side, message: unreadable.message, is_in_copybook: true }
    }
  }

  match book {
    some(found) => Sheet.read_by(found, output, skip: format.skip)
    none => Sheet.read(output, skip: format.skip)
  } catch unreadable {
    fail Problem { side, message: unreadable.message }
  }
}

pub fn Case.examine(self) -> Outcome {
  var sheets = List<Sheet>(), problems = List<Problem>()
  for side in Side.all {
    sheets.push(@sheet_on(side) catch problem {
      problems.push(problem)
      continue
    })
  }

  if not problems.is_empty() { return :refused(problems) }
  var both = Both { legacy: sheets.remove(0), replacement: sheets.remove(0) }
  matches.apply(@setup.matches, edit both.legacy, both.replacement)
  paired = pairing.pair(
    both,
    @setup.treatments,
    orders: @setup.date_orders,
    tolerances: @setup.tolerances,
  ) catch _ {
    return :unmatched(Both { legacy: both.legacy.names, replacement: both.replacement.names })
  }

  // A formula that was typed for earlier outputs may name a column that these don't have.
  given = @setup.read_formulas(paired.columns).understood
  :analyzed(analysis.analyze(paired, given))
}

// The word "none" is understood as a column that isn't calculated. A mistake is a sentence.
pub data Reading { understood: Map<Size, Formula?> = Map(), mistakes: List<Text> = [] }

pub fn Setup.read_formulas(self, columns: [Column]) -> Reading {
  var reading = Reading {}, known = List<Formula?>.filled(columns.size, none)
  for at, column in columns {
    name = sheet.name_key(column.name)
    typed = @formulas.get(name) else continue

    // The formula is kept for when the column is compared as numbers again.
    if column.kind != :number or @treatments.get(name) is some(:ignored | :identifier) { continue }
    known[at] = read_formula(typed, columns, at, known) catch unreadable {
      reading.mistakes.push("{column.name}: {unreadable.message}")
      continue
    }

    reading.understood[at] = known[at]
  }

  reading
}

// Two columns that were calculated from each other would explain each other's mismatches away.
fn read_formula(typed: Str, columns: [Column], at: Size, known: [Formula?]) -> Formula? {
  if typed.equals_no_case_ascii("none") { return none }
  parsed = formula_text.parse(typed, columns)
  if parsed.inputs().any(input => formulas.depends_on(known, input, at)) {
    fail Unreadable { message: "A column can’t be calculated from itself." }
  }

  parsed
}
