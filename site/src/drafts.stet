// What the analyst has filled in under Columns, and how that becomes her setup.
import ./casefile { Setup }
import ./reading/matches
import ./reading/sheet
import ./reading/sources { Treatment }
import ./rules/run { Both, Column, DateOrder, Side }
import ./rules/tolerance { Tolerance }

// One column's fields. A column that only one output has gets no treatment. `partner` is the new
// output's column that it's to be matched with, or is empty.
pub data Draft {
  key name: Text,
  column: Column,
  treatment: Treatment?,
  orders: Both<DateOrder?>,
  tolerance: Text,
  formula: Text,
  partner: Text,
}

// Each mistake is a sentence that starts with its column's name.
pub data Refused { mistakes: List<Text> }

pub fn Draft.of(column: Column, setup: Setup) -> Draft {
  Draft {
    name: column.name,
    column,
    treatment: treatment_in(setup, column),
    orders: orders_in(setup, column),
    tolerance: setup.tolerances.get(key_of(column))?.written else "",
    formula: setup.formulas.get(key_of(column)) else "",
    partner: partner_of(column),
  }
}

// Her choice, or else the page's guess.
fn treatment_in(setup: Setup, column: Column) -> Treatment? {
  guess = try sources.treatment_of(column)
  agreeing_with(orders_in(setup, column), setup.treatments.get(key_of(column)) else guess)
}

fn orders_in(setup: Setup, column: Column) -> Both<DateOrder?> {
  Both.from(side => setup.date_orders.on(side).get(try own_key(column, side)))
}

fn partner_of(column: Column) -> Text {
  if column.old_name is none { "" } else { column.name }
}

fn key_of(column: Column) -> Text { sheet.name_key(column.name) }

// The `name_key` of what one output calls this column, if it has it.
pub fn own_key(column: Column, side: Side) -> Text? {
  if column.role == :only_in(side.other()) { return none }
  sheet.name_key(if side == :legacy { column.old_name else column.name } else { column.name })
}

// It's none unless the column is matched, or is only in the old output.
pub fn name_to_match(column: Column) -> Text? {
  if column.role == :only_in(:legacy) { column.name } else { column.old_name }
}

pub fn Draft.is_number(self) -> Bool {
  chosen = @treatment else return @column.kind == :number and not has_any(@orders)
  chosen == :number
}

// A date order makes a column of dates, so whichever of the two she set last wins.
pub fn Draft.follow_orders(edit self) {
  @treatment = @treatment.map(chosen => agreeing_with(@orders, chosen))
}

pub fn Draft.follow_treatment(edit self) {
  if @treatment is some(:number | :text) { @orders = Both { legacy: none, replacement: none } }
}

fn agreeing_with(orders: Both<DateOrder?>, treatment: Treatment) -> Treatment {
  if has_any(orders) and treatment is :number | :text { :date } else { treatment }
}

fn has_any(orders: Both<DateOrder?>) -> Bool { Side.all.any(side => orders.on(side) is not none) }

// There's a draft for each of a run's columns. What was said of any other run's columns is kept.
pub fn revise(take setup: Setup, drafts: [Draft]) -> Setup {
  var mistakes = List<Text>()
  for draft in drafts {
    draft.save_treatment(edit setup)
    draft.save_orders(edit setup)
    draft.save_formula(edit setup)
    draft.save_tolerance(edit setup) catch _ {
      mistakes.push(
        "{draft.name}: A tolerance is written in digits, with one point at most, such as 0.01."
      )
    }
  }

  // A match hands a formula on to its partner, whose own draft would otherwise overwrite it.
  for draft in drafts { draft.save_match(edit setup) }

  columns = drafts.map(it => Column { ..it.column, kind: it.treatment?.kind else it.column.kind })
  mistakes += setup.read_formulas(columns).mistakes
  if not mistakes.is_empty() { fail Refused { mistakes } }
  setup
}

// The guess for a blank column rests on nothing, so if she leaves that, a rerun makes its own. An
// identifier is always saved, since that's what stops it from being a guess.
fn Draft.save_treatment(self, edit setup: Setup) {
  is_left_open = @column.is_blank
    and @treatment is some(:number | :date | :text | :ignored)
    and @treatment == treatment_in(setup, @column)
  if not is_left_open { put(edit setup.treatments, key_of(@column), @treatment) }
}

fn Draft.save_orders(self, edit setup: Setup) {
  if own_key(@column, :legacy) is some(name) {
    put(edit setup.date_orders.legacy, name, @orders.legacy)
  }

  if own_key(@column, :replacement) is some(name) {
    put(edit setup.date_orders.replacement, name, @orders.replacement)
  }
}

fn Draft.save_formula(self, edit setup: Setup) {
  typed: Text? = if @formula.is_blank() { none } else { @formula.trim() }
  put(edit setup.formulas, key_of(@column), typed)
}

// A column that isn't compared as numbers keeps the one that it had, for when it is again.
fn Draft.save_tolerance(self, edit setup: Setup) {
  if @treatment is not some(:number) { return }
  put(edit setup.tolerances, key_of(@column), Tolerance.read(@tolerance.trim()))
}

fn Draft.save_match(self, edit setup: Setup) {
  if @partner == partner_of(@column) { return }
  old_name = name_to_match(@column) else panic("no other column has a field for its match")

  // How it was compared with one partner says nothing of the next.
  _ = setup.treatments.swap_remove(key_of(@column))
  if @partner.is_empty() { return matches.undo(edit setup.matches, old_name) }

  matches.make(edit setup.matches, old_name, @partner)
  if setup.formulas.swap_remove(sheet.name_key(old_name)) is some(typed) {
    _ = setup.formulas.get_or_insert(sheet.name_key(@partner), typed)
  }
}

fn put<T>(edit settings: Map<Text, T>, name: Str, take setting: T?) {
  match take setting {
    some(given) => settings[name] = given
    none => _ = settings.swap_remove(name)
  }
}
