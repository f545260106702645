// Where the analyst matches columns that the two outputs name differently.
import ../casefile { Case }
import ../reading/matches
import ../rules/run { Both }
import ../session

// The screen for outputs that share no name.
pub view Matching(names: Both<List<Text>>) {
  var partners = List<Text>.filled(names.legacy.size, "")

  fn apply() {
    var setup = session.setup
    for at, partner in @partners {
      if not partner.is_empty() { matches.make(edit setup.matches, names.legacy[at], partner) }
    }

    session.open(Case { ..session.case, setup })
  }

  <main class="matching">
    <h1>"Match some columns"</h1>
    <p class="muted">
      "The outputs share no name. For each old column that you want compared, choose the new one "
      "that’s the same. You can change this later, under Columns."
    </p>
    <form on.submit={apply()}>
      for at, name in names.legacy key at {
        <label>
          <span>{name}</span>
          <MatchField
            old_name={name}
            new_names={names.replacement}
            taken={@partners}
            partner={edit @partners[at]}
          />
        </label>
      }
      <footer>
        <button type="button" on.click={session.edit_outputs()}>"Back to the outputs"</button>
        <button class="primary" disabled={@partners.all(it => it.is_empty())}>"Compare"</button>
      </footer>
    </form>
  </main>
}

// `partner` is empty for no match. A name that's `taken` by another column isn't offered.
pub view MatchField(old_name: Str, new_names: List<Text>, taken: List<Text>, edit partner: Text) {
  <select aria-label="Match for {old_name}" value={edit @partner}>
    <option value="">"No match"</option>
    for name in new_names.filter(it => it == @partner or not taken.has(it)) {
      <option value={name}>{name}</option>
    }
  </select>
}
