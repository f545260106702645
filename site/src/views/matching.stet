// Where the analyst matches columns that the two outputs name differently.

// `partner` is empty for no match. A name that's `taken` by another column isn't offered.
pub view MatchField(old_name: Str, new_names: List<Text>, taken: List<Text>, edit partner: Text) {
  <select aria-label="Match for {old_name}" value={edit @partner}>
    <option value="">"No match"</option>
    for name in new_names.filter(it => it == @partner or not taken.has(it)) {
      <option value={name}>{name}</option>
    }
  </select>
}
