// With only three, many rows have the same one.
type Name = ann | bo | cy

fn identities(names: [Name]) -> List<Identity> { names.map(it => [Value.text(it.name)]) }

test "each old row gets the first new row of its identity that's still free" (
  legacy: List<Name>,
  replacement: List<Name>,
) {
  var free = List<Size>.filled_by(replacement.size, row => row)
  var pairs = List<Both<Size>>(), unpaired = List<Size>()
  for row, name in legacy {
    match free.find_where(it => replacement[it] == name) {
      some(at) => pairs.push(Both { legacy: row, replacement: free.remove(at) })
      none => unpaired.push(row)
    }
  }

  expect find(identities(legacy), identities(replacement))
    == Partners { pairs, unpaired: Both { legacy: unpaired, replacement: free } }
}
