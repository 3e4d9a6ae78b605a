import ./memory { Ram }

test "a stored pair is found, and is hashed only if both its objects have others" (
  picks: List<u8>,
) {
  var layout = Layout(), pairs = Pairs<Ram>.new(edit layout)
  var objects = Objects<Ram>.new(layout.width), stored = Map<[Id; 2], Id>()
  ids = List.filled_by(3, address => objects.meet(u64(address), 1))
  choices = List.filled_by(9, n => [ids[n / 3], ids[n % 3]])
  for pick in picks {
    chosen = choices[pick % 9]
    match stored.swap_remove(chosen) {
      some(pair) => pairs.remove(edit objects, pair)
      none => stored[chosen] = pairs.add(edit objects, chosen)
    }

    for members in choices {
      expect pairs.find(objects, members) == (stored.get(members) else no_row)
    }

    expect pairs.by_members.count == stored.count((members, _) => {
      [0, 1].all(side => stored.count((other, _) => other[side] == members[side]) > 1)
    })
  }
}
