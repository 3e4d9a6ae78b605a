import ./layout { Layout }
import ./memory { Ram }

fn Objects.end(edit self, id: Id) { @release(@forget(@address(id))) }

test "a freed object that's held keeps its row, but not its address" {
  var objects = Objects<Ram>.new(Layout().width)
  id = objects.meet(0x20, 1)
  objects.hold(id)
  objects.end(id)
  expect objects.meet(0x20, 2, guess: id) != id
  expect objects.object(id) == Label { address: 0x20, first_event: 1 }

  objects.release(id)
  expect objects.rows.count == 1
}

test "an address means the same object until it's freed" {
  var objects = Objects<Ram>.new(Layout().width)
  winch = objects.meet(0x20, 1)
  expect objects.meet(0x30, 2) != winch
  expect objects.meet(0x20, 3) == winch and objects.count() == 2

  objects.end(winch)
  expect objects.count() == 1
  successor = objects.meet(0x20, 4)
  expect objects.object(successor) == Label { address: 0x20, first_event: 4 }
}

test "a freed object's row goes to the next new one" {
  var objects = Objects<Ram>.new(Layout().width)
  id = objects.meet(0x20, 1)
  objects.end(id)
  expect objects.meet(0x30, 2) == id
}

test "nothing lives at an address that no event has named" {
  expect Objects<Ram>.new(Layout().width).find(each(u64(0), 0x20)) == no_row
}

test "naming or freeing one address changes no other" (changes: List<(Bool, u8)>) {
  var objects = Objects<Ram>.new(Layout().width), plain = Map<u64, Label>()
  for now, (is_free, pick) in changes {
    address = u64(pick % 32)
    if is_free and plain.swap_remove(address) is not none {
      objects.end(objects.find(address))
    } else {
      _ = objects.meet(address, now, objects.guess(address))
      _ = plain.get_or_insert(address, Label { address, first_event: now })
    }

    for other in u64(0)..32 { expect objects.get(objects.find(other)) == plain.get(other) }
  }
}

expect "{Object { address: 0xbeef, first_event: 7 }}" == "0xbeef#7"
