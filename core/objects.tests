test "an address means the same object until it's freed" {
  var objects = Objects()
  winch = objects.meet(0x20, 1)
  expect objects.meet(0x30, 2).slot != winch.slot
  expect objects.meet(0x20, 3) == winch and objects.count() == 2

  expect objects.forget(0x20) == winch and objects.count() == 1
  expect objects.meet(0x20, 4).object == Object { address: 0x20, first_event: 4 }
}

test "a freed object's slot goes to the next new one" {
  var objects = Objects()
  slot = objects.meet(0x20, 1).slot
  _ = objects.forget(0x20)
  expect objects.meet(0x30, 2).slot == slot
}

test "freeing an address where nothing lives does nothing" {
  var objects = Objects()
  expect objects.forget(0x20) is none and objects.count() == 0
}

expect "{Object { address: 0xbeef, first_event: 7 }}" == "0xbeef#7"
