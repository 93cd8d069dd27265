import ./helpers { seat }

// Ann is at d1 and Bob is at d2. Only d3 has a phone.
fn small_floor() -> Floor {
  var floor = Floor(Map.of_pairs([("d1", []), ("d2", []), ("d3", ["phone"]), ("d4", [])]))
  expect floor.add("ann", seat("d1")) and floor.add("bob", seat("d2"))
  floor
}

test "a newcomer needs an empty, suitable desk" {
  var floor = small_floor()
  expect not floor.add("ann", seat("d4"))
  expect not floor.add("cy", seat("d1"))
  expect not floor.add("cy", seat("d9"))
  expect not floor.add("cy", seat("d3", ["phone", "standing"]))
  expect floor.add("cy", seat("d3", ["phone"]))
}

test "a desk has to be emptied before anyone moves in" {
  var floor = small_floor()
  ann_moves = Move { person: "ann", from: seat("d1"), to: seat("d2") }
  expect not floor.apply(ann_moves)
  expect floor.apply(Move { person: "bob", from: seat("d2"), to: seat("d4") })
  expect floor.apply(ann_moves)
}

test "a move begins where the person is, and ends at a suitable desk" {
  var floor = small_floor()
  expect not floor.apply(Move { person: "ann", from: seat("d2"), to: seat("d4") })
  expect not floor.apply(Move { person: "ann", from: seat("d1"), to: seat("d4", ["phone"]) })
  expect floor.apply(Move { person: "ann", from: seat("d1"), to: seat("d3", ["phone"]) })
}
