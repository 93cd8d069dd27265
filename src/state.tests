// These tests break each rule in `State.rules` on purpose, which the commands never do.

fn seat(desk: Name, needs: Equipment = []) -> Seat { Seat { desk, needs } }

// Ann is at d1, and needs its phone. Bob is at d2, and d3 and d4 are empty.
fn office() -> State {
  var state = State {}
  for desk in 1..=4 { state.desks.put("d{desk}", Desk { equipment: ["phone"] }) }
  state.seats.put("ann", seat("d1", ["phone"]))
  state.seats.put("bob", seat("d2"))
  state
}

fn is_allowed(before: State, make_edit: fn(edit State)) -> Bool {
  var after = copy before, tx = saved_state.fake_tx("", Moment.epoch())
  make_edit(edit after)
  saved_state.run_rules(before, after, edit tx)
  tx.broken_rule is none
}

test "nobody is left without a suitable desk" {
  expect is_allowed(office(), state => state.seats.put("cy", seat("d3", ["phone"])))
  expect not is_allowed(office(), state => state.seats.put("cy", seat("d3", ["standing"])))
  expect not is_allowed(office(), state => state.seats.put("cy", seat("d9")))
  expect not is_allowed(office(), state => state.desks.put("d1", Desk { equipment: [] }))
  expect not is_allowed(office(), state => state.desks.remove("d2"))
}
