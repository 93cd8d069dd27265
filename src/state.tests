// These tests break each rule in `State.rules` on purpose, which the commands never do.
import ./helpers { broken_rule, january, seat }

// Ann is at d1, and needs its phone. Bob is at d2, and d3 and d4 are empty.
fn office() -> State {
  var state = State { today: january(7) }
  for desk in 1..=4 { state.desks.put("d{desk}", Desk { equipment: ["phone"] }) }
  state.seats.put("ann", seat("d1", ["phone"]))
  state.seats.put("bob", seat("d2"))
  state
}

// Books a move as a project would, but with no checks.
fn book(edit state: State, day: time.Day, person: Name, desk: Name, capacity: MoveCount = 9) {
  from = state.seats.get(person) else panic("no such person")
  move = Move { person, from, to: Seat { ..from, desk } }
  state.add_entry(january(day), Entry { move, stay: :final, project: "p", capacity }) catch _ {
    panic("it's full")
  }

  state.seats.put(person, move.to)
}

// Ann goes to d3 on the 7th, and on to d4 on the 9th.
fn moving_office() -> State {
  var state = office()
  book(edit state, 7, "ann", "d3")
  book(edit state, 9, "ann", "d4")
  state
}

fn is_allowed(before: State, make_edit: fn(edit State)) -> Bool {
  var after = copy before
  make_edit(edit after)
  broken_rule(before, after) is none
}

test "nobody is left without a suitable desk" {
  expect is_allowed(office(), state => state.seats.put("cy", seat("d3", ["phone"])))
  expect not is_allowed(office(), state => state.seats.put("cy", seat("d3", ["standing"])))
  expect not is_allowed(office(), state => state.seats.put("cy", seat("d9")))
  expect not is_allowed(office(), state => state.desks.put("d1", Desk { equipment: [] }))
  expect not is_allowed(office(), state => state.desks.remove("d2"))
}

test "no final desk is shared" {
  expect not is_allowed(office(), state => state.seats.put("cy", seat("d2")))
  expect not is_allowed(office(), state => state.seats.put("bob", seat("d1")))
  expect is_allowed(office(), state => {
    book(edit state, 8, "bob", "d3")
    book(edit state, 8, "ann", "d2")
    book(edit state, 8, "bob", "d1")
  })
}

test "a morning's seating follows the nights before it" {
  desks = [7, 8, 9, 10].map(day => moving_office().seat_on("ann", january(day))?.desk else "")
  expect desks == ["d1", "d3", "d3", "d4"]
}

test "a desk that's filled and emptied in one night is empty on both mornings" {
  var state = office()
  book(edit state, 8, "ann", "d3")
  book(edit state, 8, "bob", "d1")
  book(edit state, 8, "ann", "d2")
  for (day, expected) in [(7, "ann bob -"), (8, "ann bob -"), (9, "bob ann -")] {
    occupants = ["d1", "d2", "d3"].map(desk => state.occupant_on(desk, january(day)) else "-")
    expect occupants.join(" ") == expected
  }
}

test "nobody moves into a desk before it's emptied" {
  expect is_allowed(moving_office(), state => book(edit state, 9, "bob", "d3"))
  expect not is_allowed(moving_office(), state => book(edit state, 8, "bob", "d3"))
  expect not is_allowed(moving_office(), state => state.seats.put("cy", seat("d1")))
}

test "a desk stays suitable for someone who only passes through" {
  expect not is_allowed(moving_office(), state => state.desks.put("d3", Desk { equipment: [] }))
  expect not is_allowed(moving_office(), state => state.desks.remove("d1"))
}

test "a desk's equipment may change, so long as it suits everyone who'll sit there" {
  desk = each("d1", "d3", "d4")
  for (equipment, is_suitable) in [("lamp,phone", true), ("lamp", false)] {
    changed = Desk { equipment: helpers.equipment(equipment) }
    expect is_suitable == is_allowed(moving_office(), state => state.desks.put(desk, changed))
  }
}

test "someone who leaves takes all of their pending moves, and nobody else's" {
  var busy = moving_office()
  book(edit busy, 8, "bob", "d1")
  (first, second, bobs) = (each(false, true), each(false, true), each(false, true))
  expect (first and second and not bobs) == is_allowed(busy, state => {
    state.seats.remove("ann")
    for (day, is_dropped) in [(7, first), (9, second), (8, bobs)] {
      if is_dropped { state.sheets.remove((january(time.Day(day)), 1)) }
    }
  })
}

test "a person's moves join up, and end at their final seat" {
  expect not is_allowed(moving_office(), state => book(edit state, 8, "ann", "d1"))
  expect not is_allowed(moving_office(), state => state.seats.put("ann", seat("d4")))
  expect not is_allowed(moving_office(), state => state.seats.remove("ann"))
}

test "a night is never over any of its projects' capacities" {
  expect is_allowed(moving_office(), state => book(edit state, 7, "bob", "d1", capacity: 2))
  expect not is_allowed(moving_office(), state => book(edit state, 7, "bob", "d1", capacity: 1))

  var tight = office()
  book(edit tight, 7, "ann", "d3", capacity: 1)
  expect not is_allowed(tight, state => book(edit state, 7, "bob", "d4"))
}

test "the past and the committed moves stay as they are" {
  expect not is_allowed(office(), state => { state.today = january(6) })
  expect not is_allowed(office(), state => book(edit state, 6, "bob", "d3"))
  expect not is_allowed(moving_office(), state => state.sheets.remove((january(7), 1)))
  expect not is_allowed(moving_office(), state => {
    state.sheets.remove((january(9), 1))
    state.seats.put("ann", seat("d3", ["phone"]))
  })

  expect not is_allowed(moving_office(), state => {
    _ = state.sheets.update((january(7), 1), entry => { entry.move.from.needs = [] })
  })
}

test "nobody changes desks without a move on a sheet" {
  expect not is_allowed(office(), state => state.seats.put("bob", seat("d3")))

  // Bob's moves join up and end at his final seat, but they don't begin where he is.
  expect not is_allowed(office(), state => {
    state.seats.put("bob", seat("d3"))
    book(edit state, 8, "bob", "d4")
  })

  expect not is_allowed(office(), state => {
    state.seats.put("bob", seat("d3"))
    book(edit state, 8, "bob", "d2")
  })

  // New needs at the same desk take no move.
  expect is_allowed(office(), state => state.seats.put("bob", seat("d2", ["phone"])))
}

// Takes back Ann's second move.
fn stop_at_d3(edit state: State) {
  state.sheets.remove((january(9), 1))
  state.seats.put("ann", seat("d3", ["phone"]))
}

test "a pending move is only dropped or replaced by a change that revises its project" {
  for (project, may_drop) in [("p", true), ("q", false)] {
    expect may_drop == is_allowed(moving_office(), state => {
      state.revise(project)
      stop_at_d3(edit state)
    })

    expect may_drop == is_allowed(moving_office(), state => {
      state.revise(project)
      stop_at_d3(edit state)
      book(edit state, 9, "ann", "d1")
    })
  }

  var revised_earlier = moving_office()
  revised_earlier.revise("p")
  expect not is_allowed(revised_earlier, state => stop_at_d3(edit state))
}

test "a revision can't drop a made move, or leave a move that can't be made" {
  var later = moving_office()
  later.advance_to(january(8))
  expect not is_allowed(later, state => {
    state.revise("p")
    state.sheets.remove((january(7), 1))
  })

  book(edit later, 10, "bob", "d3")
  book(edit later, 11, "bob", "d1")
  expect not is_allowed(later, state => {
    state.revise("p")
    stop_at_d3(edit state)
  })
}

// The 7th is a Thursday.
test "no move is put on a shut night, and no night is shut that has one" {
  var weekends = office()
  weekends.shut_days = Set.of([calendar.Weekday.sat, calendar.Weekday.sun])
  weekends.named_nights.put(january(8), :shut)
  weekends.named_nights.put(january(10), :open)
  for (day, is_open) in [(7, true), (8, false), (9, false), (10, true), (17, false)] {
    expect is_open == is_allowed(weekends, state => book(edit state, time.Day(day), "bob", "d3"))
  }

  book(edit weekends, 10, "bob", "d3")
  expect not is_allowed(weekends, state => state.named_nights.remove(january(10)))
  for (day, is_free) in [(7, false), (8, true), (9, false)] {
    night = january(time.Day(day))
    expect is_free == is_allowed(moving_office(), state => state.named_nights.put(night, :shut))
    expect is_free == is_allowed(moving_office(), state => {
      state.shut_days = Set.of([weekday_of(night.day_number())])
    })
  }
}
