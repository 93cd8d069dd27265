// Why a replay that succeeds shows that every pending move works.
part of safeguards

spec fn shows(floor: Floor, state: State, at: Point) -> Bool {
  every person: Name { floor.seats.get(person) == seat_at(state, person, at) }
}

// Whether all is well from this morning up to a point.
spec fn works_until(state: State, end: Point) -> Bool {
  (every at: Point {
    if at.night >= state.today and not timeline.is_in_order(end, at) {
      timeline.seating_works(state, at)
    }
  })
    and every key: EntryKey {
      if key.0 >= state.today
          and not is_to_come(key, end)
          and state.sheets.row(key) is some(entry) {
        timeline.move_works(state, key, entry.move)
      }
    }
}

proof fn a_floor_works(state: State, floor: Floor, at: Point) {
  require state.is_office_of(floor), shows(floor, state, at)

  claim timeline.seating_works(state, at)
}

proof fn still_shows(state: State, floor: Floor, at: Point, later: Point) {
  require timeline.is_in_order(at, later)
  require every key: EntryKey {
    not timeline.is_between(key, at, later) or state.sheets.row(key) is none
  }

  claim shows(floor, state, at) == shows(floor, state, later)
}

proof fn replay_step(state: State, was: Floor, now: Floor, at: Point, key: EntryKey, move: Move) {
  require state.is_office_of(was), is_to_come(key, at), state.sheets.row(key)?.move == move
  require every other: EntryKey {
    if is_to_come(other, at) and state.sheets.row(other) is not none { key <= other }
  }

  require was.seats.get(move.person) == move.from, now.seats.get(move.person) == move.to
  require every _, seat in was.seats { seat.desk != move.to.desk }
  require every other: Name {
    other == move.person or now.seats.get(other) == was.seats.get(other)
  }

  require if shows(was, state, at) { works_until(state, at) }

  claim if shows(now, state, just_after(key)) { works_until(state, just_after(key)) }

  if shows(now, state, just_after(key)) {
    prove shows(was, state, just_before(key)) by {
      prove every person: Name {
        was.seats.get(person) == seat_at(state, person, just_before(key))
      } by {
        if person != move.person {
          timeline.stays_put(state, person, just_before(key), just_after(key))
        }
      }
    }

    still_shows(state, was, at, just_before(key))
    prove timeline.move_works(state, key, move)
    prove every point: Point {
      if timeline.is_in_order(at, point) and is_to_come(key, point) {
        timeline.seating_works(state, point)
      }
    } by {
      still_shows(state, was, at, point)
      a_floor_works(state, was, point)
    }
  }
}

proof fn replay_ends(state: State, floor: Floor, at: Point) {
  require state.is_office_of(floor),
    floor.seats.all((person, seat) => state.seats.row(person) == seat)
  require every key: EntryKey { not is_to_come(key, at) or state.sheets.row(key) is none }
  require if shows(floor, state, at) { works_until(state, at) }

  claim timeline.pending_moves_work(state)

  // Nobody has a move left, so the final seating is the one at this point.
  prove shows(floor, state, at)
}
