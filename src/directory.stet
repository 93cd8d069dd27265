// Changes to the directory that need no movers. Each edits a draft of the State, which is discarded
// if the change is refused.
import ./names { Equipment, Name }
import ./refusal { Refusal }
import ./safeguards
import ./seating { Seat }
import ./sheet_keys
import ./state { Desk, Entry, EntryKey, max_desks, State }
import ./timeline

pub type Edit =
  | put_desk(desk: Name, equipment: Equipment)
  | retire(desk: Name)
  | hire(person: Name, seat: Seat)
  | leave(person: Name)

pub fn apply(edit state: State, change: Edit) {
  claim safeguards.is_draft_of(state, old state) and state.today == old state.today
  claim if succeeds and sheet_keys.read_back() {
    timeline.passes_over_shut_nights(old state, state)
  }

  // **The replay has nothing to catch.** Each of these leaves a State valid by itself.
  claim if succeeds and timeline.is_valid(old state) {
    timeline.keeps_sheets(old state, state) and timeline.is_valid(state)
  }

  match change {
    :put_desk(desk, equipment) => put_desk(edit state, desk, equipment)
    :retire(desk) => retire(edit state, desk)
    :hire(person, seat) => hire(edit state, person, seat)
    :leave(person) => leave(edit state, person)
  }

  proof if timeline.is_valid(old state) { safeguards.stays_valid_with_no_replay(old state, state) }
}

// Adds a desk, or changes its equipment.
fn put_desk(edit state: State, desk: Name, equipment: Equipment) {
  claim identical(state, State { ..old state, desks: state.desks })
    and state.desks.differs_only_at(old state.desks, desk)
  claim if succeeds { state.desks.row(desk)?.equipment == equipment }

  if not state.desks.has(desk) and state.desks.size() >= max_desks { fail Refusal(:full, "desks") }
  state.desks.put(desk, Desk { equipment })
  if state.final_occupant(desk) is some((person, seat)) { state.check_suitable(person, seat) }

  // Everyone else who'll sit here has a move that takes them away.
  pending = state.pending_at_desk(desk)
  for done, (_, Entry { move, .. }) in pending {
    invariant every (_, earlier) in pending[..done] {
      timeline.is_suitable(state, earlier.move.from)
    }

    state.check_suitable(move.person, move.from)
  }
}

fn retire(edit state: State, desk: Name) {
  claim identical(state, State { ..old state, desks: state.desks })
    and state.desks.differs_only_at(old state.desks, desk)
  claim if sheet_keys.read_back() { succeeds == is_unused(old state, desk) }
  claim if succeeds { state.desks.row(desk) is none }

  check_unused(state, desk)
  state.desks.remove(desk)
}

fn hire(edit state: State, person: Name, seat: Seat) {
  claim identical(state, State { ..old state, seats: state.seats })
    and state.seats.differs_only_at(old state.seats, person)
  claim if sheet_keys.read_back() {
    succeeds
      == ((old state).seats.row(person) is none
        and is_unused(old state, seat.desk)
        and timeline.is_suitable(old state, seat))
  }

  claim if succeeds { state.seats.row(person) == seat }

  if state.seats.has(person) { fail Refusal(:exists, "person {person}") }
  check_unused(state, seat.desk)
  state.check_suitable(person, seat)
  state.seats.insert(person, seat)
}

// Dropping someone's moves only leaves desks empty, so everyone else's can still be made.
fn leave(edit state: State, person: Name) {
  claim safeguards.is_draft_of(state, old state) and state.today == old state.today
  claim if succeeds and sheet_keys.read_back() { has_left(old state, state, person) }
  claim succeeds == ((old state).seats.row(person) is not none)

  _ = state.final_seat(person)
  keys = state.pending_for_person(person)
  for done, key in keys {
    invariant every other: EntryKey {
      state.sheets.row(other)
        == if keys[..done].has(other) { none } else { (old state).sheets.row(other) }
    }

    state.sheets.remove(key)
  }

  state.seats.remove(person)
}

// The person and their pending moves are gone, and nothing else is.
spec fn has_left(before: State, after: State, person: Name) -> Bool {
  after.today == before.today
    and identical(after.desks, before.desks)
    and (every other: Name {
      after.seats.row(other) == if other == person { none } else { before.seats.row(other) }
    })
    and every key: EntryKey {
      is_theirs = key.0 >= before.today and timeline.is_move_of(before, key, person)
      after.sheets.row(key) == if is_theirs { none } else { before.sheets.row(key) }
    }
}

// Whether the desk exists and is empty from this morning on.
spec fn is_unused(state: State, desk: Name) -> Bool {
  state.desks.row(desk) is not none
    and timeline.is_settled(state, desk)
    and every person: Name { state.seats.row(person)?.desk != desk }
}

fn check_unused(state: State, desk: Name) {
  claim if sheet_keys.read_back() { succeeds == is_unused(state, desk) }

  _ = state.equipment(desk)
  if state.final_occupant(desk) is some((person, _)) { fail Refusal(:occupied, "{desk} {person}") }
  if state.pending_at_desk(desk).last() is some(((night, _), _)) {
    fail Refusal(:booked, "{desk} {night}")
  }
}
