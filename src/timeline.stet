// What the stored data means, for claims: who sits where at each point in the movers' work, and
// what makes a State valid. Nothing here runs, and nothing here uses the indexes.
part proofs/timeline

import time { Date }
import ./calendar { weekday_of }
import ./names { Name }
import ./seating { Move, Seat }
import ./sheet_keys
import ./state { Entry, EntryKey, State }

// The point just before a line of a night's sheet, which needn't have that line.
pub spec data Point { night: Date, line: Int } where Int.min_value() <= line <= Int.max_value() + 1

pub spec fn morning_of(date: Date) -> Point { Point { night: date, line: Int.min_value() } }

pub spec fn just_before(key: EntryKey) -> Point { Point { night: key.0, line: key.1 } }

pub spec fn just_after(key: EntryKey) -> Point { Point { night: key.0, line: key.1 + 1 } }

// No line of any sheet comes after this.
pub spec fn the_end() -> Point {
  Point { night: Date { year: 9999, month: 12, day: 31 }, line: Int.max_value() + 1 }
}

pub spec fn is_in_order(at: Point, later: Point) -> Bool {
  at.night < later.night or (at.night == later.night and at.line <= later.line)
}

pub spec fn is_to_come(key: EntryKey, at: Point) -> Bool { is_in_order(at, just_before(key)) }

pub spec fn is_between(key: EntryKey, at: Point, later: Point) -> Bool {
  is_to_come(key, at) and not is_to_come(key, later)
}

pub spec fn is_move_of(state: State, key: EntryKey, person: Name) -> Bool {
  state.sheets.row(key) is some(entry) and entry.move.person == person
}

pub spec fn next_move(state: State, person: Name, at: Point) -> EntryKey? {
  opaque

  claim if result is some(key) { Int.min_value() <= key.1 <= Int.max_value() }
  claim if result is some(key) { is_to_come(key, at) and is_move_of(state, key, person) }
  claim every key: EntryKey {
    if is_to_come(key, at) and is_move_of(state, key, person) {
      result is some(first) and first <= key
    }
  }

  rows = state.sheets.entries()
  rows.first_where(row => is_to_come(row.0, at) and row.1.move.person == person)?.0
}

pub spec fn last_move(state: State, person: Name, at: Point, later: Point) -> EntryKey? {
  opaque

  claim if result is some(key) {
    is_between(key, at, later) and is_move_of(state, key, person)
  }

  claim every key: EntryKey {
    if is_between(key, at, later) and is_move_of(state, key, person) {
      result is some(last) and key <= last
    }
  }

  rows = state.sheets.entries()
  rows.last_where(row => is_between(row.0, at, later) and row.1.move.person == person)?.0
}

pub spec fn uses_desk(state: State, key: EntryKey, desk: Name) -> Bool {
  state.sheets.row(key) is some(entry)
    and (entry.move.from.desk == desk or entry.move.to.desk == desk)
}

// Whether no pending move uses a desk.
pub spec fn is_settled(state: State, desk: Name) -> Bool {
  every key: EntryKey { key.0 < state.today or not uses_desk(state, key, desk) }
}

pub spec fn has_no_pending_move(state: State, person: Name) -> Bool {
  every key: EntryKey { key.0 < state.today or not is_move_of(state, key, person) }
}

pub spec fn is_pending_in(state: State, key: EntryKey, project: Name) -> Bool {
  key.0 >= state.today and state.sheets.row(key)?.project == project
}

// Whether this is the last move that a person has made, and it was to the temporary desk where a
// project still has them this morning.
pub spec fn is_move_aside(state: State, key: EntryKey, person: Name, project: Name) -> Bool {
  key.0 < state.today
    and state.sheets.row(key) is some(entry)
    and entry.move.person == person
    and entry.project == project
    and entry.stay is :temporary
    and is_at(state, person, entry.move.to.desk, morning_of(state.today))
    and every later: EntryKey {
      later <= key or later.0 >= state.today or not is_move_of(state, later, person)
    }
}

// A person is where their next move begins, or at their final seat if they have none left.
pub spec fn seat_at(state: State, person: Name, at: Point) -> Seat? {
  match next_move(state, person, at) {
    some(key) => state.sheets.row(key)?.move.from
    none => state.seats.row(person)
  }
}

pub spec fn is_at(state: State, person: Name, desk: Name, at: Point) -> Bool {
  seat_at(state, person, at) is some(seat) and seat.desk == desk
}

// ## Valid states

pub spec fn is_suitable(state: State, seat: Seat) -> Bool {
  state.desks.row(seat.desk) is some(desk) and every item in seat.needs { desk.equipment.has(item) }
}

// Once every move has been made, everyone's desk is suitable, and none is shared.
pub spec fn final_seating_works(state: State) -> Bool {
  final_seats_suit(state) and final_seats_differ(state)
}

pub spec fn final_seats_suit(state: State) -> Bool {
  every person: Name {
    state.seats.row(person) is not some(seat) or is_suitable(state, seat)
  }
}

pub spec fn final_seats_differ(state: State) -> Bool {
  every person: Name {
    if state.seats.row(person) is some(seat) {
      every other: Name { other == person or state.seats.row(other)?.desk != seat.desk }
    }
  }
}

// The same at one point, when nobody but the employees has a desk.
pub spec fn seating_works(state: State, at: Point) -> Bool {
  every person: Name {
    if seat_at(state, person, at) is some(seat) {
      state.seats.row(person) is not none
        and is_suitable(state, seat)
        and every other: Name { other == person or not is_at(state, other, seat.desk, at) }
    }
  }
}

// A move goes to a desk that's empty just before it, and that's where its person is just after.
pub spec fn move_works(state: State, key: EntryKey, move: Move) -> Bool {
  seat_at(state, move.person, just_after(key)) == move.to
    and every other: Name { not is_at(state, other, move.to.desk, just_before(key)) }
}

pub spec fn pending_moves_work(state: State) -> Bool {
  (every at: Point { at.night < state.today or seating_works(state, at) }) and every key: EntryKey {
    if key.0 >= state.today and state.sheets.row(key) is some(entry) {
      move_works(state, key, entry.move)
    }
  }
}

// The keys of a night's sheet, in order.
pub spec fn lines_on(state: State, night: Date) -> List<EntryKey> {
  opaque

  claim every key in result { key.0 == night and state.sheets.row(key) is not none }
  claim every key: EntryKey {
    key.0 != night or state.sheets.row(key) is none or result.has(key)
  }

  claim result.strictly_sorted((a, b) => a < b)

  state.sheets.entries().filter(row => row.0.0 == night).map(row => row.0)
}

// No night from tonight on has more moves than any of its projects allows.
pub spec fn nights_fit(state: State) -> Bool {
  every key: EntryKey {
    if key.0 >= state.today and state.sheets.row(key) is some(entry) {
      lines_on(state, key.0).size <= entry.capacity
    }
  }
}

pub spec fn is_valid(state: State) -> Bool {
  sheet_keys.read_back()
    and final_seating_works(state)
    and pending_moves_work(state)
    and nights_fit(state)
}

// `State.rules` proves that each change which is saved keeps it so.
pub proof fn a_new_state_is_valid() {
  claim if sheet_keys.read_back() { is_valid(State {}) }
}

// ## Shut nights

pub spec fn is_shut(state: State, night: Date) -> Bool {
  said = state.named_nights.row(night)
  said == :shut or (said is none and state.shut_days.has(weekday_of(night.day_number())))
}

// `State.rules` proves that each change keeps it so.
pub spec fn shut_nights_are_empty(state: State) -> Bool {
  every key: EntryKey {
    key.0 < state.today or state.sheets.row(key) is none or not is_shut(state, key.0)
  }
}

pub proof fn weekdays_follow_the_calendar(night: Date) {
  claim Int(weekday_of(night.day_number())) + 1 == night.weekday()
}

pub proof fn a_new_state_has_nothing_shut(night: Date) { claim not is_shut(State {}, night) }

pub spec fn has_same_closures(before: State, after: State) -> Bool {
  identical(after.shut_days, before.shut_days)
    and identical(after.named_nights, before.named_nights)
}

// Nothing is shut or reopened, and no line is added to a shut night's sheet.
pub spec fn passes_over_shut_nights(before: State, after: State) -> Bool {
  has_same_closures(before, after) and every key: EntryKey {
    after.sheets.row(key) is none
      or before.sheets.row(key) is not none
      or not is_shut(before, key.0)
  }
}

// ## Changes

// Whether both are none, or they differ only in what the person will need when they arrive.
pub spec fn is_same_move(was: Entry?, now: Entry?) -> Bool {
  entry = was else return now is none
  now is some(kept)
    and kept.move.person == entry.move.person
    and kept.move.from == entry.move.from
    and kept.move.to.desk == entry.move.to.desk
    and kept.stay == entry.stay
    and kept.project == entry.project
    and kept.capacity == entry.capacity
}

// Whether a move is over a year old, and isn't how CANCEL would know that someone is at one of a
// project's temporary desks.
pub spec fn may_be_forgotten(state: State, key: EntryKey) -> Bool {
  state.today.day_number() - key.0.day_number() > 365
    and (state.sheets.row(key) is not some(entry)
      or state.projects.row(entry.project) is none
      or not is_move_aside(state, key, entry.move.person, entry.project))
}

// No move is added to the past. One that's there keeps its night, its line and its desks, unless
// it may be forgotten, or it's pending and its person has left or its project is being revised.
pub spec fn keeps_sheets(before: State, after: State) -> Bool {
  every key: EntryKey {
    match (before.sheets.row(key), after.sheets.row(key)) {
      (none, now) => now is none or key.0 >= after.today
      (some(entry), now) if key.0 >= after.today and after.revised_since(before) == entry.project =>
        now is none or now?.project == entry.project
      (some(entry), none) => may_be_forgotten(State { ..before, today: after.today }, key)
        or (key.0 >= after.today and after.seats.row(entry.move.person) is none)
      (was, now) => is_same_move(was, now)
    }
  }
}

// Everyone who's an employee in both has the same desk this morning, so it takes a move on a sheet
// to get them to another.
pub spec fn keeps_this_morning(before: State, after: State) -> Bool {
  every person: Name { keeps_desk(before, after, person) }
}

pub spec fn keeps_desk(before: State, after: State, person: Name) -> Bool {
  was = seat_at(before, person, morning_of(after.today)) else return true
  now = seat_at(after, person, morning_of(after.today)) else return true
  now.desk == was.desk
}

// No pending move changes, unless it's dropped because its person has left. A desk that changes
// still suits those who'll move on from it. And whoever's final seat changes has no pending move,
// and has left or is at a desk that none uses.
pub spec fn needs_no_replay(before: State, after: State) -> Bool {
  (every key: EntryKey {
    key.0 < after.today
      or after.sheets.row(key) == before.sheets.row(key)
      or (after.sheets.row(key) is none
        and before.sheets.row(key) is some(entry)
        and before.seats.row(entry.move.person) is not none
        and after.seats.row(entry.move.person) is none)
  })
    and (every desk: Name {
      after.desks.row(desk) == before.desks.row(desk) or suits_those_leaving(after, desk)
    })
    and every person: Name {
      after.seats.row(person) == before.seats.row(person)
        or (has_no_pending_move(after, person)
          and (after.seats.row(person) is not some(seat) or is_settled(after, seat.desk)))
    }
}

pub spec fn suits_those_leaving(state: State, desk: Name) -> Bool {
  every key: EntryKey {
    if key.0 >= state.today and state.sheets.row(key) is some(entry) {
      entry.move.from.desk != desk or is_suitable(state, entry.move.from)
    }
  }
}

// ## What a planner can rely on

// **One suitable desk each, and none shared,** on every morning from today's on.
pub proof fn every_morning_works(state: State, morning: Date, person: Name, other: Name) {
  require is_valid(state), morning >= state.today

  claim (state.seat_on(person, morning) is none) == (state.seats.row(person) is none)
  claim if state.seat_on(person, morning) is some(seat) {
    is_suitable(state, seat)
      and (other == person or state.seat_on(other, morning)?.desk != seat.desk)
  }
}

// **The directory follows the sheets.** On a later morning, a person is where the last of their
// moves in between took them. If they had none, they're where they were.
pub proof fn mornings_follow_the_sheets(state: State, person: Name, morning: Date, later: Date) {
  require is_valid(state), state.today <= morning <= later

  claim state.seat_on(person, later)
    == match last_move(state, person, morning_of(morning), morning_of(later)) {
      some(key) => state.sheets.row(key)?.move.to
      none => state.seat_on(person, morning)
    }

  seats_follow_the_sheets(state, person, morning_of(morning), morning_of(later))
}

// **Everyone gets there.** After a person's last move, they're at their final seat.
pub proof fn the_last_morning_is_final(state: State, person: Name, morning: Date) {
  require is_valid(state)
  require every key: EntryKey { key.0 < morning or not is_move_of(state, key, person) }

  claim state.seat_on(person, morning) == state.seats.row(person)
}
