// How the seating at one point follows from that at another.
part of timeline

pub proof fn stays_put(state: State, person: Name, at: Point, later: Point) {
  require is_in_order(at, later)
  require every key: EntryKey {
    not (is_between(key, at, later) and is_move_of(state, key, person))
  }

  claim seat_at(state, person, later) == seat_at(state, person, at)
}

pub proof fn seats_follow_the_sheets(state: State, person: Name, at: Point, later: Point) {
  require pending_moves_work(state), at.night >= state.today, is_in_order(at, later)

  claim seat_at(state, person, later) == match last_move(state, person, at, later) {
    some(key) => state.sheets.row(key)?.move.to
    none => seat_at(state, person, at)
  }

  match last_move(state, person, at, later) {
    some(key) => stays_put(state, person, just_after(key), later)
    none => stays_put(state, person, at, later)
  }
}

// Nobody comes to a desk or leaves it, while no move uses it.
proof fn desk_is_left_alone(state: State, desk: Name, at: Point, later: Point) {
  require pending_moves_work(state), at.night >= state.today, is_in_order(at, later)
  require every key: EntryKey {
    not (is_between(key, at, later) and uses_desk(state, key, desk))
  }

  claim every person: Name {
    is_at(state, person, desk, at) == is_at(state, person, desk, later)
  } by {
    seats_follow_the_sheets(state, person, at, later)
    if last_move(state, person, at, later) is some(key) { prove not uses_desk(state, key, desk) }
  }
}

// A desk that no move is going to use has its final occupant already.
pub proof fn desk_is_settled(state: State, desk: Name, at: Point) {
  require pending_moves_work(state), at.night >= state.today
  require every key: EntryKey { not (is_to_come(key, at) and uses_desk(state, key, desk)) }

  claim every person: Name {
    is_at(state, person, desk, at) == (state.seats.row(person)?.desk == desk)
  } by {
    desk_is_left_alone(state, desk, at, the_end())
  }
}

// Until a desk's next move, it has the person who's going to leave it, or else nobody.
pub proof fn desk_awaits_its_move(state: State, desk: Name, at: Point, next: EntryKey, move: Move) {
  require pending_moves_work(state), at.night >= state.today
  require is_to_come(next, at), uses_desk(state, next, desk), state.sheets.row(next)?.move == move
  require every key: EntryKey {
    not (is_to_come(key, at) and uses_desk(state, key, desk)) or next <= key
  }

  claim every person: Name {
    is_at(state, person, desk, at) == (move.from.desk == desk and person == move.person)
  }

  desk_is_left_alone(state, desk, at, just_before(next))
  prove next_move(state, move.person, just_before(next)) == next
  prove seat_at(state, move.person, just_before(next)) == move.from
}

pub proof fn same_lines(state: State, other: State, night: Date) {
  require every key: EntryKey {
    key.0 != night or (state.sheets.row(key) is none) == (other.sheets.row(key) is none)
  }

  claim lines_on(state, night).size == lines_on(other, night).size
}

// A sorted list of the sheets' keys, which misses none on a night, has that night's count.
pub proof fn count_lines(state: State, keys: [EntryKey], night: Date) {
  require keys.strictly_sorted((a, b) => a < b)
  require every key in keys {
    Int.min_value() <= key.1 <= Int.max_value() and state.sheets.row(key) is not none
  }

  require every key: EntryKey {
    key.0 != night or state.sheets.row(key) is none or keys.has(key)
  }

  claim keys.count(key => key.0 == night) == lines_on(state, night).size

  spec found = keys.filter(key => key.0 == night)
  same_members_sorted(found, lines_on(state, night), (a, b) => a < b)
}

pub proof fn time_keeps_it_valid(state: State, date: Date) {
  require is_valid(state), date >= state.today

  claim is_valid(State { ..state, today: date })

  prove every night: Date {
    lines_on(state, night).size == lines_on(State { ..state, today: date }, night).size
  } by {
    same_lines(state, State { ..state, today: date }, night)
  }
}

pub proof fn fewer_lines(state: State, other: State, night: Date) {
  require every key: EntryKey {
    key.0 != night or state.sheets.row(key) is none or other.sheets.row(key) is not none
  }

  claim lines_on(state, night).size <= lines_on(other, night).size

  pigeonhole(lines_on(state, night), key => key, lines_on(other, night))
}
