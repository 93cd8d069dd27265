// Why dropping moves that nothing depends on leaves the others working.
part of revisions

proof fn dropping_keeps_it_valid(
  before: State,
  after: State,
  project: Name,
  halts: Map<Name, Halt>,
) {
  require timeline.is_valid(before), are_halts(before, project, halts)
  require is_independent(before, project, halts), has_dropped(before, after, project, halts)

  claim timeline.is_valid(after) and timeline.keeps_this_morning(before, after)

  prove every at: Point {
    if at.night >= after.today { timeline.seating_works(after, at) }
  } by {
    seating_still_works(before, after, project, halts, at)
  }

  prove timeline.final_seating_works(after) by {
    prove timeline.seating_works(after, timeline.the_end())
  }

  prove every key: EntryKey {
    if key.0 >= after.today and after.sheets.row(key) is some(entry) {
      timeline.move_works(after, key, entry.move)
    }
  } by {
    if after.sheets.row(key) is some(entry) {
      move_still_works(before, after, project, halts, key, entry)
    }
  }

  prove every night: Date { lines_on(after, night).size <= lines_on(before, night).size } by {
    timeline.fewer_lines(after, before, night)
  }

  prove every person: Name { timeline.keeps_desk(before, after, person) } by {
    stops_at_halt(before, after, project, halts, person, timeline.morning_of(after.today))
  }
}

// The point itself, or the person's halt if that's earlier.
spec fn reached(halts: Map<Name, Halt>, person: Name, at: Point) -> Point {
  if halts.get(person) is some(halt) and not is_to_come(halt.key, at) {
    just_before(halt.key)
  } else {
    at
  }
}

proof fn stops_at_halt(
  before: State,
  after: State,
  project: Name,
  halts: Map<Name, Halt>,
  person: Name,
  at: Point,
) {
  require are_halts(before, project, halts), at.night >= before.today
  require is_independent(before, project, halts), has_dropped(before, after, project, halts)

  claim seat_at(after, person, at) == seat_at(before, person, reached(halts, person, at))

  prove every key: EntryKey {
    timeline.is_move_of(after, key, person)
      == (timeline.is_move_of(before, key, person)
        and (halts.get(person) is not some(halt) or key < halt.key))
  }
}

// If two people were at one desk in turn, the second moved there after the first's halt.
proof fn nobody_joins(
  state: State,
  project: Name,
  halts: Map<Name, Halt>,
  person: Name,
  other: Name,
  at: Point,
) {
  require timeline.is_valid(state), at.night >= state.today, other != person
  require are_halts(state, project, halts), is_independent(state, project, halts)
  require timeline.is_in_order(reached(halts, person, at), reached(halts, other, at))

  claim if seat_at(state, person, reached(halts, person, at)) is some(seat) {
    not is_at(state, other, seat.desk, reached(halts, other, at))
  }

  spec first = reached(halts, person, at)
  spec second = reached(halts, other, at)
  prove timeline.seating_works(state, first)
  timeline.seats_follow_the_sheets(state, other, first, second)
  if timeline.last_move(state, other, first, second) is some(key)
      and halts.get(person) is some(halt) {
    prove timeline.next_move(state, person, just_before(halt.key)) == halt.key
    prove not is_dropped(state, project, halts, key)
    prove key > halt.key
  }
}

proof fn seating_still_works(
  before: State,
  after: State,
  project: Name,
  halts: Map<Name, Halt>,
  at: Point,
) {
  require timeline.is_valid(before), are_halts(before, project, halts), at.night >= before.today
  require is_independent(before, project, halts), has_dropped(before, after, project, halts)

  claim timeline.seating_works(after, at)

  prove every person: Name {
    if seat_at(after, person, at) is some(seat) {
      after.seats.row(person) is not none and timeline.is_suitable(after, seat)
    }
  } by {
    stops_at_halt(before, after, project, halts, person, at)
    prove timeline.seating_works(before, reached(halts, person, at))
  }

  prove every person: Name {
    every other: Name {
      if other != person and seat_at(after, person, at) is some(seat) {
        not is_at(after, other, seat.desk, at)
      }
    }
  } by {
    // The first is where they would have been, at this point or at their halt.
    stops_at_halt(before, after, project, halts, person, at)

    // So is the other.
    stops_at_halt(before, after, project, halts, other, at)
    if other != person {
      if timeline.is_in_order(reached(halts, person, at), reached(halts, other, at)) {
        nobody_joins(before, project, halts, person, other, at)
      } else {
        nobody_joins(before, project, halts, other, person, at)
      }
    }
  }
}

proof fn move_still_works(
  before: State,
  after: State,
  project: Name,
  halts: Map<Name, Halt>,
  key: EntryKey,
  entry: Entry,
) {
  require timeline.is_valid(before), are_halts(before, project, halts)
  require is_independent(before, project, halts), has_dropped(before, after, project, halts)
  require key.0 >= after.today, after.sheets.row(key) == entry

  claim timeline.move_works(after, key, entry.move)

  prove timeline.move_works(before, key, entry.move)

  stops_at_halt(before, after, project, halts, entry.move.person, just_after(key))
  prove every other: Name {
    not is_at(after, other, entry.move.to.desk, just_before(key))
  } by {
    stops_at_halt(before, after, project, halts, other, just_before(key))
    if halts.get(other) is some(halt) {
      prove timeline.next_move(before, other, just_before(halt.key)) == halt.key
    }
  }
}
