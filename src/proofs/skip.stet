// Why a harmless change needs no replay.
part of safeguards

// No pending move changes, unless it's dropped because its person has left. A desk that changes
// still suits those who'll move on from it. And whoever's final seat changes has no pending move,
// and has left or is at a desk that none uses.
pub spec fn is_harmless(before: State, after: State) -> Bool {
  (every key: EntryKey {
    key.0 < after.today
      or after.sheets.row(key) == before.sheets.row(key)
      or (after.sheets.row(key) is none
        and before.sheets.row(key) is some(entry)
        and before.seats.row(entry.move.person) is not none
        and after.seats.row(entry.move.person) is none)
  })
    and (every desk: Name {
      after.desks.row(desk) == before.desks.row(desk) or suits_those_leaving(after, desk)
    })
    and every person: Name {
      after.seats.row(person) == before.seats.row(person)
        or (timeline.has_no_pending_move(after, person)
          and (after.seats.row(person) is not some(seat) or timeline.is_settled(after, seat.desk)))
    }
}

pub spec fn suits_those_leaving(state: State, desk: Name) -> Bool {
  every key: EntryKey {
    if key.0 >= state.today and state.sheets.row(key) is some(entry) {
      entry.move.from.desk != desk or timeline.is_suitable(state, entry.move.from)
    }
  }
}

proof fn harmless_change_is_safe(before: State, after: State) {
  require timeline.pending_moves_work(before), timeline.final_seating_works(after)
  require after.today >= before.today, is_harmless(before, after)

  claim timeline.pending_moves_work(after)

  prove every at: Point {
    if at.night >= after.today { timeline.seating_works(after, at) }
  } by {
    seating_still_works(before, after, at)
  }

  prove every key: EntryKey {
    if key.0 >= after.today and after.sheets.row(key) is some(entry) {
      timeline.move_works(after, key, entry.move)
    }
  } by {
    if after.sheets.row(key) is some(entry) { move_still_works(before, after, key, entry.move) }
  }
}

proof fn nights_still_fit(before: State, after: State) {
  require timeline.nights_fit(before)
  require after.today >= before.today, is_harmless(before, after)

  claim timeline.nights_fit(after)

  prove every night: Date {
    if night >= after.today {
      timeline.lines_on(after, night).size <= timeline.lines_on(before, night).size
    }
  } by {
    timeline.fewer_lines(after, before, night)
  }
}

proof fn move_still_works(before: State, after: State, key: EntryKey, move: Move) {
  require timeline.move_works(before, key, move), after.sheets.row(key)?.move == move
  require key.0 >= after.today, is_harmless(before, after)

  claim timeline.move_works(after, key, move)

  prove timeline.is_move_of(after, key, move.person)
    and timeline.uses_desk(after, key, move.to.desk)

  prove every other: Name { not is_at(after, other, move.to.desk, just_before(key)) } by {
    same_or_settled(before, after, other, just_before(key))
  }
}

proof fn seating_still_works(before: State, after: State, at: Point) {
  require timeline.seating_works(before, at), timeline.final_seating_works(after)
  require at.night >= after.today, is_harmless(before, after)

  claim timeline.seating_works(after, at)

  prove every person: Name {
    if seat_at(after, person, at) is some(seat) {
      after.seats.row(person) is not none and timeline.is_suitable(after, seat)
    }
  } by {
    same_or_settled(before, after, person, at)
  }

  prove every person: Name {
    if seat_at(after, person, at) is some(seat) {
      every other: Name { other == person or not is_at(after, other, seat.desk, at) }
    }
  }
}

// Each person is where they were, unless they've been put at a desk that no pending move uses. And
// whoever is at such a desk is there for good.
proof fn same_or_settled(before: State, after: State, person: Name, at: Point) {
  require at.night >= after.today, is_harmless(before, after)

  claim if after.seats.row(person) == before.seats.row(person) {
    seat_at(after, person, at) == seat_at(before, person, at)
  } else {
    seat_at(after, person, at) == after.seats.row(person)
  }

  claim if seat_at(after, person, at) is some(seat) and timeline.is_settled(after, seat.desk) {
    after.seats.row(person) == seat
  }
}

pub proof fn harmless_change_keeps_it_valid(before: State, after: State) {
  require timeline.is_valid(before), timeline.final_seating_works(after)
  require after.today >= before.today, is_harmless(before, after)

  claim timeline.is_valid(after)

  harmless_change_is_safe(before, after)
  nights_still_fit(before, after)
}
