// Why a change that needs no replay keeps a State valid.
part of safeguards

proof fn moves_still_work(before: State, after: State) {
  require timeline.pending_moves_work(before), timeline.final_seating_works(after)
  require after.today >= before.today, timeline.needs_no_replay(before, after)

  claim timeline.pending_moves_work(after)

  prove every at: Point {
    if at.night >= after.today { timeline.seating_works(after, at) }
  } by {
    seating_still_works(before, after, at)
  }

  prove every key: EntryKey {
    if key.0 >= after.today and after.sheets.row(key) is some(entry) {
      timeline.move_works(after, key, entry.move)
    }
  } by {
    if after.sheets.row(key) is some(entry) { move_still_works(before, after, key, entry.move) }
  }
}

proof fn nights_still_fit(before: State, after: State) {
  require timeline.nights_fit(before)
  require after.today >= before.today, timeline.needs_no_replay(before, after)

  claim timeline.nights_fit(after)

  prove every night: Date {
    if night >= after.today {
      timeline.lines_on(after, night).size <= timeline.lines_on(before, night).size
    }
  } by {
    timeline.fewer_lines(after, before, night)
  }
}

proof fn move_still_works(before: State, after: State, key: EntryKey, move: Move) {
  require timeline.move_works(before, key, move), after.sheets.row(key)?.move == move
  require key.0 >= after.today, timeline.needs_no_replay(before, after)

  claim timeline.move_works(after, key, move)

  prove timeline.is_move_of(after, key, move.person)
    and timeline.uses_desk(after, key, move.to.desk)

  prove every other: Name { not is_at(after, other, move.to.desk, just_before(key)) } by {
    same_or_settled(before, after, other, just_before(key))
  }
}

proof fn seating_still_works(before: State, after: State, at: Point) {
  require timeline.seating_works(before, at), timeline.final_seating_works(after)
  require at.night >= after.today, timeline.needs_no_replay(before, after)

  claim timeline.seating_works(after, at)

  prove every person: Name {
    if seat_at(after, person, at) is some(seat) {
      after.seats.row(person) is not none and timeline.is_suitable(after, seat)
    }
  } by {
    same_or_settled(before, after, person, at)
  }

  prove every person: Name {
    if seat_at(after, person, at) is some(seat) {
      every other: Name { other == person or not is_at(after, other, seat.desk, at) }
    }
  }
}

// Each person is where they were, unless they've been put at a desk that no pending move uses. And
// whoever is at such a desk is there for good.
proof fn same_or_settled(before: State, after: State, person: Name, at: Point) {
  require at.night >= after.today, timeline.needs_no_replay(before, after)

  claim if after.seats.row(person) == before.seats.row(person) {
    seat_at(after, person, at) == seat_at(before, person, at)
  } else {
    seat_at(after, person, at) == after.seats.row(person)
  }

  claim if seat_at(after, person, at) is some(seat) and timeline.is_settled(after, seat.desk) {
    after.seats.row(person) == seat
  }
}

pub proof fn stays_valid_with_no_replay(before: State, after: State) {
  require timeline.is_valid(before), timeline.final_seating_works(after)
  require after.today >= before.today, timeline.needs_no_replay(before, after)

  claim timeline.is_valid(after)

  moves_still_work(before, after)
  nights_still_fit(before, after)
}
