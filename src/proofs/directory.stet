// Why new equipment and a departure leave the pending moves working.
part of directory

proof fn equipping_keeps_it_valid(before: State, after: State, desk: Name) {
  require timeline.is_valid(before), timeline.final_seating_works(after)
  require identical(after, State { ..before, desks: after.desks }),
    after.desks.differs_only_at(before.desks, desk)
  require every key: EntryKey {
    if key.0 >= after.today
        and after.sheets.row(key) is some(entry)
        and entry.move.from.desk == desk {
      timeline.is_suitable(after, entry.move.from)
    }
  }

  claim timeline.is_valid(after)

  prove every at: Point {
    every person: Name {
      next_move(after, person, at) == next_move(before, person, at)
    }
  }

  prove every at: Point {
    every person: Name { seat_at(after, person, at) == seat_at(before, person, at) }
  }

  prove every at: Point {
    if at.night >= after.today { timeline.seating_works(after, at) }
  } by {
    prove timeline.seating_works(before, at)
  }
}

proof fn leaving_keeps_it_valid(before: State, after: State, person: Name) {
  require timeline.is_valid(before), has_left(before, after, person)

  claim timeline.is_valid(after)

  prove every at: Point {
    if at.night >= after.today { timeline.seating_works(after, at) }
  } by {
    others_stay(before, after, person, at)
    prove timeline.seating_works(before, at)
  }

  prove every key: EntryKey {
    if key.0 >= after.today and after.sheets.row(key) is some(entry) {
      timeline.move_works(after, key, entry.move)
    }
  } by {
    others_stay(before, after, person, just_before(key))
    others_stay(before, after, person, just_after(key))
  }

  prove every night: Date { lines_on(after, night).size <= lines_on(before, night).size } by {
    timeline.fewer_lines(after, before, night)
  }
}

proof fn others_stay(before: State, after: State, person: Name, at: Point) {
  require has_left(before, after, person), at.night >= after.today

  claim every other: Name {
    seat_at(after, other, at) == if other == person { none } else { seat_at(before, other, at) }
  }
}
