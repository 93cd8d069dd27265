// Puts a draft and the stored data in the planner's terms, and asks it for a plan. The planner
// knows nothing of the tables, and counts nights where they have dates.
import time { Date }
import ./calendar
import ./drafts { Draft }
import ./planner { moves_on }
import ./refusal { Refusal }
import ./seating { Move }
import ./sheet_keys
import ./state { Entry, EntryKey, State }
import ./timeline { lines_on }

// The last night that has a morning after it.
pub const last_night = Date { year: 9999, month: 12, day: 30 }

// Each is a different person's move, from their final seat to a different desk from the others'.
pub spec fn are_from_final_seats(state: State, moves: [Move]) -> Bool {
  moves.all_distinct(move => move.person)
    and moves.all_distinct(move => move.to.desk)
    and every move in moves { state.seats.row(move.person) == move.from }
}

pub fn make_plan(state: State, draft: Draft, take moves: List<Move>) -> planner.Plan {
  proved require are_from_final_seats(state, moves)
    and every move in moves { move.from.desk != move.to.desk }

  claim if succeeds {
    every booking in result.bookings {
      booking.night >= state.today.day_number()
        and draft.allows(booking.night, booking.capacity)
        and planner.is_mover(moves, booking.move.person)
    }
  }

  claim if succeeds {
    every booking in result.bookings {
      every night: Date {
        night.day_number() != booking.night or not timeline.is_shut(state, night)
      }
    }
  }

  // **Capacity.** On each night of the plan, its moves and those on the stored sheet together are
  // within what the planner gave for that night, and within what each stored move allows.
  claim if succeeds {
    every night: Date {
      added = moves_on(result.bookings, night.day_number())
      total = added + lines_on(state, night).size
      if added > 0 {
        night >= state.today
          and (draft.exceptions.get(night.day_number()) else draft.capacity) is some(capacity)
          and total <= capacity
          and every key in lines_on(state, night) {
            state.sheets.row(key) is some(entry) and total <= entry.capacity
          }
      }
    }
  }

  capacity = draft.given_capacity()

  // Tonight's sheet may be in the movers' hands already, so a planner has to ask for it.
  today = state.today.day_number()
  start = draft.start?.day_number() else (today + 1)
  if start < today { fail Refusal(:past, "{state.today}") }

  floor =
    state.floor(person => state.seats.get(person)) else panic("the final seating keeps the rules")

  project = planner.Project { moves, start, capacity, closures: state.closures() }
  planner.plan(project, floor, pending_bookings(state)) catch stuck {
    fail Refusal(:cycle, stuck.cycles.map(members => members.join(",")).join(" "))
  }
}

fn pending_bookings(state: State) -> List<planner.Booking> {
  // The planner is told of each pending move, and of no more than that on its night.
  claim every key: EntryKey {
    if key.0 >= state.today and state.sheets.row(key) is some(entry) {
      any booking in result { is_booking_of(booking, key, entry) }
    }
  }

  claim every night: Date {
    night < state.today or moves_on(result, night.day_number()) == lines_on(state, night).size
  }

  proof sheet_keys.go_by_night(state.today)
  var bookings = List<planner.Booking>()
  spec var keys = List<EntryKey>()
  for row in state.sheets.all().from(state.today) {
    invariant keys.size == bookings.size and keys.strictly_sorted((a, b) => a < b)
    invariant every key in keys { Int.min_value() <= key.1 <= Int.max_value() }
    invariant every i, key in keys {
      key.0 >= state.today
        and state.sheets.row(key) is some(entry)
        and is_booking_of(bookings[i], key, entry)
    }

    invariant every key in keys {
      every later: EntryKey { key < later or not _rest.rows_left().has(later) }
    }

    invariant every key: EntryKey {
      key.0 < state.today
        or state.sheets.row(key) is none
        or keys.has(key)
        or _rest.rows_left().has(key)
    }

    invariant every night: Date {
      moves_on(bookings, night.day_number()) == keys.count(key => key.0 == night)
    }

    Entry { move, capacity, .. } = row.value()
    key = row.key()
    bookings.push(planner.Booking { night: key.0.day_number(), move, capacity })
    spec keys = keys + [key]
  }

  prove every night: Date {
    if night >= state.today {
      keys.count(key => key.0 == night) == lines_on(state, night).size
    }
  } by {
    timeline.count_lines(state, keys, night)
  }

  bookings
}

pub spec fn is_booking_of(booking: planner.Booking, key: EntryKey, entry: Entry) -> Bool {
  booking.night == key.0.day_number()
    and booking.move == entry.move
    and booking.capacity == entry.capacity
}

pub fn date_of(night: calendar.Night) -> Date {
  claim if succeeds { result.day_number() == night }
  claim if succeeds {
    every date: Date { (result >= date) == (night >= date.day_number()) }
  }

  if night > last_night.day_number() { fail Refusal(:full, "calendar") }
  Date.from_day_number(night)
}
