// The checks that every change to the stored data has to pass. They don't trust the planner or the
// commands, so a bug in those can refuse a request, but can't save a seating that doesn't work.
part proofs/replay, proofs/no_replay

import time { Date }
import server/store
import ./names { Name }
import ./seating { Floor, Move, Seat, suits }
import ./sheet_keys
import ./state { Entry, EntryKey, State }
import ./timeline { is_at, is_to_come, just_after, just_before, morning_of, Point, seat_at }

// Whether `after` is a draft of `before`, so that `all_changes` sees every difference.
pub spec fn is_draft_of(after: State, before: State) -> Bool {
  after.desks.has_same_origin(before.desks)
    and after.seats.has_same_origin(before.seats)
    and after.sheets.has_same_origin(before.sheets)
}

// A proof only learns from `all_changes` if its test can't panic, and a lookup in an index can. So
// the checks that use an index loop over this.
fn changed_names<V: Copy + Owned + Equal, By: store.Indexes<Name, V>>(
  before: store.Table<Name, V, store.InMemory, By>,
  after: store.Table<Name, V, store.InMemory, By>,
) -> Set<Name> {
  claim if after.has_same_origin(before) {
    every name: Name { result.has(name) or after.row(name) == before.row(name) }
  }

  var changed = Set<Name>()
  _ = after.all_changes(before, (name, _, _) => {
    _ = changed.add(name)
    true
  })

  if not after.all_changes(before, (name, _, _) => changed.has(name)) {
    panic("a change was missed")
  }

  changed
}

// Returns everyone who has a pending move that was added, changed or dropped.
fn changed_movers(before: State, after: State) -> Set<Name> {
  claim if is_draft_of(after, before) {
    every key: EntryKey {
      key.0 < after.today
        or after.sheets.row(key) == before.sheets.row(key)
        or (is_among(result, before.sheets.row(key)) and is_among(result, after.sheets.row(key)))
    }
  }

  var movers = Set<Name>()
  _ = after.sheets.all_changes(before.sheets, ((night, _), was, now) => {
    if night >= after.today {
      if was is some(entry) { _ = movers.add(entry.move.person) }
      if now is some(entry) { _ = movers.add(entry.move.person) }
    }

    true
  })

  has_all = after.sheets.all_changes(before.sheets, ((night, _), was, now) => {
    night < after.today or (is_among(movers, was) and is_among(movers, now))
  })

  if not has_all { panic("a change was missed") }
  movers
}

fn is_among(people: Set<Name>, line: Entry?) -> Bool {
  line is not some(entry) or people.has(entry.move.person)
}

// This and `seats_are_unshared` cover the final seating. `moves_can_be_made` covers the ones before
// it.
pub fn seats_are_suitable(before: State, after: State) -> Bool {
  claim if result and is_draft_of(after, before) and timeline.final_seats_suit(before) {
    timeline.final_seats_suit(after)
  }

  after.seats.all_new_values(before.seats, seat => seat, seat => is_suitable(after, seat))
    and changed_names(before.desks, after.desks).all(desk => {
      (_, seat) = after.final_occupant(desk) else return true
      is_suitable(after, seat)
    })
}

fn is_suitable(state: State, seat: Seat) -> Bool {
  state.desks.get(seat.desk) is some(desk) and suits(desk.equipment, seat.needs)
}

// The index refuses a shared desk too, but only after the rules have run, where no proof sees it.
pub fn seats_are_unshared(before: State, after: State) -> Bool {
  claim if result and is_draft_of(after, before) and timeline.final_seats_differ(before) {
    timeline.final_seats_differ(after)
  }

  changed_names(before.seats, after.seats).all(person => {
    after.seats.get(person) is not some(seat) or after.seats.count_by(it => it.desk, seat.desk) == 1
  })
}

// No move is added to the past, and one is only dropped if it's very old or its person has left.
// Nothing in it changes, apart from what they'll need when they arrive. But a project that's being
// canceled or amended may drop or replace its own pending moves.
pub fn sheets_are_kept(before: State, after: State) -> Bool {
  revised = after.revised_since(before)
  after.sheets.all_changes(before.sheets, ((night, _), was, now) => match (was, now) {
    (none, _) => night >= after.today
    (some(entry), _) if night >= after.today and revised == entry.project =>
      now is none or now?.project == revised
    (some(entry), none) => night < after.oldest_night()
      or (night >= after.today and not after.seats.has(entry.move.person))
    (some(old_entry), some(new_entry)) => {
      var amended = copy old_entry
      amended.move.to.needs = new_entry.move.to.needs
      amended == new_entry
    }
  })
}

// The replay begins from the new State's own morning, so it can't tell that a move was left out.
pub fn this_morning_is_kept(before: State, after: State) -> Bool {
  claim if result and is_draft_of(after, before) and sheet_keys.read_back() {
    timeline.keeps_this_morning(before, after)
  }

  reseated = changed_names(before.seats, after.seats)
  movers = changed_movers(before, after)
  reseated.all(person => keeps_desk(before, after, person))
    and movers.all(person => reseated.has(person) or keeps_desk(before, after, person))
}

fn keeps_desk(before: State, after: State, person: Name) -> Bool {
  claim if sheet_keys.read_back() { result == timeline.keeps_desk(before, after, person) }

  was = before.seat_on(person, after.today) else return true
  now = after.seat_on(person, after.today) else return true
  now.desk == was.desk
}

// No move is put on a shut night, and no night is shut that has one.
pub fn shut_nights_are_kept(before: State, after: State) -> Bool {
  if after.shut_days != before.shut_days { return after.first_clash() is none }

  after.sheets.all_changes(
    before.sheets,
    ((night, _), _, now) => now is none or not is_still_shut(after, night),
  )
    and after.named_nights.all_changes(before.named_nights, (night, _, _) => {
      not (is_still_shut(after, night) and after.is_booked(night))
    })
}

fn is_still_shut(state: State, night: Date) -> Bool {
  night >= state.today and state.is_shut(night)
}

// Replaying the moves visits the whole office, so a change needs no replay if a look at the
// changed rows will do.
pub fn moves_can_be_made(before: State, after: State) -> Bool {
  // With a replay or without one, this only passes if the moves work.
  claim if result and is_ready_to_check(before, after) {
    timeline.pending_moves_work(after) and timeline.nights_fit(after)
  }

  if needs_no_replay(before, after) {
    proof if is_ready_to_check(before, after) {
      moves_still_work(before, after)
      nights_still_fit(before, after)
    }

    return true
  }

  replay_succeeds(after) and nights_are_within_capacity(after)
}

// What `moves_can_be_made` leaves to the other rules, and to earlier changes.
pub spec fn is_ready_to_check(before: State, after: State) -> Bool {
  timeline.is_valid(before)
    and is_draft_of(after, before)
    and after.today >= before.today
    and timeline.final_seating_works(after)
}

pub fn needs_no_replay(before: State, after: State) -> Bool {
  claim if result and is_draft_of(after, before) and sheet_keys.read_back() {
    timeline.needs_no_replay(before, after)
  }

  after.sheets.all_changes(before.sheets, ((night, _), was, now) => {
    night < after.today
      or (now is none and was is some(entry) and has_left(before, after, entry.move.person))
  })
    and changed_names(before.desks, after.desks).all(desk => suits_its_movers(after, desk))
    and changed_names(before.seats, after.seats).all(person => {
      after.pending_for_person(person).is_empty()
        and (after.seats.get(person) is not some(seat) or is_settled(after, seat.desk))
    })
}

fn has_left(before: State, after: State, person: Name) -> Bool {
  before.seats.has(person) and not after.seats.has(person)
}

// Everyone who'll sit at a desk, apart from its final occupant, has a move that takes them away.
fn suits_its_movers(state: State, desk: Name) -> Bool {
  claim if result and sheet_keys.read_back() { timeline.suits_those_leaving(state, desk) }

  state.pending_at_desk(desk)
    .all(((_, entry)) => entry.move.from.desk != desk or is_suitable(state, entry.move.from))
}

fn is_settled(state: State, desk: Name) -> Bool {
  claim if sheet_keys.read_back() { result == timeline.is_settled(state, desk) }

  state.pending_at_desk(desk).is_empty()
}

// Makes each pending move in turn on this morning's floor, which has to end as the final seating.
fn replay_succeeds(state: State) -> Bool {
  claim if result { timeline.pending_moves_work(state) }

  var floor = state.floor(person => state.seat_on(person, state.today)) else return false
  proof sheet_keys.go_by_night(state.today)
  spec var at = morning_of(state.today)
  for row in state.sheets.all().from(state.today) {
    invariant at.night >= state.today and state.is_office_of(floor)
    invariant every key: EntryKey {
      _rest.rows_left().has(key) == (is_to_come(key, at) and state.sheets.row(key) is not none)
    }

    // That the floor is right only shows at the end, so the proof works back from there.
    invariant if shows(floor, state, at) { works_until(state, at) }

    spec was = floor
    spec key = row.key()
    spec move = row.value().move
    if not floor.apply(row.value().move) { return false }
    proof replay_step(state, was, floor, at, key, move)
    spec at = just_after(key)
  }

  is_final = floor.seats.all((person, seat) => state.seats.get(person) == seat)
  proof if is_final { replay_ends(state, floor, at) }
  is_final
}

fn nights_are_within_capacity(state: State) -> Bool {
  claim result == timeline.nights_fit(state)

  proof sheet_keys.go_by_night(state.today)
  var night: Date? = none, moves = 0
  for row in state.sheets.all().from(state.today) {
    invariant night is not some(date) or moves == timeline.lines_on(state, date).size
    invariant every key: EntryKey {
      if key.0 >= state.today
          and state.sheets.row(key) is some(entry)
          and not _rest.rows_left().has(key) {
        timeline.lines_on(state, key.0).size <= entry.capacity
      }
    }

    date = row.key().0
    if night != date { (night, moves) = (date, count_moves(state, date)) }
    if moves > row.value().capacity { return false }
  }

  true
}

fn count_moves(state: State, night: Date) -> Size {
  claim result == timeline.lines_on(state, night).size

  proof sheet_keys.go_by_night(night)
  keys = state.sheets.all().under(night).keys()
  proof same_members_sorted(keys, timeline.lines_on(state, night), (a, b) => a < b)
  keys.size
}
