// The checks that every change to the stored data has to pass. They don't trust the planner or the
// commands, so a bug in those can refuse a request, but can't save a seating that doesn't work.
part proofs/replay

import ./names { Name }
import ./seating { Floor, Move, Seat, suits }
import ./sheet_keys
import ./state { Entry, EntryKey, State }
import ./timeline { is_at, is_to_come, just_after, just_before, morning_of, Point, seat_at }

// This covers the final seating. `moves_can_be_made` covers the ones before it.
pub fn seats_are_suitable(before: State, after: State) -> Bool {
  after.seats.all_new_values(before.seats, seat => seat, seat => is_suitable(after, seat))
    and after.desks.all_changes(before.desks, (desk, _, _) => {
      (_, seat) = after.final_occupant(desk) else return true
      is_suitable(after, seat)
    })
}

fn is_suitable(state: State, seat: Seat) -> Bool {
  state.desks.get(seat.desk) is some(desk) and suits(desk.equipment, seat.needs)
}

// No move is added to the past, and one is only dropped if it's very old or its person has left.
// Nothing in it changes, apart from what they'll need when they arrive.
pub fn sheets_are_kept(before: State, after: State) -> Bool {
  after.sheets.all_changes(before.sheets, ((night, _), was, now) => match (was, now) {
    (none, _) => night >= after.today
    (some(entry), none) => night < after.oldest_night()
      or (night >= after.today and not after.seats.has(entry.move.person))
    (some(old_entry), some(new_entry)) => {
      var amended = copy old_entry
      amended.move.to.needs = new_entry.move.to.needs
      amended == new_entry
    }
  })
}

// Replaying the moves visits the whole office, so it's skipped for a change that touches no pending
// move, and no person or desk that has one.
pub fn moves_can_be_made(before: State, after: State) -> Bool {
  is_unrelated = after.sheets.all_changes(before.sheets, ((night, _), _, _) => night < after.today)
    and after.desks.all_changes(before.desks, (desk, _, _) => is_settled(after, desk))
    and after.seats.all_changes(before.seats, (person, _, now) => {
      after.pending_for_person(person).is_empty()
        and (now is not some(seat) or is_settled(after, seat.desk))
    })

  is_unrelated or (replay_succeeds(after) and nights_are_within_capacity(after))
}

fn is_settled(state: State, desk: Name) -> Bool { state.pending_at_desk(desk).is_empty() }

// Makes each pending move in turn on this morning's floor, which has to end as the final seating.
fn replay_succeeds(state: State) -> Bool {
  claim if result { timeline.pending_moves_work(state) }

  var floor = state.floor(person => state.seat_on(person, state.today)) else return false
  proof sheet_keys.go_by_night(state.today)
  spec var at = morning_of(state.today)
  for row in state.sheets.all().from(state.today) {
    invariant at.night >= state.today and state.is_office_of(floor)
    invariant every key: EntryKey {
      _rest.rows_left().has(key) == (is_to_come(key, at) and state.sheets.row(key) is not none)
    }

    // That the floor is right only shows at the end, so the proof works back from there.
    invariant if shows(floor, state, at) { works_until(state, at) }

    spec was = floor
    spec key = row.key()
    spec move = row.value().move
    if not floor.apply(row.value().move) { return false }
    proof replay_step(state, was, floor, at, key, move)
    spec at = just_after(key)
  }

  is_final = floor.seats.all((person, seat) => state.seats.get(person) == seat)
  proof if is_final { replay_ends(state, floor, at) }
  is_final
}

fn nights_are_within_capacity(state: State) -> Bool {
  state.sheets.all().from(state.today).all(row => {
    state.sheets.count_under(row.key().0) <= row.value().capacity
  })
}
