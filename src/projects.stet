// A project as a planner stages it, and the change that commits it.
import time { Date }
import ./calendar { Capacity, MoveCount, UsualCapacity }
import ./names { Equipment, Name }
import ./planner { moves_on }
import ./refusal { Refusal }
import ./revisions { Amendment }
import ./safeguards
import ./seating { Move, Seat }
import ./sheet_keys
import ./state { Entry, EntryKey, max_projects, State, Stay, Summary }
import ./timeline { lines_on }

const max_assignments = 20_000
const max_exceptions = 5_000

// The last night that has a morning after it.
const last_night = Date { year: 9999, month: 12, day: 30 }

// With no `needs`, the person keeps the ones that they'd end with when it's planned.
pub data Assignment { desk: Name, needs: Equipment? }

pub type Staging =
  | assign(person: Name, assignment: Assignment)
  | unassign(person: Name)
  | capacity(moves: UsualCapacity)
  | capacity_on(night: Date, moves: MoveCount)
  | start(night: Date)

pub type Draft {
  name: Name,
  assignments: Map<Name, Assignment> = Map(),
  capacity: UsualCapacity? = none,
  exceptions: Map<calendar.Night, MoveCount> = Map(),
  start: Date? = none,
  amendment: Amendment? = none,
}

pub spec fn Draft.new_needs(self, person: Name) -> Equipment? { @assignments.get(person)?.needs }

pub fn Draft.new(state: State, name: Name) -> Draft {
  claim if succeeds { result.assignments.is_empty() }

  check_name_is_free(state, name)
  Draft { name }
}

// Returns a draft that would replace a project's pending moves, and begins as they would end.
pub fn Draft.amending(state: State, name: Name) -> Draft {
  claim if succeeds {
    every person: Name { result.new_needs(person) is none }
  }

  (amendment, people) = revisions.begin_amendment(state, name)
  var draft = Draft { name, start: amendment.first, amendment }
  for person in people {
    draft.assignments[person] = Assignment { desk: state.final_seat(person).desk, needs: none }
  }

  if state.capacities.get(name) is some(Capacity { usual, exceptions }) {
    draft.capacity = usual
    draft.exceptions = exceptions
  }

  draft
}

pub fn Draft.check_current(self, state: State) {
  if @amendment is some(amendment) and not amendment.is_current(state, @name) {
    fail Refusal(:changed, @name)
  }
}

fn check_name_is_free(state: State, name: Name) {
  if state.projects.has(name) { fail Refusal(:exists, "project {name}") }
}

// Mistakes that are plain already are refused here, but the State may change, so `commit` looks for
// them again.
pub fn Draft.stage(edit self, state: State, staging: Staging) {
  // **A draft only has needs that were typed,** since it begins with none.
  claim if succeeds {
    every person: Name {
      @new_needs(person) == match staging {
        :assign(named, assignment) if named == person => assignment.needs
        :unassign(named) if named == person => none
        else => (old self).new_needs(person)
      }
    }
  }

  match staging {
    :assign(person, assignment) => {
      _ = move_for(state, person, assignment)
      if @assignments.size >= max_assignments and not @assignments.has(person) {
        fail Refusal(:full, "assignments")
      }

      @assignments[person] = assignment
    }
    :unassign(person) =>
      _ = @assignments.swap_remove(person) else fail Refusal(:unknown, "assignment {person}")
    :capacity(moves) => @capacity = moves
    :capacity_on(date, moves) => {
      night = date.day_number()
      if @exceptions.size >= max_exceptions and not @exceptions.has(night) {
        fail Refusal(:full, "nights")
      }

      @exceptions[night] = moves
    }
    :start(night) => @start = night
  }
}

// The move begins where the committed projects leave the person.
fn move_for(state: State, person: Name, assignment: Assignment) -> Move {
  claim if succeeds {
    result.person == person
      and state.seats.row(person) == result.from
      and result.to.desk == assignment.desk
      and result.to.needs == (assignment.needs else result.from.needs)
      and timeline.is_suitable(state, result.to)
  }

  from = state.final_seat(person)
  to = Seat { desk: assignment.desk, needs: assignment.needs else from.needs }
  state.check_suitable(person, to)
  Move { person, from, to }
}

// Plans a new project or an amendment, and returns the new plan's summary. If this fails, discard
// the State.
pub fn commit(edit state: State, draft: Draft) -> Summary {
  claim safeguards.is_draft_of(state, old state) and state.today == old state.today
  claim if succeeds and timeline.is_valid(old state) {
    timeline.keeps_sheets(old state, state) and timeline.final_seating_works(state)
  }

  // **Shut nights are passed over,** whatever the draft's CAPACITY and exceptions say.
  claim if succeeds and timeline.is_valid(old state) {
    timeline.passes_over_shut_nights(old state, state)
  }

  // **No need is lost.** Whoever is assigned without new needs ends with those that they'd have
  // ended with just before this commit.
  claim if succeeds and timeline.is_valid(old state) {
    every person, _ in draft.assignments {
      draft.new_needs(person) is not none
        or state.seats.row(person)?.needs == (old state).seats.row(person)?.needs
    }
  }

  if draft.amendment is not none { amend(edit state, draft) } else { add(edit state, draft) }
}

fn add(edit state: State, draft: Draft) -> Summary {
  claim safeguards.is_draft_of(state, old state)
  claim state.today == old state.today and identical(state.desks, old state.desks)

  claim if succeeds { timeline.passes_over_shut_nights(old state, state) }
  claim if succeeds { state.revised_since(old state) is none }
  claim if succeeds and sheet_keys.read_back() { timeline.keeps_sheets(old state, state) }

  claim if succeeds and timeline.final_seating_works(old state) {
    timeline.final_seating_works(state)
  }

  // **The seating that was asked for.** Everyone in the project ends at the desk that the planner
  // gave them, and everyone else's final seat is as it was.
  claim if succeeds {
    every person: Name {
      state.seats.row(person) == seat_after(old state, draft, person)
    }
  }

  // **Nobody else is moved,** nor is anyone who's assigned to the desk that they have. And each new
  // move keeps to the planner's START and CAPACITY.
  claim if succeeds {
    every key: EntryKey {
      if (old state).sheets.row(key) is none and state.sheets.row(key) is some(entry) {
        changes_desk(old state, draft, entry.move.person) and is_on_its_terms(draft, key.0, entry)
      }
    }
  }

  check_name_is_free(state, draft.name)
  state.forget_history()
  if state.projects.size() >= max_projects { fail Refusal(:full, "projects") }

  summary = book(edit state, draft)
  state.projects.insert(draft.name, summary)
  summary
}

fn amend(edit state: State, draft: Draft) -> Summary {
  claim safeguards.is_draft_of(state, old state) and state.today == old state.today
  claim if succeeds and timeline.is_valid(old state) {
    timeline.passes_over_shut_nights(old state, state)
  }

  // **Only this project's pending moves are replaced.**
  claim if succeeds and timeline.is_valid(old state) {
    timeline.keeps_sheets(old state, state)
      and state.revised_since(old state) == draft.name
      and timeline.final_seating_works(state)
  }

  // **The seating that was asked for.** Whoever isn't assigned stops just before their old moves.
  claim if succeeds and timeline.is_valid(old state) {
    every person: Name {
      state.seats.row(person)
        == if draft.assignments.has(person) {
          seat_after(old state, draft, person)
        } else {
          revisions.seat_without(old state, draft.name, person)
        }
    }
  }

  // **Nothing is left of the old plan.** Every pending move is another project's old one, or is for
  // someone who's assigned, and keeps to the amendment's START and CAPACITY.
  claim if succeeds and timeline.is_valid(old state) {
    every key: EntryKey {
      if key.0 >= state.today and state.sheets.row(key) is some(entry) {
        if entry.project == draft.name {
          draft.assignments.has(entry.move.person) and is_on_its_terms(draft, key.0, entry)
        } else {
          timeline.is_same_move((old state).sheets.row(key), entry)
        }
      }
    }
  }

  draft.check_current(state)

  // Both of these read the moves that are about to be dropped.
  completed = draft.with_needs_from(state)
  state.forget_history()
  proof if timeline.is_valid(old state) {
    safeguards.harmless_change_keeps_it_valid(old state, state)
  }

  prove every person: Name {
    revisions.first_move(state, draft.name, person)
      == revisions.first_move(old state, draft.name, person)
  }

  revisions.drop_plan(edit state, draft.name)
  summary = book(edit state, completed)
  state.projects.put(draft.name, revisions.recount(state, draft.name, summary))
  summary
}

// Gives each assignment that has no needs the ones that its person is going to end with.
fn Draft.with_needs_from(self, state: State) -> Draft {
  claim identical(result, Draft { ..self, assignments: result.assignments })
  claim every person: Name {
    result.assignments.get(person) == @completed_assignment(state, person)
  }

  var completed = copy self
  for person, Assignment { desk, needs } in @assignments {
    invariant every other: Name {
      completed.assignments.get(other)
        == if _rest.has(other) {
          @assignments.get(other)
        } else {
          @completed_assignment(state, other)
        }
    }

    completed.assignments[person] = Assignment {
      desk,
      needs: needs else state.seats.get(person)?.needs,
    }
  }

  completed
}

spec fn Draft.completed_assignment(self, state: State, person: Name) -> Assignment? {
  given = try @assignments.get(person)
  Assignment { ..given, needs: given.needs else state.seats.row(person)?.needs }
}

// Plans the assignments, and adds their moves and final seats to the State.
fn book(edit state: State, draft: Draft) -> Summary {
  claim safeguards.is_draft_of(state, old state)
  claim state.today == old state.today and identical(state.desks, old state.desks)
  claim state.revisions == old state.revisions and state.last_revised == old state.last_revised
  claim if succeeds { timeline.passes_over_shut_nights(old state, state) }
  claim if succeeds and timeline.final_seating_works(old state) {
    timeline.final_seating_works(state)
  }

  claim if succeeds {
    every person: Name {
      state.seats.row(person) == seat_after(old state, draft, person)
    }
  }

  claim if succeeds {
    every key: EntryKey {
      if (old state).sheets.row(key) is none and state.sheets.row(key) is some(entry) {
        key.0 >= state.today
          and changes_desk(old state, draft, entry.move.person)
          and is_on_its_terms(draft, key.0, entry)
      } else {
        timeline.is_same_move((old state).sheets.row(key), state.sheets.row(key))
      }
    }
  }

  changes = draft.assignments.map((person, assignment) => move_for(state, person, assignment))
  spec assigned = draft.assignments.entry_list()
  prove changes.size == assigned.size and every i, change in changes {
    change.person == assigned[i].key
      and state.seats.row(change.person) == change.from
      and change.to.desk == assigned[i].value.desk
      and change.to.needs == (assigned[i].value.needs else change.from.needs)
  }

  prove every person, _ in draft.assignments {
    seat_after(state, draft, person) is some(seat) and timeline.is_suitable(state, seat)
  }

  check_one_to_a_desk(state, draft)
  prove are_from_final_seats(state, changes)
  plan = make_plan(state, draft, changes.filter(move => move.from.desk != move.to.desk))

  prove every booking in plan.bookings { changes_desk(old state, draft, booking.move.person) }

  for done, change in changes {
    invariant safeguards.is_draft_of(state, old state)
    invariant state.today == old state.today and identical(state.desks, old state.desks)
    invariant timeline.has_same_closures(old state, state)
    invariant every key: EntryKey {
      timeline.is_same_move((old state).sheets.row(key), state.sheets.row(key))
    }

    invariant every earlier in changes[..done] { state.seats.row(earlier.person) == earlier.to }
    invariant every person: Name {
      draft.assignments.has(person) or state.seats.row(person) == (old state).seats.row(person)
    }

    invariant every key: EntryKey {
      (old state).sheets.row(key) is not none or state.sheets.row(key) is none
    }

    if change.from.desk == change.to.desk {
      amend_arrival(edit state, change.person, change.to.needs)
    }

    state.seats.put(change.person, change.to)
  }

  prove every person: Name {
    state.seats.row(person) == seat_after(old state, draft, person)
  } by {
    if changes.first_where(change => change.person == person) is some(change) {
      prove state.seats.row(person) == change.to
    }
  }

  proof if timeline.final_seating_works(old state) {
    final_seats_still_work(old state, state, draft)
  }

  spec seated = state
  for planner.Booking { night, move, capacity } in plan.bookings {
    invariant safeguards.is_draft_of(state, old state)
    invariant identical(state, State { ..seated, sheets: state.sheets })
    invariant timeline.passes_over_shut_nights(old state, state)
    invariant every key: EntryKey {
      state.sheets.row(key) == seated.sheets.row(key)
        or (seated.sheets.row(key) is none and key.0 >= state.today)
    }

    invariant every key: EntryKey {
      if (old state).sheets.row(key) is none and state.sheets.row(key) is some(entry) {
        changes_desk(old state, draft, entry.move.person) and is_on_its_terms(draft, key.0, entry)
      }
    }

    stay: Stay = if move.to.desk == draft.assignments[move.person].desk {
      :final
    } else {
      :temporary
    }

    state.add_entry(date_of(night), Entry { move, stay, project: draft.name, capacity })
  }

  state.capacities.put(draft.name, draft.given_capacity())
  Summary {
    committed: state.today,
    moves: plan.bookings.size,
    chains: plan.chains,
    cycles: plan.cycles,
    first: plan.bookings.first().map(booking => date_of(booking.night)),
    last: plan.bookings.last().map(booking => date_of(booking.night)),
    revision: state.revisions,
  }
}

fn Draft.given_capacity(self) -> Capacity {
  Capacity { usual: @capacity else fail Refusal(:capacity), exceptions: @exceptions }
}

pub spec fn seat_after(state: State, draft: Draft, person: Name) -> Seat? {
  seat = try state.seats.row(person)
  assignment = draft.assignments.get(person) else return seat
  Seat { desk: assignment.desk, needs: assignment.needs else seat.needs }
}

pub spec fn changes_desk(state: State, draft: Draft, person: Name) -> Bool {
  draft.assignments.get(person) is some(assignment)
    and state.seats.row(person)?.desk != assignment.desk
}

// The rules judge a night by the capacities that are saved with its moves, so those have to be the
// planner's.
pub spec fn is_on_its_terms(draft: Draft, night: Date, entry: Entry) -> Bool {
  draft.allows(night.day_number(), entry.capacity) and entry.project == draft.name
}

pub spec fn Draft.allows(self, night: calendar.Night, capacity: MoveCount) -> Bool {
  (@start is not some(start) or night >= start.day_number())
    and (@exceptions.get(night) else @capacity) == capacity
}

// Fails if the final seating would have two people at one desk.
fn check_one_to_a_desk(state: State, draft: Draft) {
  claim if succeeds { has_one_to_a_desk(state, draft) }

  var given = Map<Name, Name>()
  for person, Assignment { desk, .. } in draft.assignments {
    invariant every other, assignment in draft.assignments {
      _rest.has(other) or is_given_up(state, draft, assignment.desk)
    }

    invariant every other, assignment in draft.assignments {
      _rest.has(other) or given.get(assignment.desk) == other
    }

    if given.get(desk) is some(other) { fail Refusal(:conflict, "{desk} {other} {person}") }
    if state.final_occupant(desk) is some((other, _)) and not draft.assignments.has(other) {
      fail Refusal(:occupied, "{desk} {other}")
    }

    given[desk] = person
  }
}

spec fn has_one_to_a_desk(state: State, draft: Draft) -> Bool {
  every person, assignment in draft.assignments {
    is_given_up(state, draft, assignment.desk) and every other, theirs in draft.assignments {
      other == person or theirs.desk != assignment.desk
    }
  }
}

// Whether whoever has this final desk now is in the project.
spec fn is_given_up(state: State, draft: Draft, desk: Name) -> Bool {
  every person: Name {
    state.seats.row(person)?.desk != desk or draft.assignments.has(person)
  }
}

proof fn final_seats_still_work(before: State, after: State, draft: Draft) {
  require timeline.final_seating_works(before), identical(after.desks, before.desks)
  require has_one_to_a_desk(before, draft)
  require every person: Name { after.seats.row(person) == seat_after(before, draft, person) }
  require every person, _ in draft.assignments {
    seat_after(before, draft, person) is some(seat) and timeline.is_suitable(before, seat)
  }

  claim timeline.final_seating_works(after)
}

// Each is a different person's move, from their final seat to a different desk from the others'.
spec fn are_from_final_seats(state: State, moves: [Move]) -> Bool {
  moves.all_distinct(move => move.person)
    and moves.all_distinct(move => move.to.desk)
    and every move in moves { state.seats.row(move.person) == move.from }
}

fn make_plan(state: State, draft: Draft, take moves: List<Move>) -> planner.Plan {
  proved require are_from_final_seats(state, moves)
    and every move in moves { move.from.desk != move.to.desk }

  claim if succeeds {
    every booking in result.bookings {
      booking.night >= state.today.day_number()
        and draft.allows(booking.night, booking.capacity)
        and planner.is_mover(moves, booking.move.person)
    }
  }

  claim if succeeds {
    every booking in result.bookings {
      every night: Date {
        night.day_number() != booking.night or not timeline.is_shut(state, night)
      }
    }
  }

  // **Capacity.** On each night of the plan, its moves and those on the stored sheet together are
  // within what the planner gave for that night, and within what each stored move allows.
  claim if succeeds {
    every night: Date {
      added = moves_on(result.bookings, night.day_number())
      total = added + lines_on(state, night).size
      if added > 0 {
        night >= state.today
          and (draft.exceptions.get(night.day_number()) else draft.capacity) is some(capacity)
          and total <= capacity
          and every key in lines_on(state, night) {
            state.sheets.row(key) is some(entry) and total <= entry.capacity
          }
      }
    }
  }

  capacity = draft.given_capacity()

  // Tonight's sheet may be in the movers' hands already, so a planner has to ask for it.
  today = state.today.day_number()
  start = draft.start?.day_number() else (today + 1)
  if start < today { fail Refusal(:past, "{state.today}") }

  floor =
    state.floor(person => state.seats.get(person)) else panic("the final seating keeps the rules")

  project = planner.Project { moves, start, capacity, closures: state.closures() }
  planner.plan(project, floor, pending_bookings(state)) catch stuck {
    fail Refusal(:cycle, stuck.cycles.map(members => members.join(",")).join(" "))
  }
}

fn pending_bookings(state: State) -> List<planner.Booking> {
  // The planner is told of each pending move, and of no more than that on its night.
  claim every key: EntryKey {
    if key.0 >= state.today and state.sheets.row(key) is some(entry) {
      any booking in result { is_booking_of(booking, key, entry) }
    }
  }

  claim every night: Date {
    night < state.today or moves_on(result, night.day_number()) == lines_on(state, night).size
  }

  proof sheet_keys.go_by_night(state.today)
  var bookings = List<planner.Booking>()
  spec var keys = List<EntryKey>()
  for row in state.sheets.all().from(state.today) {
    invariant keys.size == bookings.size and keys.strictly_sorted((a, b) => a < b)
    invariant every key in keys { Int.min_value() <= key.1 <= Int.max_value() }
    invariant every i, key in keys {
      key.0 >= state.today
        and state.sheets.row(key) is some(entry)
        and is_booking_of(bookings[i], key, entry)
    }

    invariant every key in keys {
      every later: EntryKey { key < later or not _rest.rows_left().has(later) }
    }

    invariant every key: EntryKey {
      key.0 < state.today
        or state.sheets.row(key) is none
        or keys.has(key)
        or _rest.rows_left().has(key)
    }

    invariant every night: Date {
      moves_on(bookings, night.day_number()) == keys.count(key => key.0 == night)
    }

    Entry { move, capacity, .. } = row.value()
    key = row.key()
    bookings.push(planner.Booking { night: key.0.day_number(), move, capacity })
    spec keys = keys + [key]
  }

  prove every night: Date {
    if night >= state.today {
      keys.count(key => key.0 == night) == lines_on(state, night).size
    }
  } by {
    timeline.count_lines(state, keys, night)
  }

  bookings
}

spec fn is_booking_of(booking: planner.Booking, key: EntryKey, entry: Entry) -> Bool {
  booking.night == key.0.day_number()
    and booking.move == entry.move
    and booking.capacity == entry.capacity
}

// Someone who keeps their desk may not have reached it yet. Their new needs begin when they do.
fn amend_arrival(edit state: State, person: Name, needs: Equipment) {
  claim identical(state, State { ..old state, sheets: state.sheets })
    and state.sheets.has_same_origin(old state.sheets)
  claim every key: EntryKey {
    timeline.is_same_move((old state).sheets.row(key), state.sheets.row(key))
  }

  key = state.pending_for_person(person).last() else return
  _ = state.sheets.update(key, entry => { entry.move.to.needs = needs })
}

fn date_of(night: calendar.Night) -> Date {
  claim if succeeds { result.day_number() == night }
  claim if succeeds {
    every date: Date { (result >= date) == (night >= date.day_number()) }
  }

  if night > last_night.day_number() { fail Refusal(:full, "calendar") }
  Date.from_day_number(night)
}
