// Commits a draft, as a new project or as an amendment.
import ./drafts { changes_desk, Draft, has_one_to_a_desk, is_on_its_terms, seat_after }
import ./names { Equipment, Name }
import ./planner { Booking, Plan }
import ./planning { date_of }
import ./refusal { Refusal }
import ./revisions
import ./safeguards
import ./seating { Move }
import ./sheet_keys
import ./state { Entry, EntryKey, max_projects, State, Stay, Summary }
import ./timeline

// Plans a new project or an amendment, and returns the new plan's summary. If this fails, discard
// the State.
pub fn commit(edit state: State, draft: Draft) -> Summary {
  claim safeguards.is_draft_of(state, old state) and state.today == old state.today
  claim if succeeds and timeline.is_valid(old state) {
    timeline.keeps_sheets(old state, state) and timeline.final_seating_works(state)
  }

  // **Shut nights are passed over,** whatever the draft's CAPACITY and exceptions say.
  claim if succeeds and timeline.is_valid(old state) {
    timeline.passes_over_shut_nights(old state, state)
  }

  // **No need is lost.** Whoever is assigned without new needs ends with those that they'd have
  // ended with just before this commit.
  claim if succeeds and timeline.is_valid(old state) {
    every person, _ in draft.assignments {
      draft.new_needs(person) is not none
        or state.seats.row(person)?.needs == (old state).seats.row(person)?.needs
    }
  }

  if draft.amendment is not none { amend(edit state, draft) } else { add(edit state, draft) }
}

fn add(edit state: State, draft: Draft) -> Summary {
  claim safeguards.is_draft_of(state, old state)
  claim state.today == old state.today and identical(state.desks, old state.desks)

  claim if succeeds { timeline.passes_over_shut_nights(old state, state) }
  claim if succeeds { state.revised_since(old state) is none }
  claim if succeeds and sheet_keys.read_back() { timeline.keeps_sheets(old state, state) }

  claim if succeeds and timeline.final_seating_works(old state) {
    timeline.final_seating_works(state)
  }

  // **The seating that was asked for.** Everyone in the project ends at the desk that the planner
  // gave them, and everyone else's final seat is as it was.
  claim if succeeds {
    every person: Name {
      state.seats.row(person) == seat_after(old state, draft, person)
    }
  }

  // **Nobody else is moved,** nor is anyone who's assigned to the desk that they have. And each new
  // move keeps to the planner's START and CAPACITY.
  claim if succeeds {
    every key: EntryKey {
      if (old state).sheets.row(key) is none and state.sheets.row(key) is some(entry) {
        changes_desk(old state, draft, entry.move.person) and is_on_its_terms(draft, key.0, entry)
      }
    }
  }

  drafts.check_name_is_free(state, draft.name)
  state.forget_history()
  if state.projects.size() >= max_projects { fail Refusal(:full, "projects") }

  changes = draft.changes(state, before: state)
  summary = plan_and_save(edit state, draft, changes)
  state.projects.insert(draft.name, summary)
  summary
}

fn amend(edit state: State, draft: Draft) -> Summary {
  claim safeguards.is_draft_of(state, old state) and state.today == old state.today
  claim if succeeds and timeline.is_valid(old state) {
    timeline.passes_over_shut_nights(old state, state)
  }

  // **Only this project's pending moves are replaced.**
  claim if succeeds and timeline.is_valid(old state) {
    timeline.keeps_sheets(old state, state)
      and state.revised_since(old state) == draft.name
      and timeline.final_seating_works(state)
  }

  // **The seating that was asked for.** Whoever isn't assigned stops just before their old moves.
  claim if succeeds and timeline.is_valid(old state) {
    every person: Name {
      state.seats.row(person)
        == if draft.assignments.has(person) {
          seat_after(old state, draft, person)
        } else {
          revisions.seat_without(old state, draft.name, person)
        }
    }
  }

  // **Nothing is left of the old plan.** Every pending move is another project's old one, or is for
  // someone who's assigned, and keeps to the amendment's START and CAPACITY.
  claim if succeeds and timeline.is_valid(old state) {
    every key: EntryKey {
      if key.0 >= state.today and state.sheets.row(key) is some(entry) {
        if entry.project == draft.name {
          draft.assignments.has(entry.move.person) and is_on_its_terms(draft, key.0, entry)
        } else {
          timeline.is_same_move((old state).sheets.row(key), entry)
        }
      }
    }
  }

  draft.check_current(state)
  before = copy state  // Dropping the old plan takes back the needs that people would end with.

  // This has to come first, since it reads the moves that are about to be dropped.
  state.forget_history()
  proof if timeline.is_valid(old state) { safeguards.stays_valid_with_no_replay(old state, state) }

  prove every person: Name {
    revisions.first_move(state, draft.name, person)
      == revisions.first_move(old state, draft.name, person)
  }

  revisions.drop_plan(edit state, draft.name)
  changes = draft.changes(state, before)
  summary = plan_and_save(edit state, draft, changes)
  state.projects.put(draft.name, revisions.recount(state, draft.name, summary))
  summary
}

// Plans a draft's changes, and adds their moves and final seats to the State.
fn plan_and_save(edit state: State, draft: Draft, take changes: List<Move>) -> Summary {
  proved require draft.asks_for(changes, state)
  claim safeguards.is_draft_of(state, old state)
  claim state.today == old state.today and identical(state.desks, old state.desks)
  claim state.revisions == old state.revisions and state.last_revised == old state.last_revised
  claim if succeeds { timeline.passes_over_shut_nights(old state, state) }
  claim if succeeds and timeline.final_seating_works(old state) {
    timeline.final_seating_works(state)
  }

  claim if succeeds { is_reseated(old state, state, old changes) }
  claim if succeeds {
    every key: EntryKey {
      if (old state).sheets.row(key) is none and state.sheets.row(key) is some(entry) {
        key.0 >= state.today
          and changes_desk(old state, draft, entry.move.person)
          and is_on_its_terms(draft, key.0, entry)
      } else {
        timeline.is_same_move((old state).sheets.row(key), state.sheets.row(key))
      }
    }
  }

  drafts.check_one_to_a_desk(state, draft)
  plan = planning.make_plan(state, draft, changes.filter(move => move.from.desk != move.to.desk))
  prove every booking in plan.bookings { changes_desk(old state, draft, booking.move.person) }

  reseat(edit state, changes)
  proof if timeline.final_seating_works(old state) {
    final_seats_still_work(old state, state, draft, old changes)
  }

  write_sheets(edit state, draft, plan.bookings)
  state.capacities.put(draft.name, draft.given_capacity())
  summarize(state, plan)
}

// Whether each change's person has the final seat that it ends at, and everyone else's is as it
// was.
spec fn is_reseated(before: State, after: State, changes: [Move]) -> Bool {
  (every change in changes { after.seats.row(change.person) == change.to }) and every person: Name {
    planner.is_mover(changes, person) or after.seats.row(person) == before.seats.row(person)
  }
}

proof fn final_seats_still_work(before: State, after: State, draft: Draft, changes: [Move]) {
  require timeline.final_seating_works(before), identical(after.desks, before.desks)
  require has_one_to_a_desk(before, draft), draft.asks_for(changes, before)
  require is_reseated(before, after, changes)

  claim timeline.final_seating_works(after)
}

fn reseat(edit state: State, take changes: List<Move>) {
  proved require changes.all_distinct(change => change.person)
  claim identical(state, State { ..old state, seats: state.seats, sheets: state.sheets })
  claim safeguards.is_draft_of(state, old state)
  claim is_reseated(old state, state, old changes)
  claim every key: EntryKey {
    timeline.is_same_move((old state).sheets.row(key), state.sheets.row(key))
  }

  for change in take changes {
    if change.from.desk == change.to.desk {
      amend_arrival(edit state, change.person, change.to.needs)
    }

    state.seats.put(change.person, change.to)
  }
}

// Someone who keeps their desk may not have reached it yet. Their new needs begin when they do.
fn amend_arrival(edit state: State, person: Name, needs: Equipment) {
  claim identical(state, State { ..old state, sheets: state.sheets })
    and state.sheets.has_same_origin(old state.sheets)
  claim every key: EntryKey {
    timeline.is_same_move((old state).sheets.row(key), state.sheets.row(key))
  }

  key = state.pending_for_person(person).last() else return
  _ = state.sheets.update(key, entry => { entry.move.to.needs = needs })
}

// Puts each booking at the end of its night's sheet.
fn write_sheets(edit state: State, draft: Draft, bookings: [Booking]) {
  claim identical(state, State { ..old state, sheets: state.sheets })
    and state.sheets.has_same_origin(old state.sheets)
  claim only_adds(old state, state, draft.name, bookings)

  for Booking { night, move, capacity } in bookings {
    stay: Stay = if move.to.desk == draft.assignments[move.person].desk {
      :final
    } else {
      :temporary
    }

    state.add_entry(date_of(night), Entry { move, stay, project: draft.name, capacity })
  }
}

// Whether every line is as it was, or is a new one for one of a project's bookings.
spec fn only_adds(was: State, now: State, project: Name, bookings: [Booking]) -> Bool {
  every key: EntryKey {
    now.sheets.row(key) == was.sheets.row(key)
      or (was.sheets.row(key) is none
        and now.sheets.row(key) is some(entry)
        and entry.project == project
        and any booking in bookings { planning.is_booking_of(booking, key, entry) })
  }
}

fn summarize(state: State, plan: Plan) -> Summary {
  Summary {
    committed: state.today,
    moves: plan.bookings.size,
    chains: plan.chains,
    cycles: plan.cycles,
    first: plan.bookings.first().map(booking => date_of(booking.night)),
    last: plan.bookings.last().map(booking => date_of(booking.night)),
    revision: state.revisions,
  }
}
