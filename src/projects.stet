// Commits a draft, as a new project or as an amendment.
import ./drafts { changes_desk, Draft, has_one_to_a_desk, is_on_its_terms, seat_after }
import ./names { Equipment, Name }
import ./planner
import ./planning { date_of }
import ./refusal { Refusal }
import ./revisions
import ./safeguards
import ./sheet_keys
import ./state { Entry, EntryKey, max_projects, State, Stay, Summary }
import ./timeline

// Plans a new project or an amendment, and returns the new plan's summary. If this fails, discard
// the State.
pub fn commit(edit state: State, draft: Draft) -> Summary {
  claim safeguards.is_draft_of(state, old state) and state.today == old state.today
  claim if succeeds and timeline.is_valid(old state) {
    timeline.keeps_sheets(old state, state) and timeline.final_seating_works(state)
  }

  // **Shut nights are passed over,** whatever the draft's CAPACITY and exceptions say.
  claim if succeeds and timeline.is_valid(old state) {
    timeline.passes_over_shut_nights(old state, state)
  }

  // **No need is lost.** Whoever is assigned without new needs ends with those that they'd have
  // ended with just before this commit.
  claim if succeeds and timeline.is_valid(old state) {
    every person, _ in draft.assignments {
      draft.new_needs(person) is not none
        or state.seats.row(person)?.needs == (old state).seats.row(person)?.needs
    }
  }

  if draft.amendment is not none { amend(edit state, draft) } else { add(edit state, draft) }
}

fn add(edit state: State, draft: Draft) -> Summary {
  claim safeguards.is_draft_of(state, old state)
  claim state.today == old state.today and identical(state.desks, old state.desks)

  claim if succeeds { timeline.passes_over_shut_nights(old state, state) }
  claim if succeeds { state.revised_since(old state) is none }
  claim if succeeds and sheet_keys.read_back() { timeline.keeps_sheets(old state, state) }

  claim if succeeds and timeline.final_seating_works(old state) {
    timeline.final_seating_works(state)
  }

  // **The seating that was asked for.** Everyone in the project ends at the desk that the planner
  // gave them, and everyone else's final seat is as it was.
  claim if succeeds {
    every person: Name {
      state.seats.row(person) == seat_after(old state, draft, person)
    }
  }

  // **Nobody else is moved,** nor is anyone who's assigned to the desk that they have. And each new
  // move keeps to the planner's START and CAPACITY.
  claim if succeeds {
    every key: EntryKey {
      if (old state).sheets.row(key) is none and state.sheets.row(key) is some(entry) {
        changes_desk(old state, draft, entry.move.person) and is_on_its_terms(draft, key.0, entry)
      }
    }
  }

  drafts.check_name_is_free(state, draft.name)
  state.forget_history()
  if state.projects.size() >= max_projects { fail Refusal(:full, "projects") }

  summary = book(edit state, draft)
  state.projects.insert(draft.name, summary)
  summary
}

fn amend(edit state: State, draft: Draft) -> Summary {
  claim safeguards.is_draft_of(state, old state) and state.today == old state.today
  claim if succeeds and timeline.is_valid(old state) {
    timeline.passes_over_shut_nights(old state, state)
  }

  // **Only this project's pending moves are replaced.**
  claim if succeeds and timeline.is_valid(old state) {
    timeline.keeps_sheets(old state, state)
      and state.revised_since(old state) == draft.name
      and timeline.final_seating_works(state)
  }

  // **The seating that was asked for.** Whoever isn't assigned stops just before their old moves.
  claim if succeeds and timeline.is_valid(old state) {
    every person: Name {
      state.seats.row(person)
        == if draft.assignments.has(person) {
          seat_after(old state, draft, person)
        } else {
          revisions.seat_without(old state, draft.name, person)
        }
    }
  }

  // **Nothing is left of the old plan.** Every pending move is another project's old one, or is for
  // someone who's assigned, and keeps to the amendment's START and CAPACITY.
  claim if succeeds and timeline.is_valid(old state) {
    every key: EntryKey {
      if key.0 >= state.today and state.sheets.row(key) is some(entry) {
        if entry.project == draft.name {
          draft.assignments.has(entry.move.person) and is_on_its_terms(draft, key.0, entry)
        } else {
          timeline.is_same_move((old state).sheets.row(key), entry)
        }
      }
    }
  }

  draft.check_current(state)

  // Both of these read the moves that are about to be dropped.
  completed = draft.with_needs_from(state)
  state.forget_history()
  proof if timeline.is_valid(old state) {
    safeguards.harmless_change_keeps_it_valid(old state, state)
  }

  prove every person: Name {
    revisions.first_move(state, draft.name, person)
      == revisions.first_move(old state, draft.name, person)
  }

  revisions.drop_plan(edit state, draft.name)
  summary = book(edit state, completed)
  state.projects.put(draft.name, revisions.recount(state, draft.name, summary))
  summary
}

// Plans the assignments, and adds their moves and final seats to the State.
fn book(edit state: State, draft: Draft) -> Summary {
  claim safeguards.is_draft_of(state, old state)
  claim state.today == old state.today and identical(state.desks, old state.desks)
  claim state.revisions == old state.revisions and state.last_revised == old state.last_revised
  claim if succeeds { timeline.passes_over_shut_nights(old state, state) }
  claim if succeeds and timeline.final_seating_works(old state) {
    timeline.final_seating_works(state)
  }

  claim if succeeds {
    every person: Name {
      state.seats.row(person) == seat_after(old state, draft, person)
    }
  }

  claim if succeeds {
    every key: EntryKey {
      if (old state).sheets.row(key) is none and state.sheets.row(key) is some(entry) {
        key.0 >= state.today
          and changes_desk(old state, draft, entry.move.person)
          and is_on_its_terms(draft, key.0, entry)
      } else {
        timeline.is_same_move((old state).sheets.row(key), state.sheets.row(key))
      }
    }
  }

  changes =
    draft.assignments.map((person, assignment) => drafts.move_for(state, person, assignment))
  spec assigned = draft.assignments.entry_list()
  prove changes.size == assigned.size and every i, change in changes {
    change.person == assigned[i].key
      and state.seats.row(change.person) == change.from
      and change.to.desk == assigned[i].value.desk
      and change.to.needs == (assigned[i].value.needs else change.from.needs)
  }

  prove every person, _ in draft.assignments {
    seat_after(state, draft, person) is some(seat) and timeline.is_suitable(state, seat)
  }

  drafts.check_one_to_a_desk(state, draft)
  prove planning.are_from_final_seats(state, changes)
  plan = planning.make_plan(state, draft, changes.filter(move => move.from.desk != move.to.desk))

  prove every booking in plan.bookings { changes_desk(old state, draft, booking.move.person) }

  for done, change in changes {
    invariant safeguards.is_draft_of(state, old state)
    invariant state.today == old state.today and identical(state.desks, old state.desks)
    invariant timeline.has_same_closures(old state, state)
    invariant every key: EntryKey {
      timeline.is_same_move((old state).sheets.row(key), state.sheets.row(key))
    }

    invariant every earlier in changes[..done] { state.seats.row(earlier.person) == earlier.to }
    invariant every person: Name {
      draft.assignments.has(person) or state.seats.row(person) == (old state).seats.row(person)
    }

    invariant every key: EntryKey {
      (old state).sheets.row(key) is not none or state.sheets.row(key) is none
    }

    if change.from.desk == change.to.desk {
      amend_arrival(edit state, change.person, change.to.needs)
    }

    state.seats.put(change.person, change.to)
  }

  prove every person: Name {
    state.seats.row(person) == seat_after(old state, draft, person)
  } by {
    if changes.first_where(change => change.person == person) is some(change) {
      prove state.seats.row(person) == change.to
    }
  }

  proof if timeline.final_seating_works(old state) {
    final_seats_still_work(old state, state, draft)
  }

  spec seated = state
  for planner.Booking { night, move, capacity } in plan.bookings {
    invariant safeguards.is_draft_of(state, old state)
    invariant identical(state, State { ..seated, sheets: state.sheets })
    invariant timeline.passes_over_shut_nights(old state, state)
    invariant every key: EntryKey {
      state.sheets.row(key) == seated.sheets.row(key)
        or (seated.sheets.row(key) is none and key.0 >= state.today)
    }

    invariant every key: EntryKey {
      if (old state).sheets.row(key) is none and state.sheets.row(key) is some(entry) {
        changes_desk(old state, draft, entry.move.person) and is_on_its_terms(draft, key.0, entry)
      }
    }

    stay: Stay = if move.to.desk == draft.assignments[move.person].desk {
      :final
    } else {
      :temporary
    }

    state.add_entry(date_of(night), Entry { move, stay, project: draft.name, capacity })
  }

  state.capacities.put(draft.name, draft.given_capacity())
  Summary {
    committed: state.today,
    moves: plan.bookings.size,
    chains: plan.chains,
    cycles: plan.cycles,
    first: plan.bookings.first().map(booking => date_of(booking.night)),
    last: plan.bookings.last().map(booking => date_of(booking.night)),
    revision: state.revisions,
  }
}

proof fn final_seats_still_work(before: State, after: State, draft: Draft) {
  require timeline.final_seating_works(before), identical(after.desks, before.desks)
  require has_one_to_a_desk(before, draft)
  require every person: Name { after.seats.row(person) == seat_after(before, draft, person) }
  require every person, _ in draft.assignments {
    seat_after(before, draft, person) is some(seat) and timeline.is_suitable(before, seat)
  }

  claim timeline.final_seating_works(after)
}

// Someone who keeps their desk may not have reached it yet. Their new needs begin when they do.
fn amend_arrival(edit state: State, person: Name, needs: Equipment) {
  claim identical(state, State { ..old state, sheets: state.sheets })
    and state.sheets.has_same_origin(old state.sheets)
  claim every key: EntryKey {
    timeline.is_same_move((old state).sheets.row(key), state.sheets.row(key))
  }

  key = state.pending_for_person(person).last() else return
  _ = state.sheets.update(key, entry => { entry.move.to.needs = needs })
}
