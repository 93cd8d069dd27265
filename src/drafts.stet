// A project as a planner stages it, and what it asks for. Nothing here changes the State.
import time { Date }
import ./calendar { Capacity, MoveCount, UsualCapacity }
import ./names { Equipment, Name }
import ./refusal { Refusal }
import ./revisions { Amendment }
import ./seating { Move, Seat }
import ./state { Entry, State }
import ./timeline

const max_assignments = 20_000
const max_exceptions = 5_000

// With no `needs`, the person keeps the ones that they'd end with when it's planned.
pub data Assignment { desk: Name, needs: Equipment? }

pub type Staging =
  | assign(person: Name, assignment: Assignment)
  | unassign(person: Name)
  | capacity(moves: UsualCapacity)
  | capacity_on(night: Date, moves: MoveCount)
  | start(night: Date)

pub type Draft {
  pub readonly name: Name,
  pub readonly assignments: Map<Name, Assignment> = Map(),
  pub readonly capacity: UsualCapacity? = none,
  pub readonly exceptions: Map<calendar.Night, MoveCount> = Map(),
  pub readonly start: Date? = none,
  pub readonly amendment: Amendment? = none,
}

pub spec fn Draft.new_needs(self, person: Name) -> Equipment? { @assignments.get(person)?.needs }

pub fn Draft.new(state: State, name: Name) -> Draft {
  claim if succeeds { result.assignments.is_empty() }

  check_name_is_free(state, name)
  Draft { name }
}

// Returns a draft that would replace a project's pending moves, and begins as they would end.
pub fn Draft.amending(state: State, name: Name) -> Draft {
  claim if succeeds {
    every person: Name { result.new_needs(person) is none }
  }

  (amendment, people) = revisions.begin_amendment(state, name)
  var draft = Draft { name, start: amendment.first, amendment }
  for person in people {
    draft.assignments[person] = Assignment { desk: state.final_seat(person).desk, needs: none }
  }

  if state.capacities.get(name) is some(Capacity { usual, exceptions }) {
    draft.capacity = usual
    draft.exceptions = exceptions
  }

  draft
}

pub fn Draft.check_current(self, state: State) {
  if @amendment is some(amendment) and not amendment.is_current(state, @name) {
    fail Refusal(:changed, @name)
  }
}

pub fn check_name_is_free(state: State, name: Name) {
  if state.projects.has(name) { fail Refusal(:exists, "project {name}") }
}

// Mistakes that are plain already are refused here, but the State may change, so a commit looks for
// them again.
pub fn Draft.stage(edit self, state: State, staging: Staging) {
  // **A draft only has needs that were typed,** since it begins with none.
  claim if succeeds {
    every person: Name {
      @new_needs(person) == match staging {
        :assign(named, assignment) if named == person => assignment.needs
        :unassign(named) if named == person => none
        else => (old self).new_needs(person)
      }
    }
  }

  match staging {
    :assign(person, assignment) => {
      _ = assignment.change(state, state, person)
      if @assignments.size >= max_assignments and not @assignments.has(person) {
        fail Refusal(:full, "assignments")
      }

      @assignments[person] = assignment
    }
    :unassign(person) =>
      _ = @assignments.swap_remove(person) else fail Refusal(:unknown, "assignment {person}")
    :capacity(moves) => @capacity = moves
    :capacity_on(date, moves) => {
      night = date.day_number()
      if @exceptions.size >= max_exceptions and not @exceptions.has(night) {
        fail Refusal(:full, "nights")
      }

      @exceptions[night] = moves
    }
    :start(night) => @start = night
  }
}

// ## What a draft asks for

// Returns each assignment as a move from the person's final seat, even if it's to the same desk.
// Needs that weren't typed are those that they end with in `before`.
pub fn Draft.changes(self, state: State, before: State) -> List<Move> {
  claim if succeeds { @asks_for(result, state) }
  claim if succeeds {
    every change in result {
      (@new_needs(change.person) else before.seats.row(change.person)?.needs) == change.to.needs
    }
  }

  @assignments.map((person, assignment) => assignment.change(state, before, person))
}

fn Assignment.change(self, state: State, before: State, person: Name) -> Move {
  claim if succeeds {
    result.person == person
      and state.seats.row(person) == result.from
      and result.to.desk == @desk
      and (@needs else before.seats.row(person)?.needs) == result.to.needs
      and timeline.is_suitable(state, result.to)
  }

  from = state.final_seat(person)
  to = Seat { desk: @desk, needs: @needs else before.final_seat(person).needs }
  state.check_suitable(person, to)
  Move { person, from, to }
}

// Whether each assignment has a change, from that person's final seat to a suitable one at its
// desk.
pub spec fn Draft.asks_for(self, changes: [Move], state: State) -> Bool {
  assigned = @assignments.entry_list()
  changes.size == assigned.size and every i, change in changes {
    change.person == assigned[i].key
      and state.seats.row(change.person) == change.from
      and change.to.desk == assigned[i].value.desk
      and timeline.is_suitable(state, change.to)
  }
}

pub fn Draft.given_capacity(self) -> Capacity {
  Capacity { usual: @capacity else fail Refusal(:capacity), exceptions: @exceptions }
}

pub spec fn seat_after(state: State, draft: Draft, person: Name) -> Seat? {
  seat = try state.seats.row(person)
  assignment = draft.assignments.get(person) else return seat
  Seat { desk: assignment.desk, needs: assignment.needs else seat.needs }
}

pub spec fn changes_desk(state: State, draft: Draft, person: Name) -> Bool {
  draft.assignments.get(person) is some(assignment)
    and state.seats.row(person)?.desk != assignment.desk
}

// The rules judge a night by the capacities that are saved with its moves, so those have to be the
// planner's.
pub spec fn is_on_its_terms(draft: Draft, night: Date, entry: Entry) -> Bool {
  draft.allows(night.day_number(), entry.capacity) and entry.project == draft.name
}

pub spec fn Draft.allows(self, night: calendar.Night, capacity: MoveCount) -> Bool {
  (@start is not some(start) or night >= start.day_number())
    and (@exceptions.get(night) else @capacity) == capacity
}

// Fails if the final seating would have two people at one desk.
pub fn check_one_to_a_desk(state: State, draft: Draft) {
  claim if succeeds { has_one_to_a_desk(state, draft) }

  var given = Map<Name, Name>()
  for person, Assignment { desk, .. } in draft.assignments {
    invariant every other, assignment in draft.assignments {
      _rest.has(other) or is_given_up(state, draft, assignment.desk)
    }

    invariant every other, assignment in draft.assignments {
      _rest.has(other) or given.get(assignment.desk) == other
    }

    if given.get(desk) is some(other) { fail Refusal(:conflict, "{desk} {other} {person}") }
    if state.final_occupant(desk) is some((other, _)) and not draft.assignments.has(other) {
      fail Refusal(:occupied, "{desk} {other}")
    }

    given[desk] = person
  }
}

pub spec fn has_one_to_a_desk(state: State, draft: Draft) -> Bool {
  every person, assignment in draft.assignments {
    is_given_up(state, draft, assignment.desk) and every other, theirs in draft.assignments {
      other == person or theirs.desk != assignment.desk
    }
  }
}

// Whether whoever has this final desk now is in the project.
spec fn is_given_up(state: State, draft: Draft, desk: Name) -> Bool {
  every person: Name {
    state.seats.row(person)?.desk != desk or draft.assignments.has(person)
  }
}
