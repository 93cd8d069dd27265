// Takes back a committed project's pending moves, to cancel it or to make way for a new plan. Each
// change edits a draft of the State, which is discarded if it's refused.
part proofs/revisions

import time { Date }
import ./names { Name }
import ./refusal { Refusal }
import ./safeguards
import ./seating { Seat }
import ./sheet_keys
import ./state { Entry, EntryKey, State, Summary }
import ./timeline {
  is_at, is_move_of, is_pending_in, is_to_come, just_after, just_before, lines_on, Point, seat_at,
}

// Where a person stops if their moves are dropped: the first of those, and the seat that it leaves.
pub data Halt { key: EntryKey, seat: Seat }

pub data Cancellation { dropped: Size, kept: Size }

pub fn cancel(edit state: State, project: Name) -> Cancellation {
  claim safeguards.is_draft_of(state, old state) and state.today == old state.today
  claim timeline.has_same_closures(old state, state)

  // **The replay has nothing to catch,** and nobody's desk changes this morning.
  claim if succeeds and timeline.is_valid(old state) {
    timeline.keeps_sheets(old state, state)
      and timeline.is_valid(state)
      and timeline.keeps_this_morning(old state, state)
  }

  // **Made moves and other projects' moves stay exactly as they are.**
  claim if succeeds and sheet_keys.read_back() {
    every key: EntryKey {
      state.sheets.row(key) == (old state).sheets.row(key)
        or (state.sheets.row(key) is none and is_pending_in(old state, key, project))
    }
  }

  // **Nobody is stranded.** Whoever is at one of its temporary desks keeps all their moves, and
  // ends where they would have.
  claim if succeeds and sheet_keys.read_back() {
    every person: Name {
      if is_waiting(old state, person, project) { is_left_alone(old state, state, person) }
    }
  }

  // Everyone else either does too, or loses all of their moves in it, and stops just before those.
  claim if succeeds and sheet_keys.read_back() {
    every person: Name {
      is_left_alone(old state, state, person)
        or (state.seats.row(person) == seat_without(old state, project, person)
          and every key: EntryKey {
            not (is_pending_in(state, key, project) and is_move_of(state, key, person))
          })
    }
  }

  lines = pending_lines(state, project)
  var halts = halts_of(lines)
  carrying_on = people_to_keep(state, project, lines, halts)
  halts.retain((person, _) => not carrying_on.has(person))
  prove if sheet_keys.read_back() {
    every person, _ in halts { not is_waiting(state, person, project) }
  }

  drop_moves(edit state, project, lines, halts)
  summary = recount(state, project, state.summary(project))
  if summary.moves == 0 {
    state.remove_project(project)
  } else {
    state.projects.put(project, summary)
  }

  kept = lines.count(((_, entry)) => not halts.has(entry.move.person))
  Cancellation { dropped: lines.size - kept, kept }
}

spec fn is_waiting(state: State, person: Name, project: Name) -> Bool {
  any key: EntryKey { timeline.is_move_aside(state, key, person, project) }
}

spec fn is_left_alone(before: State, after: State, person: Name) -> Bool {
  after.seats.row(person) == before.seats.row(person) and every key: EntryKey {
    not is_move_of(before, key, person) or after.sheets.row(key) == before.sheets.row(key)
  }
}

// The seat that a person has just before their pending moves in a project, or else their final one.
pub spec fn seat_without(state: State, project: Name, person: Name) -> Seat? {
  match first_move(state, project, person) {
    some(key) => state.sheets.row(key)?.move.from
    none => state.seats.row(person)
  }
}

pub spec fn first_move(state: State, project: Name, person: Name) -> EntryKey? {
  opaque

  claim if result is some(key) { Int.min_value() <= key.1 <= Int.max_value() }
  claim if result is some(key) {
    is_pending_in(state, key, project) and is_move_of(state, key, person)
  }

  claim every key: EntryKey {
    if is_pending_in(state, key, project) and is_move_of(state, key, person) {
      result is some(first) and first <= key
    }
  }

  rows = state.sheets.entries()
  rows.first_where(
    row => row.0.0 >= state.today and row.1.project == project and row.1.move.person == person
  )?.0
}

// How a project stood when AMEND read it. `first` is the night of its first pending move.
pub data Amendment { revision: Int, opened: Date, first: Date }

// Also returns everyone who has a pending move in the project, in the order of the sheets. Fails
// unless all of those moves could be dropped.
pub fn begin_amendment(state: State, project: Name) -> (Amendment, List<Name>) {
  lines = pending_lines(state, project)
  halts = halts_of(lines)
  check_independent(state, project, halts)
  revision = state.summary(project).revision
  (Amendment { revision, opened: state.today, first: lines[0].0.0 }, halts.keys())
}

pub fn Amendment.is_current(self, state: State, project: Name) -> Bool {
  // AMEND doesn't save its date. So if the clock has gone back, a made move may be pending again.
  (from, until) = (min(@opened, state.today), max(@opened, state.today))
  state.projects.get(project)?.revision == @revision
    and @first >= state.oldest_night()  // Otherwise that move may have been made and forgotten.
    and not state.sheets.all().from(from).before(until).any(row => row.value().project == project)
}

pub fn drop_plan(edit state: State, project: Name) {
  claim safeguards.is_draft_of(state, old state)
  claim state.today == old state.today and identical(state.desks, old state.desks)
  claim timeline.has_same_closures(old state, state)
  claim if succeeds {
    state.revisions > old state.revisions and state.last_revised == project
  }

  claim if succeeds and timeline.is_valid(old state) { timeline.is_valid(state) }
  claim if succeeds and sheet_keys.read_back() {
    (every key: EntryKey {
      state.sheets.row(key)
        == if is_pending_in(old state, key, project) { none } else { (old state).sheets.row(key) }
    })
      and every person: Name {
        state.seats.row(person) == seat_without(old state, project, person)
      }
  }

  lines = pending_lines(state, project)
  drop_moves(edit state, project, lines, halts_of(lines))
}

// Returns a project's pending moves in order, and fails if there are none.
fn pending_lines(state: State, project: Name) -> List<(EntryKey, Entry)> {
  claim if succeeds { are_pending_lines(state, project, result) }

  _ = state.summary(project)
  lines = state.keys_of(project, state.today).map(key => (key, state.line(key)))
  if lines.is_empty() { fail Refusal(:finished, project) }
  lines
}

spec fn are_pending_lines(state: State, project: Name, lines: [(EntryKey, Entry)]) -> Bool {
  lines.strictly_sorted((a, b) => a.0 < b.0)
    and (every (key, entry) in lines {
      is_pending_in(state, key, project) and state.sheets.row(key) == entry
    })
    and every key: EntryKey {
      not is_pending_in(state, key, project) or any line in lines { line.0 == key }
    }
}

spec fn are_halts(state: State, project: Name, halts: Map<Name, Halt>) -> Bool {
  every person, halt in halts {
    first_move(state, project, person) == halt.key
      and state.sheets.row(halt.key)?.move.from == halt.seat
  }
}

fn halts_of(lines: [(EntryKey, Entry)]) -> Map<Name, Halt> {
  claim if lines.strictly_sorted((a, b) => a.0 < b.0) { are_earliest(result, lines) }

  var halts = Map<Name, Halt>()
  for done, (key, Entry { move, .. }) in lines {
    invariant if lines.strictly_sorted((a, b) => a.0 < b.0) { are_earliest(halts, lines[..done]) }

    if not halts.has(move.person) { halts[move.person] = Halt { key, seat: move.from } }
  }

  halts
}

spec fn are_earliest(halts: Map<Name, Halt>, lines: [(EntryKey, Entry)]) -> Bool {
  (every (key, entry) in lines {
    halts.get(entry.move.person) is some(halt) and halt.key <= key
  })
    and every person, halt in halts {
      any (key, entry) in lines {
        key == halt.key and entry.move.person == person and entry.move.from == halt.seat
      }
    }
}

// Returns those who are at a temporary desk, whoever would be in their way, and so on.
fn people_to_keep(
  state: State,
  project: Name,
  lines: [(EntryKey, Entry)],
  halts: Map<Name, Halt>,
) -> Set<Name> {
  claim if sheet_keys.read_back() {
    every person, _ in halts { result.has(person) or not is_waiting(state, person, project) }
  }

  moves = lines.group_by(((_, entry)) => entry.move.person)
  halting_at = halts.keys().group_by(person => halts[person].seat.desk)
  var queue = halts.keys().filter(person => state.move_aside(person, project) is not none)
  var kept = Set.of(queue)
  while queue.pop() is some(person) {
    for (key, entry) in moves[person] {
      for other in halting_at.get(entry.move.to.desk) else [] {
        // Someone who only reaches that desk after this move isn't in its way.
        if halts[other].key < key and kept.add(other) { queue.push(other) }
      }
    }
  }

  kept
}

// Drops these people's moves in the project, unless another project depends on them.
fn drop_moves(
  edit state: State,
  project: Name,
  lines: [(EntryKey, Entry)],
  halts: Map<Name, Halt>,
) {
  proved require are_pending_lines(state, project, lines) and are_halts(state, project, halts)
  claim safeguards.is_draft_of(state, old state)
  claim state.today == old state.today and identical(state.desks, old state.desks)
  claim timeline.has_same_closures(old state, state)
  claim if succeeds {
    state.revisions > old state.revisions and state.last_revised == project
  }

  claim if succeeds and sheet_keys.read_back() { has_dropped(old state, state, project, halts) }
  claim if succeeds and timeline.is_valid(old state) {
    timeline.is_valid(state) and timeline.keeps_this_morning(old state, state)
  }

  check_independent(state, project, halts)
  for done, (key, entry) in lines {
    invariant every other: EntryKey {
      state.sheets.row(other)
        == if is_dropped(old state, project, halts, other)
            and any line in lines[..done] { line.0 == other } {
              none
            } else {
              (old state).sheets.row(other)
            }
    }

    if halts.has(entry.move.person) { state.sheets.remove(key) }
  }

  for person, halt in halts {
    invariant every other: Name {
      state.seats.row(other)
        == if halts.get(other) is some(theirs) and not _rest.has(other) {
          theirs.seat
        } else {
          (old state).seats.row(other)
        }
    }

    state.seats.put(person, halt.seat)
  }

  state.revise(project)
  proof if timeline.is_valid(old state) {
    dropping_keeps_it_valid(old state, state, project, halts)
  }
}

spec fn is_dropped(state: State, project: Name, halts: Map<Name, Halt>, key: EntryKey) -> Bool {
  is_pending_in(state, key, project)
    and state.sheets.row(key) is some(entry)
    and halts.has(entry.move.person)
}

spec fn has_dropped(before: State, after: State, project: Name, halts: Map<Name, Halt>) -> Bool {
  after.today == before.today
    and identical(after.desks, before.desks)
    and (every key: EntryKey {
      after.sheets.row(key)
        == if is_dropped(before, project, halts, key) { none } else { before.sheets.row(key) }
    })
    and every person: Name {
      after.seats.row(person)
        == if halts.get(person) is some(halt) { halt.seat } else { before.seats.row(person) }
    }
}

// Whether no move that's left would move someone after their halt, or go to the desk where they
// stay.
spec fn is_independent(state: State, project: Name, halts: Map<Name, Halt>) -> Bool {
  every person, halt in halts {
    every key: EntryKey {
      not relies_on(state, key, person, halt) or is_dropped(state, project, halts, key)
    }
  }
}

spec fn relies_on(state: State, key: EntryKey, person: Name, halt: Halt) -> Bool {
  key > halt.key
    and state.sheets.row(key) is some(entry)
    and (entry.move.person == person or entry.move.to.desk == halt.seat.desk)
}

fn check_independent(state: State, project: Name, halts: Map<Name, Halt>) {
  proved require are_halts(state, project, halts)
  claim if sheet_keys.read_back() { succeeds == is_independent(state, project, halts) }

  var dependents = Set<Name>()
  for person, halt in halts {
    invariant if sheet_keys.read_back() {
      dependents.is_empty() == every other, theirs in halts {
        _rest.has(other) or every key: EntryKey {
          not relies_on(state, key, other, theirs) or is_dropped(state, project, halts, key)
        }
      }
    }

    left = moves_relying_on(state, person, halt)
      .filter(((_, entry)) => entry.project != project or not halts.has(entry.move.person))
    dependents.extend(left.map(((_, entry)) => entry.project))
  }

  if dependents.has(project) { panic("nobody stays in the way of a move that's kept") }
  if not dependents.is_empty() { fail Refusal(:depends, dependents.keys().sorted().join(",")) }
}

fn moves_relying_on(state: State, person: Name, halt: Halt) -> List<(EntryKey, Entry)> {
  claim if sheet_keys.read_back() {
    every (key, entry) in result {
      relies_on(state, key, person, halt) and state.sheets.row(key) == entry
    }
  }

  claim if sheet_keys.read_back() and halt.key.0 >= state.today {
    every key: EntryKey {
      not relies_on(state, key, person, halt) or any line in result { line.0 == key }
    }
  }

  own = state.pending_for_person(person)
    .filter(key => key > halt.key)
    .map(key => (key, state.line(key)))
  arrivals = state.pending_at_desk(halt.seat.desk)
    .filter(((key, entry)) => key > halt.key and entry.move.to.desk == halt.seat.desk)
  own + arrivals
}

// Returns a revised project's summary, with the moves and nights that it has on the sheets.
pub fn recount(state: State, project: Name, summary: Summary) -> Summary {
  keys = state.keys_of(project, state.oldest_night())
  Summary {
    ..summary,
    moves: keys.size,
    first: keys.first()?.0,
    last: keys.last()?.0,
    revision: state.revisions,
  }
}
