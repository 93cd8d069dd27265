// Takes back a committed project's pending moves, to cancel it or to make way for a new plan. Each
// change edits a draft of the State, which is discarded if it's refused.
import time { Date }
import ./names { Name }
import ./refusal { Refusal }
import ./seating { Seat }
import ./state { Entry, EntryKey, State, Summary }

// Where a person stops if their moves are dropped: the first of those, and the seat that it leaves.
pub data Halt { key: EntryKey, seat: Seat }

pub data Cancellation { dropped: Size, kept: Size }

pub fn cancel(edit state: State, project: Name) -> Cancellation {
  lines = pending_lines(state, project)
  var halts = halts_of(lines)
  for person in people_to_keep(state, project, lines, halts) { _ = halts.swap_remove(person) }

  drop_moves(edit state, project, halts)
  summary = recount(state, project, state.summary(project))
  if summary.moves == 0 {
    state.remove_project(project)
  } else {
    state.projects.put(project, summary)
  }

  kept = lines.count(((_, entry)) => not halts.has(entry.move.person))
  Cancellation { dropped: lines.size - kept, kept }
}

// How a project stood when AMEND read it. `first` is the night of its first pending move.
pub data Amendment { revision: Int, opened: Date, first: Date }

// Also returns everyone who has a pending move in the project, in the order of the sheets. Fails
// unless all of those moves could be dropped.
pub fn begin_amendment(state: State, project: Name) -> (Amendment, List<Name>) {
  lines = pending_lines(state, project)
  halts = halts_of(lines)
  check_independent(state, project, halts)
  revision = state.summary(project).revision
  (Amendment { revision, opened: state.today, first: lines[0].0.0 }, halts.keys())
}

pub fn Amendment.is_current(self, state: State, project: Name) -> Bool {
  // AMEND doesn't save its date. So if the clock has gone back, a made move may be pending again.
  (from, until) = (min(@opened, state.today), max(@opened, state.today))
  state.projects.get(project)?.revision == @revision
    and @first >= state.oldest_night()  // Otherwise that move may have been made and forgotten.
    and not state.sheets.all().from(from).before(until).any(row => row.value().project == project)
}

pub fn drop_plan(edit state: State, project: Name) {
  drop_moves(edit state, project, halts_of(pending_lines(state, project)))
}

// Returns a project's pending moves in order, and fails if there are none.
fn pending_lines(state: State, project: Name) -> List<(EntryKey, Entry)> {
  _ = state.summary(project)
  lines = state.sheets.get_all(state.keys_of(project, state.today))
  if lines.is_empty() { fail Refusal(:finished, project) }
  lines
}

fn halts_of(lines: [(EntryKey, Entry)]) -> Map<Name, Halt> {
  var halts = Map<Name, Halt>()
  for (key, Entry { move, .. }) in lines {
    if not halts.has(move.person) { halts[move.person] = Halt { key, seat: move.from } }
  }

  halts
}

// Returns those who are at a temporary desk, whoever would be in their way, and so on.
fn people_to_keep(
  state: State,
  project: Name,
  lines: [(EntryKey, Entry)],
  halts: Map<Name, Halt>,
) -> Set<Name> {
  moves = lines.group_by(((_, entry)) => entry.move.person)
  halting_at = halts.keys().group_by(person => halts[person].seat.desk)
  var queue = halts.keys().filter(person => state.move_aside(person, project) is not none)
  var kept = Set.of(queue)
  while queue.pop() is some(person) {
    for (key, entry) in moves[person] {
      for other in halting_at.get(entry.move.to.desk) else [] {
        // Someone who only reaches that desk after this move isn't in its way.
        if halts[other].key < key and kept.add(other) { queue.push(other) }
      }
    }
  }

  kept
}

// Drops these people's moves in the project, unless another project depends on them.
fn drop_moves(edit state: State, project: Name, halts: Map<Name, Halt>) {
  check_independent(state, project, halts)
  state.revise(project)
  for person, halt in halts {
    for key in state.pending_for_person(person) {
      if key >= halt.key { state.sheets.remove(key) }
    }

    state.seats.put(person, halt.seat)
  }
}

fn check_independent(state: State, project: Name, halts: Map<Name, Halt>) {
  var dependents = Set<Name>()
  for person, halt in halts {
    for (key, entry) in state.sheets.get_all(state.pending_for_person(person)) {
      if key > halt.key and entry.project != project { _ = dependents.add(entry.project) }
    }

    for (key, entry) in state.pending_at_desk(halt.seat.desk) {
      is_dropped = entry.project == project and halts.has(entry.move.person)
      if key > halt.key and entry.move.to.desk == halt.seat.desk and not is_dropped {
        _ = dependents.add(entry.project)
      }
    }
  }

  if dependents.has(project) { panic("nobody stays in the way of a move that's kept") }
  if not dependents.is_empty() { fail Refusal(:depends, dependents.keys().sorted().join(",")) }
}

// Returns a revised project's summary, with the moves and nights that it has on the sheets.
pub fn recount(state: State, project: Name, summary: Summary) -> Summary {
  keys = state.keys_of(project, state.oldest_night())
  Summary {
    ..summary,
    moves: keys.size,
    first: keys.first()?.0,
    last: keys.last()?.0,
    revision: state.revisions,
  }
}
