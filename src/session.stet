// Carries out one planner's requests. A write gets its reply only once it's safely on disk, and a
// read sees only what's on disk.
import cores
import time { Date }
import zone { Zone }
import server/config
import server/rules
import ./closures
import ./cursors { Cursor }
import ./directory
import ./drafts { Draft }
import ./names { Name }
import ./projects
import ./protocol { Request }
import ./refusal { Refusal }
import ./revisions
import ./state { database, State, Summary }

const max_cursors = 16

// An open transaction is only a draft in memory. It locks nothing, and is planned against whatever
// has been committed by the time that it is.
pub type Session { zone: Zone, draft: Draft? = none, cursors: Map<Name, Cursor> = Map() }

pub fn Session.new(zone: Zone) -> Session { Session { zone } }

// Returns the reply.
pub fn Session.respond(edit self, request: Request) -> Text {
  match request {
    :quit => {}
    :directory(each) => change(@zone, state => directory.apply(edit state, each))
    :locate(person, date) => return "OK {locate(@snapshot(), person, date)}"
    :begin(name) => {
      if @draft is not none { fail Refusal(:transaction, "is open") }
      @draft = Draft(database.state(), name)
    }
    :amend(name) => {
      if @draft is not none { fail Refusal(:transaction, "is open") }
      check_memory()
      current = @snapshot()
      @draft = cores.compute(() => Draft.amending(current, name)) else fail Refusal(:busy)
    }
    :stage(staging) => {
      edit draft = @draft else fail no_transaction()
      if staging is not :unassign(_) { check_memory() }
      draft.stage(database.state(), staging)
    }
    :plan => {
      @check_draft_is_current()
      return "OK {@preview().1.text()}"
    }
    :commit => {
      draft = @draft else fail no_transaction()
      summary = change(@zone, state => projects.commit(edit state, draft))
      @draft = none
      return "OK {summary.text()}"
    }
    :rollback => _ = @draft.take() else fail no_transaction()
    :cancel(project) => {
      done = change(@zone, state => revisions.cancel(edit state, project))
      return "OK dropped={done.dropped} kept={done.kept}"
    }
    :mark(nights, status) => change(@zone, state => closures.mark(edit state, nights, status))
    :open(name, listing) => {
      @check_room_for_cursor(name)
      @cursors[name] = Cursor(@snapshot(), listing)
    }
    :preview(name, listing) => {
      @check_draft_is_current()
      @check_room_for_cursor(name)
      (state, _) = @preview()
      @cursors[name] = Cursor(state, listing)
    }
    :fetch(name, count) => {
      edit cursor = @cursors.get(name) else fail Refusal(:unknown, "cursor {name}")
      rows = cursor.fetch(count)
      return "OK {rows.size}" + rows.map(row => "\n{row}").join("")
    }
    :close(name) => _ = @cursors.swap_remove(name) else fail Refusal(:unknown, "cursor {name}")
  }

  "OK"
}

fn no_transaction() -> Refusal { Refusal(:transaction, "isn't open") }

fn check_memory() {
  if not config.has_memory_for_growth() { fail Refusal(:full, "memory") }
}

// Planning checks this too, but it has to come before any other refusal.
fn Session.check_draft_is_current(self) {
  if @draft is some(draft) { draft.check_current(@snapshot()) }
}

fn Session.check_room_for_cursor(self, name: Name) {
  if @cursors.has(name) { fail Refusal(:exists, "cursor {name}") }
  if @cursors.size >= max_cursors { fail Refusal(:full, "cursors") }
}

fn locate(state: State, person: Name, date: Date?) -> Text {
  morning = state.morning(date)
  (state.seat_on(person, morning) else fail Refusal(:unknown, "person {person}")).text()
}

// Returns the saved State, as of today. The copy shares its rows.
fn Session.snapshot(self) -> State {
  var state = copy database.state().value
  state.advance_to(@zone.to_local(Clock.now()).date)
  state
}

// Returns the State as it would be if the transaction were committed now.
fn Session.preview(self) -> (State, Summary) {
  draft = @draft else fail no_transaction()
  check_memory()
  current = @snapshot()
  cores.compute(() => {
    var state = copy current
    summary = projects.commit(edit state, draft)
    (state, summary)
  }) else fail Refusal(:busy)
}

// Runs `apply` on a draft of the State, and waits until its edits are on disk. If it fails, they're
// discarded.
fn change<T: Copy + Owned>(
  zone: Zone,
  apply: pure fn(edit State) -> T fails Refusal uses nothing,
) -> T {
  database.change(rules.no_caller(), (state, tx) => {
    state.advance_to(zone.to_local(tx.now).date)
    apply(edit state)
  })
}
