// The stored data, and the rules that every change to it has to follow.
import time { Date }
import server/saved_state
import server/store
import ./calendar { Capacity, Closures, MoveCount, ShutDays, Status, weekday_of }
import ./names { Equipment, Name }
import ./refusal { Refusal }
import ./safeguards
import ./seating { Floor, Move, Seat, suits }
import ./sheet_keys
import ./timeline { is_at, is_move_of, morning_of, seat_at, uses_desk }

// Everyone has a desk, so this limits the number of employees too.
pub const max_desks = 50_000
pub const max_entries = 200_000
pub const max_projects = 20_000
pub const max_named_nights = 5_000

// Old sheets and projects are forgotten, so that those quotas aren't used up for good.
const days_of_history = 365

pub data Desk { equipment: Equipment }

// Whether a move is to a borrowed desk, or to the one that its project assigned.
pub type Stay = temporary | final

// One line of a night's sheet. `capacity` is what its project allows on that night.
pub data Entry { move: Move, stay: Stay, project: Name, capacity: MoveCount }

// A night, and a line number from 1. Moves are made in the order of these keys.
pub type EntryKey = (Date, Int)

// A project as it was committed, or last revised. It has no first or last night if it has no moves.
pub data Summary {
  committed: Date,
  moves: Size,
  chains: Size,
  cycles: Size,
  first: Date?,
  last: Date?,
  revision: Int = 0,  // `State.revisions` at the time, so a later project of this name has another.
}

pub fn Summary.text(self) -> Text {
  first = @first?.text() else "-"
  last = @last?.text() else "-"
  "moves={@moves} chains={@chains} cycles={@cycles} first={first} last={last}"
}

pub data SeatIndexes { desk: store.Index<Name> }

pub SeatIndexes is store.Indexes<Name, Seat> {
  fn add_keys(edit self, _person: Name, seat: Seat) { @desk.add_unique(seat.desk) }
}

pub data EntryIndexes { person: store.Index<Name>, desk: store.Index<Name> }

pub EntryIndexes is store.Indexes<EntryKey, Entry> {
  fn add_keys(edit self, _key: EntryKey, entry: Entry) {
    @person.add(entry.move.person)
    @desk.add(entry.move.from.desk)
    @desk.add(entry.move.to.desk)
  }
}

// Nothing has to happen when a night passes. A move is pending until then, and the seating on any
// morning is worked out from the final one and the moves that are still to come.
pub type State {
  // The date of the latest change. It's saved so that setting the clock back can't undo moves.
  pub today: Date = Date { year: 1970, month: 1, day: 1 },

  pub desks: store.Table<Name, Desk> = store.Table(max_rows: max_desks),

  // Where each employee sits once every move has been made. The index refuses a second person at a
  // desk.
  pub seats: store.Table<Name, Seat, store.InMemory, SeatIndexes> =
    store.Table(max_rows: max_desks),

  pub sheets: store.Table<EntryKey, Entry, store.InMemory, EntryIndexes> =
    store.Table(max_rows: max_entries),

  pub projects: store.Table<Name, Summary> = store.Table(max_rows: max_projects),

  // Each project's CAPACITY and exceptions, for AMEND. Projects from before there was an AMEND have
  // none. They're apart from the summaries, which every commit reads.
  pub capacities: store.Table<Name, Capacity> = store.Table(max_rows: max_projects),

  // How many times a project has been canceled or amended, and which was the latest. That's how
  // `rules` knows whose pending moves a change may drop.
  pub revisions: Int = 0,
  pub last_revised: Name? = none,

  // The days of the week that are shut, and what SHUT or REOPEN last said of each date. A date may
  // linger after it has passed.
  pub shut_days: ShutDays = Set(),
  pub named_nights: store.Table<Date, Status> = store.Table(max_rows: max_named_nights),
}

pub State is store.Tables

pub const database = saved_state.Database<State>.new()

pub State is saved_state.Stored {
  // This runs after every change, and nothing is saved if a rule is broken.
  fn rules(before: State, after: State, edit tx: saved_state.Tx) {
    kept_date = tx.keeps_rule("the date never goes back", after.today >= before.today)
    proved require kept_date
    tx.guard_rule("everyone's desk is suitable", safeguards.seats_are_suitable(before, after))
    tx.guard_rule("nobody shares a desk", safeguards.seats_are_unshared(before, after))
    tx.guard_rule("a committed move stays as it is", safeguards.sheets_are_kept(before, after))
    can_be_made = safeguards.moves_can_be_made(before, after)
    tx.guard_rule("every pending move can be made", can_be_made)
    desks_are_kept = safeguards.this_morning_is_kept(before, after)
    tx.guard_rule("nobody changes desks without a move", desks_are_kept)
    shut_nights_are_kept = safeguards.shut_nights_are_kept(before, after)
    tx.guard_rule("a shut night has no moves", shut_nights_are_kept)

    if not tx.skips_proof {
      // No command touches a committed move, unless it cancels or amends that move's project, or
      // gives anyone an unsuitable or a shared final desk.
      proved require if timeline.is_valid(before) { timeline.keeps_sheets(before, after) }
      proved require if timeline.is_valid(before) { timeline.final_seating_works(after) }

      // **Nobody is left waiting for movers who aren't coming.** No command puts a move on a shut
      // night, or shuts a night that has one.
      proved require if timeline.is_valid(before) and timeline.shut_nights_are_empty(before) {
        timeline.shut_nights_are_empty(after)
      }

      // **Only valid States are saved,** whatever the planner does. This relies on the guard above
      // to refuse a change unless `can_be_made`, which state.tests checks.
      proved require if timeline.is_valid(before) and can_be_made { timeline.is_valid(after) }

      // **Only the movers change anyone's desk,** so a plan can't leave out a move. This relies on
      // its guard in the same way.
      proved require if timeline.is_valid(before) and desks_are_kept {
        timeline.keeps_this_morning(before, after)
      }
    }
  }
}

// ## Dates

pub fn State.advance_to(edit self, date: Date) {
  // A read moves the date on too, and no rule checks that.
  claim if timeline.is_valid(old self) { timeline.is_valid(self) }
  claim identical(self, State { ..old self, today: max(old @today, date) })

  proof if timeline.is_valid(self) { timeline.time_keeps_it_valid(self, max(@today, date)) }
  @today = max(@today, date)
}

// Returns the morning that a request asks about, which is today's unless it gives a date.
pub fn State.morning(self, date: Date?) -> Date {
  morning = date else @today
  if morning < @today { fail Refusal(:past, "{@today}") }
  morning
}

pub fn State.oldest_night(self) -> Date {
  @today.plus_days(-days_of_history) else panic("today is never before 1970")
}

// ## Shut nights

// What was said of a date holds over its day of the week.
pub fn State.is_shut(self, night: Date) -> Bool {
  claim result == timeline.is_shut(self, night)

  match @named_nights.get(night) {
    some(status) => status is :shut
    none => @shut_days.has(weekday_of(night.day_number()))
  }
}

pub fn State.is_booked(self, night: Date) -> Bool {
  claim result == any key: EntryKey { key.0 == night and @sheets.row(key) is not none }

  proof sheet_keys.go_by_night(night)
  var lines = @sheets.all().under(night)
  lines.next() is not none
}

// Returns the first night that's shut though it has a pending move. This visits all of those moves.
pub fn State.first_clash(self) -> Date? {
  claim (result is none) == timeline.shut_nights_are_empty(self)

  proof sheet_keys.go_by_night(@today)
  for row in @sheets.all().from(@today) {
    invariant every key: EntryKey {
      key.0 < @today
        or @sheets.row(key) is none
        or _rest.rows_left().has(key)
        or not timeline.is_shut(self, key.0)
    }

    if @is_shut(row.key().0) { return row.key().0 }
  }

  none
}

// Returns what the planner has to pass over.
pub fn State.closures(self) -> Closures {
  claim every night: Date {
    result.is_shut(night.day_number()) == timeline.is_shut(self, night)
  }

  var dates = Map<calendar.Night, Status>()
  for row in @named_nights.all() {
    invariant every night: Date {
      dates.get(night.day_number())
        == if _rest.rows_left().has(night) { none } else { @named_nights.row(night) }
    }

    dates[row.key().day_number()] = row.value()
  }

  Closures { days: @shut_days, dates }
}

// ## Desks and people

pub fn State.equipment(self, desk: Name) -> Equipment {
  (@desks.get(desk) else fail Refusal(:unknown, "desk {desk}")).equipment
}

pub fn State.check_suitable(self, person: Name, seat: Seat) {
  claim succeeds == timeline.is_suitable(self, seat)

  if not suits(@equipment(seat.desk), seat.needs) {
    fail Refusal(:unsuitable, "{seat.desk} {person}")
  }
}

pub fn State.final_seat(self, person: Name) -> Seat {
  @seats.get(person) else fail Refusal(:unknown, "person {person}")
}

pub fn State.final_occupant(self, desk: Name) -> (Name, Seat)? { @seats.find(it => it.desk, desk) }

// Returns a person's seat on a morning, which mustn't be before today.
pub fn State.seat_on(self, person: Name, morning: Date) -> Seat? {
  claim if sheet_keys.read_back() { result == seat_at(self, person, morning_of(morning)) }

  proof sheet_keys.go_by_night(morning)
  var coming = @sheets.all_with_key(it => it.person, person).from(morning)
  next = coming.next() else return @seats.get(person)
  next.value().move.from
}

// Returns who's at a desk on a morning, which mustn't be before today.
pub fn State.occupant_on(self, desk: Name, morning: Date) -> Name? {
  // It's the person whose seat is there that morning, or none if there's no such person.
  claim if timeline.is_valid(self) and morning >= @today {
    every person: Name {
      (result == person) == is_at(self, person, desk, morning_of(morning))
    }
  }

  proof sheet_keys.go_by_night(morning)
  var coming = @sheets.all_with_key(it => it.desk, desk).from(morning)
  next = coming.next() else {
    proof if timeline.is_valid(self) and morning >= @today {
      timeline.desk_is_settled(self, desk, morning_of(morning))
    }

    return @final_occupant(desk)?.0
  }

  move = next.value().move
  proof if timeline.is_valid(self) and morning >= @today {
    timeline.desk_awaits_its_move(self, desk, morning_of(morning), next.key(), move)
  }

  if move.from.desk == desk { move.person } else { none }
}

// Returns everyone's seat as `seat_of` gives it, or none if that seating breaks a rule.
pub fn State.floor(self, seat_of: fn(Name) -> Seat?) -> Floor? {
  claim if result is some(floor) { @is_office_of(floor) }
  claim if result is some(floor) {
    every person, seat in floor.seats { seat_of(person) == seat }
  }

  var desks = Map<Name, Equipment>()
  for row in @desks.all() {
    invariant every desk: Name {
      desks.get(desk)
        == if _rest.rows_left().has(desk) { none } else { @desks.row(desk)?.equipment }
    }

    desks[row.key()] = row.value().equipment
  }

  var floor = Floor(desks)
  for row in @seats.all() {
    invariant every desk: Name { floor.desks.get(desk) == @desks.row(desk)?.equipment }
    invariant every person: Name {
      floor.seats.has(person)
        == (@seats.row(person) is not none and not _rest.rows_left().has(person))
    }

    invariant every person, seat in floor.seats { seat_of(person) == seat }

    if not floor.add(row.key(), try seat_of(row.key())) { return none }
  }

  floor
}

// Whether a floor has this office's desks and employees, wherever they sit.
pub spec fn State.is_office_of(self, floor: Floor) -> Bool {
  (every desk: Name { floor.desks.get(desk) == @desks.row(desk)?.equipment })
    and every person: Name { floor.seats.has(person) == (@seats.row(person) is not none) }
}

// ## Pending moves

pub fn State.pending_for_person(self, person: Name) -> List<EntryKey> {
  claim if sheet_keys.read_back() {
    every key: EntryKey {
      result.has(key) == (key.0 >= @today and is_move_of(self, key, person))
    }
  }

  proof sheet_keys.go_by_night(@today)
  @sheets.all_with_key(it => it.person, person).from(@today).keys()
}

pub fn State.pending_at_desk(self, desk: Name) -> List<(EntryKey, Entry)> {
  claim if sheet_keys.read_back() {
    every (key, entry) in result {
      key.0 >= @today and uses_desk(self, key, desk) and @sheets.row(key) == entry
    }
  }

  claim if sheet_keys.read_back() {
    every key: EntryKey {
      if key.0 >= @today and uses_desk(self, key, desk) {
        any row in result { row.0 == key }
      }
    }
  }

  proof sheet_keys.go_by_night(@today)
  @sheets.all_with_key(it => it.desk, desk).from(@today).to_list()
}

pub fn State.line(self, key: EntryKey) -> Entry {
  claim @sheets.row(key) == result

  @sheets.get(key) else panic("the key was found on the sheets")
}

// Puts a move at the end of a night's sheet.
pub fn State.add_entry(edit self, night: Date, take entry: Entry) {
  claim identical(self, State { ..old self, sheets: @sheets })
    and @sheets.has_same_origin(old @sheets)
  claim every key: EntryKey {
    @sheets.row(key) == (old @sheets).row(key)
      or (key.0 == night and (old @sheets).row(key) is none and @sheets.row(key) == entry)
  }

  if @sheets.size() >= max_entries { fail Refusal(:full, "moves") }
  last = @sheets.all().under(night).reversed().limit(1).keys().first()
  @sheets.insert((night, (last?.1 else 0) + 1), entry)
}

// ## Projects

pub fn State.summary(self, project: Name) -> Summary {
  @projects.get(project) else fail Refusal(:unknown, "project {project}")
}

pub fn State.remove_project(edit self, project: Name) {
  @projects.remove(project)
  @capacities.remove(project)
}

// Returns a project's lines from a night on, in order. An index would slow down every commit, and
// the changes that need this replay all the pending moves anyway.
pub fn State.keys_of(self, project: Name, night: Date) -> List<EntryKey> {
  claim every key: EntryKey {
    result.has(key) == (key.0 >= night and @sheets.row(key)?.project == project)
  }

  claim result.strictly_sorted((a, b) => a < b)

  proof sheet_keys.go_by_night(night)
  var keys = List<EntryKey>()
  for row in @sheets.all().from(night) {
    invariant keys.strictly_sorted((a, b) => a < b)
    invariant every key in keys { Int.min_value() <= key.1 <= Int.max_value() }
    invariant every key in keys {
      every later: EntryKey { key < later or not _rest.rows_left().has(later) }
    }

    invariant every key: EntryKey {
      keys.has(key)
        == (key.0 >= night
          and @sheets.row(key)?.project == project
          and not _rest.rows_left().has(key))
    }

    if row.value().project == project { keys.push(row.key()) }
  }

  keys
}

// Says that this change cancels or amends a project.
pub fn State.revise(edit self, project: Name) {
  @revisions += 1
  @last_revised = project
}

// Returns the project that the change from `before` canceled or amended, if it did.
pub fn State.revised_since(self, before: State) -> Name? {
  if @revisions == before.revisions { none } else { @last_revised }
}

// ## Temporary desks

// If a project has this person at a temporary desk this morning, returns the move to that desk.
pub fn State.move_aside(self, person: Name, project: Name) -> EntryKey? {
  claim if sheet_keys.read_back() {
    every key: EntryKey {
      (result == key) == timeline.is_move_aside(self, key, person, project)
    }
  }

  proof sheet_keys.go_by_night(@today)
  var made = @sheets.all_with_key(it => it.person, person).before(@today).reversed()
  last = try made.next()
  entry = last.value()
  if entry.stay is :final or entry.project != project { return none }

  // They may have left since, and been hired again at another desk.
  if @seat_on(person, @today)?.desk == entry.move.to.desk { last.key() } else { none }
}

// Whether this move's person is still at its temporary desk, and its project is still listed. That
// counts someone with no move back, since an amendment may yet give them one.
fn State.is_current_move_aside(self, key: EntryKey) -> Bool {
  claim if result { @sheets.row(key)?.stay == :temporary }
  claim if sheet_keys.read_back() and @sheets.row(key) is some(entry) {
    result
      == (@projects.row(entry.project) is not none
        and timeline.is_move_aside(self, key, entry.move.person, entry.project))
  }

  entry = @sheets.get(key) else return false
  entry.stay is :temporary
    and @projects.has(entry.project)
    and @move_aside(entry.move.person, entry.project) == key
}

// ## Forgetting

// Someone may wait at a temporary desk for over a year. The move that took them there is kept
// meanwhile, though no cursor shows it, since it's how CANCEL knows not to strand them.
pub fn State.forget_history(edit self) {
  claim identical(self, State {
    ..old self,
    sheets: @sheets,
    projects: @projects,
    capacities: @capacities,
  })

  claim @sheets.has_same_origin(old @sheets)
  claim every key: EntryKey {
    was = (old @sheets).row(key)
    if @today.day_number() - key.0.day_number() > 365 {
      @sheets.row(key) is none or (@sheets.row(key) == was and was?.stay == :temporary)
    } else {
      @sheets.row(key) == was
    }
  }

  // **Nobody at a temporary desk is forgotten.**
  claim if sheet_keys.read_back() {
    every key: EntryKey {
      @sheets.row(key) == (old @sheets).row(key) or timeline.may_be_forgotten(old self, key)
    }
  }

  oldest = @oldest_night()
  proof sheet_keys.go_by_night(oldest)

  keys = @sheets.all().before(oldest).keys().filter(key => not @is_current_move_aside(key))
  prove every key: EntryKey {
    if key.0 < oldest and @sheets.row(key) is some(entry) {
      keys.has(key) or entry.stay is :temporary
    } else {
      not keys.has(key)
    }
  }

  for done, key in keys {
    invariant every other: EntryKey {
      @sheets.row(other) == if keys[..done].has(other) { none } else { (old @sheets).row(other) }
    }

    @sheets.remove(key)
  }

  for (name, summary) in @projects.all().to_list() {
    if (summary.last else summary.committed) < oldest { @remove_project(name) }
  }
}
