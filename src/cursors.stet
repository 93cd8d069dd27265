// Cursors, which page through a listing as it was when they were opened.
import time { Date }
import ./calendar { Weekday }
import ./names { Name }
import ./refusal { Refusal }
import ./state { Entry, EntryKey, State }

pub type PageSize = Int where 1 <= it <= 1_000

// A date that's left out is today.
pub type Listing =
  | directory(morning: Date?)
  | desks(morning: Date?)
  | sheets(first: Date?, last: Date?)
  | projects
  | closures

// A listing, and the key of the last row that was fetched.
type Position =
  | directory(morning: Date, after: Name?)
  | desks(morning: Date, after: Name?)
  | sheets(first: Date, last: Date, after: EntryKey?)
  | projects(after: Name?)
  | closures(days_left: List<Weekday>, after: Date?)

pub type Cursor { state: Frozen<State>, position: Position }

pub fn Cursor.new(take state: State, listing: Listing) -> Cursor {
  position: Position = match listing {
    :directory(date) => :directory(state.morning(date), none)
    :desks(date) => :desks(state.morning(date), none)
    :sheets(from, through) => {
      first = from else state.today
      last = through else first
      if first < state.oldest_night() { fail Refusal(:past, "{state.oldest_night()}") }
      if last < first { fail Refusal(:bad, "range") }
      :sheets(first, last, none)
    }
    :projects => :projects(none)
    :closures => :closures(Weekday.all.filter(day => state.shut_days.has(day)), none)
  }

  Cursor { state: Frozen.of(state), position }
}

// Returns the next rows. There are fewer than `count` only at the end of the listing.
pub fn Cursor.fetch(edit self, count: PageSize) -> List<Text> {
  var lines = List<Text>()
  match edit @position {
    :directory(morning, after) => {
      for person in @state.seats.all().after(after).limit(count).keys() {
        seat = @state.seat_on(person, morning) else panic("an employee has a seat")
        lines.push("{person} {seat.text()}")
        after = person
      }
    }
    :desks(morning, after) => {
      for (name, desk) in @state.desks.all().after(after).limit(count).to_list() {
        occupant = @state.occupant_on(name, morning) else "-"
        lines.push("{name} {names.format_equipment(desk.equipment)} {occupant}")
        after = name
      }
    }
    :sheets(first, last, after) => {
      for (key, entry) in @state.sheets.all()
          .from(first)
          .through(last)
          .after(after)
          .limit(count)
          .to_list() {
        lines.push(sheet_line(key, entry))
        after = key
      }
    }
    :projects(after) => {
      for (name, summary) in @state.projects.all().after(after).limit(count).to_list() {
        lines.push("{name} {summary.text()}")
        after = name
      }
    }
    :closures(days_left, after) => {
      while lines.size < count and not days_left.is_empty() {
        lines.push("{days_left.remove(0).name} shut")
      }

      dates = @state.named_nights.all().from(@state.today).after(after).limit(count - lines.size)
      for (night, status) in dates.to_list() {
        lines.push("{night} {status.name}")
        after = night
      }
    }
  }

  lines
}

fn sheet_line(key: EntryKey, entry: Entry) -> Text {
  (night, line) = key
  move = entry.move
  "{night} {line} {move.person} {move.from.desk} {move.to.desk} {entry.stay.name} {entry.project}"
}
