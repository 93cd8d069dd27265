// Shuts nights to every project, and reopens them. Each change edits a draft of the State, which is
// discarded if it's refused.
//
// A night with a pending move can't be shut. The move would never be made, and only its own project
// may give it another night.
import time { Date }
import ./calendar { ShutDays, Status, Weekday }
import ./refusal { Refusal }
import ./state { max_named_nights, State }

// What SHUT or REOPEN names: one night, or every one on a day of the week.
pub type Nights = date(Date) | weekly(Weekday)

pub fn mark(edit state: State, nights: Nights, status: Status) {
  match nights {
    :date(night) => mark_date(edit state, night, status)
    :weekly(day) => mark_day(edit state, day, status)
  }
}

fn mark_date(edit state: State, night: Date, status: Status) {
  if night < state.today { fail Refusal(:past, "{state.today}") }

  // Dates that have passed take up no room.
  for past in state.named_nights.all().before(state.today).keys() {
    state.named_nights.remove(past)
  }

  if not state.named_nights.has(night) and state.named_nights.size() >= max_named_nights {
    fail Refusal(:full, "nights")
  }

  if status is :shut and state.is_booked(night) { fail Refusal(:booked, "{night}") }
  state.named_nights.put(night, status)
}

fn mark_day(edit state: State, day: Weekday, status: Status) {
  var days: Set<Weekday> = copy state.shut_days
  match status {
    :shut => _ = days.add(day)
    :open => _ = days.swap_remove(day)
  }

  state.shut_days = ShutDays.of(days) else fail Refusal(:full, "nights")
  if status is :shut and state.first_clash() is some(night) { fail Refusal(:booked, "{night}") }
}
