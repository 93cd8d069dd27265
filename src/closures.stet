// Shuts nights to every project, and reopens them. Each change edits a draft of the State, which is
// discarded if it's refused.
//
// A night with a pending move can't be shut. The move would never be made, and only its own project
// may give it another night.
import time { Date }
import server/store
import ./calendar { ShutDays, Status, Weekday, weekday_of }
import ./refusal { Refusal }
import ./safeguards
import ./state { max_named_nights, State }
import ./timeline { is_shut, shut_nights_are_empty }

// What SHUT or REOPEN names: one night, or every one on a day of the week.
pub type Nights = date(Date) | weekly(Weekday)

pub fn mark(edit state: State, nights: Nights, status: Status) {
  claim identical(state, State {
    ..old state,
    shut_days: state.shut_days,
    named_nights: state.named_nights,
  })

  claim if succeeds and timeline.is_valid(old state) { timeline.is_valid(state) }

  // **No move is left on a shut night.**
  claim if succeeds and shut_nights_are_empty(old state) { shut_nights_are_empty(state) }

  // **Just the nights that were named change,** and a date holds over its day of the week.
  claim if succeeds {
    every night: Date {
      night < state.today
        or is_shut(state, night)
          == if decides(old state, nights, night) {
            status is :shut
          } else {
            is_shut(old state, night)
          }
    }
  }

  match nights {
    :date(night) => mark_date(edit state, night, status)
    :weekly(day) => mark_day(edit state, day, status)
  }

  proof if timeline.is_valid(old state) { safeguards.stays_valid_with_no_replay(old state, state) }
}

spec fn decides(state: State, nights: Nights, night: Date) -> Bool {
  match nights {
    :date(date) => night == date
    :weekly(day) => weekday_of(night.day_number()) == day and state.named_nights.row(night) is none
  }
}

fn mark_date(edit state: State, night: Date, status: Status) {
  claim identical(state, State { ..old state, named_nights: state.named_nights })
  claim if succeeds and shut_nights_are_empty(old state) { shut_nights_are_empty(state) }
  claim if succeeds {
    every date: Date {
      date < state.today
        or state.named_nights.row(date)
          == if date == night { status } else { (old state).named_nights.row(date) }
    }
  }

  if night < state.today { fail Refusal(:past, "{state.today}") }

  // Dates that have passed take up no room.
  passed = state.named_nights.all().before(state.today).keys()
  prove every past in passed { past < state.today } by { goes_by_date(past, state.today) }
  for past in passed {
    invariant every date: Date {
      date < state.today or state.named_nights.row(date) == (old state).named_nights.row(date)
    }

    state.named_nights.remove(past)
  }

  if not state.named_nights.has(night) and state.named_nights.size() >= max_named_nights {
    fail Refusal(:full, "nights")
  }

  if status is :shut and state.is_booked(night) { fail Refusal(:booked, "{night}") }
  state.named_nights.put(night, status)
}

fn mark_day(edit state: State, day: Weekday, status: Status) {
  var days: Set<Weekday> = copy state.shut_days
  match status {
    :shut => _ = days.add(day)
    :open => _ = days.swap_remove(day)
  }

  state.shut_days = ShutDays.of(days) else fail Refusal(:full, "nights")
  if status is :shut and state.first_clash() is some(night) { fail Refusal(:booked, "{night}") }
}

// A walk from a date skips just the earlier ones.
proof fn goes_by_date(key: Date, start: Date) { claim is_skipped(key, start) == (key < start) }

spec fn is_skipped(key: Date, start: store.Prefix<Date>) -> Bool { start.follows(key) }
