// What the modules' own tests share. The scenes' helpers are in scenes/steps.tests.
import time { Date }
import server/saved_state
import ./names { Equipment, Name }
import ./refusal { Refusal }
import ./seating { Seat }
import ./state { State }

pub fn january(day: time.Day) -> Date { Date { year: 2027, month: 1, day } }

pub fn seat(desk: Name, needs: Equipment = []) -> Seat { Seat { desk, needs } }

pub fn equipment(word: Str) -> Equipment { names.parse_equipment(word) else panic("bad equipment") }

// Runs a change past `State.rules`, and returns the one that it breaks.
pub fn broken_rule(before: State, after: State) -> Text? {
  var tx = saved_state.fake_tx("", Moment.epoch())
  saved_state.run_rules(before, after, edit tx)
  tx.broken_rule.map(rule => "{rule}")
}

// Makes a change as the store does, and returns its refusal. A command has to refuse a bad change
// itself, so this fails the test if it leaves that to `State.rules`.
pub fn attempt(edit state: State, change: fn(edit State) fails Refusal) -> Refusal? {
  var after = copy state
  change(edit after) catch refusal { return refusal }
  expect broken_rule(state, after) is none
  state = after
  none
}
