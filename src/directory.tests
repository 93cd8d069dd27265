import ./helpers { attempt, january, seat }
import ./seating { Move }

const tonight = january(7)

// Ann needs a phone, and moves from d1 to d2 tonight.
fn moving_office() -> State {
  var state = State { today: tonight }
  for desk in ["d1", "d2"] { apply(edit state, :put_desk(desk, ["phone"])) }

  from = seat("d1", ["phone"])
  move = Move { person: "ann", from, to: Seat { ..from, desk: "d2" } }
  state.add_entry(tonight, Entry { move, stay: :final, project: "p", capacity: 1 })
  state.seats.put("ann", move.to)
  state
}

fn reply_to(state: State, change: Edit) -> Text {
  var draft = copy state
  attempt(edit draft, next => apply(edit next, change))?.reply() else "OK"
}

test "a desk is kept for its pending moves, until their night has passed" {
  var state = moving_office()
  hire_bob = Edit.hire("bob", seat("d1"))
  expect reply_to(state, hire_bob) == "ERR booked d1 2027-01-07"
  expect reply_to(state, :retire("d1")) == "ERR booked d1 2027-01-07"
  expect reply_to(state, :put_desk("d1", [])) == "ERR unsuitable d1 ann"

  state.today = january(8)
  for change in [hire_bob, :retire("d1"), :put_desk("d1", [])] {
    expect reply_to(state, change) == "OK"
  }
}

test "someone who leaves is taken off the coming sheets" {
  var state = moving_office()
  apply(edit state, :leave("ann"))
  expect state.sheets.size() == 0 and state.seat_on("ann", tonight) is none
}
