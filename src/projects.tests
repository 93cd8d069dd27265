import time { Date }
import ./directory
import ./drafts { Assignment, Staging }
import ./helpers { attempt, january, seat }
import ./planning { last_night }

// It's the 7th. Ann, Bob and Cy are at d1, d2 and d3, and s is empty. Only d2 has a phone.
fn office() -> State {
  var state = State { today: january(7) }
  for desk in ["d1", "d3", "s"] { directory.apply(edit state, :put_desk(desk, [])) }

  directory.apply(edit state, :put_desk("d2", ["phone"]))
  for (person, desk) in [("ann", "d1"), ("bob", "d2"), ("cy", "d3")] {
    directory.apply(edit state, :hire(person, seat(desk)))
  }

  state
}

fn assign(person: Name, desk: Name, needs: Equipment? = none) -> Staging {
  :assign(person, Assignment { desk, needs })
}

// Stages and commits a project, with a capacity of 2 unless it gives another.
fn run(edit state: State, stagings: [Staging]) -> Text {
  var summary = ""
  refusal = attempt(edit state, next => {
    var draft = Draft(next, "p{next.projects.size()}")
    draft.stage(next, :capacity(2))
    for staging in stagings { draft.stage(next, staging) }

    summary = commit(edit next, draft).text()
  })

  refusal?.reply() else summary
}

test "a project begins tomorrow night, unless it says otherwise" {
  var state = office()
  expect run(edit state, [assign("ann", "d2"), assign("bob", "d1")])
    == "moves=3 chains=0 cycles=1 first=2027-01-08 last=2027-01-09"

  state = office()
  expect run(edit state, [assign("ann", "s"), :start(january(6))]) == "ERR past 2027-01-07"
  expect run(edit state, [assign("ann", "s"), :start(january(7))])
    == "moves=1 chains=1 cycles=0 first=2027-01-07 last=2027-01-07"
  expect run(edit state, [assign("bob", "d1"), :capacity_on(january(8), 0)])
    == "moves=1 chains=1 cycles=0 first=2027-01-09 last=2027-01-09"
}

test "a final seating that breaks a rule is refused" {
  var state = office()
  expect run(edit state, [assign("dee", "s")]) == "ERR unknown person dee"
  expect run(edit state, [assign("ann", "d9")]) == "ERR unknown desk d9"
  expect run(edit state, [assign("ann", "s", ["phone"])]) == "ERR unsuitable s ann"
  expect run(edit state, [assign("ann", "s"), assign("bob", "s")]) == "ERR conflict s ann bob"
  expect run(edit state, [assign("ann", "d2")]) == "ERR occupied d2 bob"
  expect run(edit state, [assign("ann", "d2"), assign("bob", "d2")]) == "ERR conflict d2 ann bob"
  expect run(edit state, [assign("ann", "d2"), assign("bob", "d1"), :unassign("bob")])
    == "ERR occupied d2 bob"
}

test "people keep their needs unless they're given new ones" {
  var state = office()
  expect run(edit state, [assign("bob", "d2", ["phone"])])
    == "moves=0 chains=0 cycles=0 first=- last=-"
  expect run(edit state, [assign("bob", "s")]) == "ERR unsuitable s bob"
  expect run(edit state, [assign("bob", "s", [])]).starts_with("moves=1")
  expect state.seat_on("bob", january(8))?.text() == "d2 phone"
  expect state.seat_on("bob", january(9))?.text() == "s -"
}

test "new needs at a desk that someone hasn't reached begin when they arrive" {
  var state = office()
  expect run(edit state, [assign("ann", "d2"), assign("bob", "s")]).starts_with("moves=2")
  expect run(edit state, [assign("ann", "d2", ["phone"])]).starts_with("moves=0")
  expect state.seat_on("ann", january(8))?.text() == "d1 -"
  expect state.seat_on("ann", january(9))?.text() == "d2 phone"
}

test "a project has to end before the calendar does" {
  var state = office()
  expect run(edit state, [assign("ann", "d2"), assign("bob", "d1"), :start(last_night)])
    == "ERR full calendar"
  expect run(edit state, [assign("ann", "s"), :start(last_night)]).ends_with("last=9999-12-30")
}

test "a commit forgets the moves and projects that ended over a year ago" {
  var state = office()
  expect run(edit state, [assign("ann", "d2"), assign("bob", "d1")]).ends_with("last=2027-01-09")

  state.advance_to(Date { year: 2028, month: 1, day: 9 })
  expect run(edit state, []).starts_with("moves=0")
  expect state.sheets.size() == 1 and state.projects.has("p0")

  state.advance_to(Date { year: 2028, month: 1, day: 10 })
  expect run(edit state, []).starts_with("moves=0")
  expect state.sheets.size() == 0
    and not state.projects.has("p0")
    and not state.capacities.has("p0")
  expect state.seat_on("ann", state.today)?.desk == "d2"
}

test "a move to a temporary desk is remembered for as long as CANCEL needs it" {
  var state = office()
  closures =
    List.filled_by(800, i => Staging.capacity_on(january(9).plus_days(i) else last_night, 0))
  expect run(edit state, [assign("ann", "d2"), assign("bob", "d1")] + closures)
    .ends_with("first=2027-01-08 last=2029-03-19")

  // Bob's move is forgotten, and Ann's isn't counted.
  state.advance_to(Date { year: 2028, month: 6, day: 1 })
  expect run(edit state, []).starts_with("moves=0") and state.sheets.size() == 2
  expect revisions.cancel(edit state, "p0") == revisions.Cancellation { dropped: 0, kept: 1 }
  expect state.summary("p0").text() == "moves=1 chains=0 cycles=1 first=2029-03-19 last=2029-03-19"

  state.advance_to(Date { year: 2029, month: 3, day: 20 })
  state.forget_history()
  expect state.sheets.size() == 1
}
