// The steps and offices that scenes share. Unless a step names a connection, it uses "a".
import time { Date }
import server/scenarios { close, move_clock, power_loss, start, write_bytes }
import ../main { token, with_server }

// ## Talking to the server

// Sends lines on the named connection, which stays open. Returns the replies, if there are any.
pub fn send(connection: Str, lines: Str) -> Text {
  write_bytes(connection, "{lines}\n", 10s).bytes().utf8_lossy().trim_end()
}

pub fn sign_in(connection: Str) { expect send(connection, "LOGIN {token}") == "OK" }

// Sends each request in turn, and checks its reply. A reply's lines are separated by "; ".
pub fn converse(connection: Str, exchanges: [(Str, Str)]) {
  for (request, reply) in exchanges {
    expect (request, send(connection, request).replace("\n", "; ")) == (request, reply)
  }
}

// Sends requests that have to succeed.
pub fn run(connection: Str, requests: [Str]) {
  converse(connection, requests.map(line => (line, "OK")))
}

// Returns all the rows of a listing.
pub fn rows(listing: Str, connection: Str = "a", verb: Str = "OPEN") -> List<Text> {
  run(connection, ["{verb} rows {listing}"])
  reply = send(connection, "FETCH rows 1000")
  run(connection, ["CLOSE rows"])
  reply.lines()[1..].map(line => "{line}")
}

// ## Projects

// Stages a project from "person desk" pairs, and commits it.
pub fn commit(project: Str, assignments: [Str], capacity: Int, start: Str) {
  run("a", ["BEGIN {project}", "CAPACITY {capacity}", "START {start}"])
  for assignment in assignments { run("a", ["ASSIGN {assignment}"]) }

  expect send("a", "COMMIT").starts_with("OK moves=")
}

// What `stage_swap` gives in `with_office`, once there's a spare.
pub const swap_summary = "OK moves=3 chains=0 cycles=1 first=2027-01-08 last=2027-01-09"

pub fn stage_swap(connection: Str, project: Str = "swap") {
  run(connection, ["BEGIN {project}", "ASSIGN ann d2", "ASSIGN bob d1", "CAPACITY 2"])
}

// ## Time and restarts

pub fn go_to(date: Str) {
  move_clock((Date.parse(date) else panic("a bad date")).start_of_day() + 3h - Clock.now())
}

pub fn restart() {
  power_loss()
  start([])
  close("a")
  sign_in("a")
}

// ## Offices

// Starts the server, with connection "a" signed in. Ann, Bob and Cy are at d1, d2 and d3, and there
// are no other desks.
pub fn with_office(scenario: fn()) {
  with_server(() => {
    sign_in("a")
    run("a", ["DESK d1", "DESK d2", "DESK d3", "HIRE ann d1", "HIRE bob d2", "HIRE cy d3"])
    scenario()
  })
}

// Adds Dee at d5, and three empty desks: x, and d4 and d6, which have `standing`.
pub fn with_seven_desks(scenario: fn()) {
  with_office(() => {
    run("a", ["DESK d4 standing", "DESK d5", "DESK d6 standing", "DESK x", "HIRE dee d5"])
    scenario()
  })
}

// Ann and Bob are swapping desks at one move a night, and Cy and Dee, who is at d4, are to follow.
// It's 2040-03-06. Ann has moved to x, the only spare, and Bob is to move to d1 tonight.
pub fn with_swaps_begun(scenario: fn()) {
  with_office(() => {
    run("a", ["DESK d4", "DESK x", "HIRE dee d4"])
    commit("swaps", ["ann d2", "bob d1", "cy d4", "dee d3"], 1, "2040-03-05")
    go_to("2040-03-06")
    scenario()
  })
}
