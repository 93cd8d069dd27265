// Staging a project, and committing it.
import time { Date }
import server/scenarios { close }
import ../main { with_server }
import ./steps { converse, run, send, sign_in, stage_swap, swap_summary, with_office }

with scenarios

test "a cycle is refused until it has a spare, and the transaction stays open" {
  with_office(() => {
    stage_swap("a")
    converse("a", [
      ("COMMIT", "ERR cycle ann,bob"),
      ("DESK s", "OK"),
      ("PLAN", swap_summary),
      ("WHERE ann 2027-01-10", "OK d1 -"),
      ("COMMIT", swap_summary),
      ("WHERE ann", "OK d1 -"),
      ("WHERE ann 2027-01-09", "OK s -"),
      ("WHERE ann 2027-01-10", "OK d2 -"),
      ("BEGIN swap", "ERR exists project swap"),
    ])
  })
}

test "a transaction's commands are checked" {
  with_office(() => {
    for request in ["ASSIGN ann d2", "PLAN", "COMMIT", "ROLLBACK"] {
      expect send("a", request) == "ERR transaction isn't open"
    }

    converse("a", [
      ("BEGIN p", "OK"),
      ("BEGIN q", "ERR transaction is open"),
      ("UNASSIGN ann", "ERR unknown assignment ann"),
      ("CAPACITY 0", "ERR bad number"),
      ("CAPACITY 99999999999999999999", "ERR bad number"),
      ("CAPACITY 0 2027-01-09", "OK"),
      ("START 2027-02-30", "ERR bad date"),
      ("COMMIT", "ERR capacity"),
      ("ROLLBACK", "OK"),
      ("BEGIN p", "OK"),
    ])
  })
}

test "a transaction that's rolled back or cut off leaves nothing" {
  with_office(() => {
    run("a", ["DESK s"])
    stage_swap("a")
    run("a", ["ROLLBACK"])
    stage_swap("a")
    close("a")
    sign_in("b")
    converse("b", [("WHERE ann 2030-01-01", "OK d1 -"), ("RETIRE s", "OK"), ("BEGIN swap", "OK")])
  })
}

test "a commit sees what has changed since the assignments were staged" {
  with_office(() => {
    run("a", ["DESK s phone", "BEGIN p", "ASSIGN ann s phone", "CAPACITY 1"])
    sign_in("b")
    for (change, reply) in [
      ("HIRE dee s", "ERR occupied s dee"),
      ("DESK s", "ERR unsuitable s ann"),
      ("LEAVE ann", "ERR unknown person ann"),
    ] {
      run("b", [change])
      expect send("a", "COMMIT") == reply
    }
  })
}

test "the last word in a transaction holds" {
  with_server(() => {
    sign_in("a")
    run("a", ["DESK d1", "DESK d2", "DESK d3 standing", "DESK d4", "HIRE ann d1", "HIRE bob d2"])
    run("a", ["BEGIN p", "ASSIGN ann d3 standing", "ASSIGN ann d4", "ASSIGN bob d1"])
    run("a", ["CAPACITY 9", "CAPACITY 1", "CAPACITY 5 2040-03-06", "CAPACITY 0 2040-03-06"])
    run("a", ["START 2040-04-02", "START 2040-03-05"])
    converse("a", [
      ("COMMIT", "OK moves=2 chains=1 cycles=0 first=2040-03-05 last=2040-03-07"),
      ("WHERE ann 2040-03-08", "OK d4 -"),
    ])
  })
}

test "a transaction has room for 5,000 exceptions" {
  with_office(() => {
    run("a", ["BEGIN p"])
    first = Date { year: 2040, month: 1, day: 1 }.day_number()
    requests = List.filled_by(5_000, i => "CAPACITY 0 {Date.from_day_number(first + i)}")
    for batch in requests.chunks(500) {
      expect send("a", batch.join("\n")) == batch.map(_ => "OK").join("\n")
    }

    converse("a", [("CAPACITY 0 2060-01-01", "ERR full nights"), ("CAPACITY 3 2040-01-01", "OK")])
  })
}
