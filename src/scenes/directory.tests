// DESK, RETIRE, HIRE, LEAVE and WHERE.
import server/scenarios { move_clock }
import ./steps { commit, converse, rows, run, send, with_office }

with scenarios

test "a new employee needs an empty, suitable desk" {
  with_office(() => converse("a", [
    ("DESK d4 phone", "OK"),
    ("HIRE Ann d4", "ERR exists person ann"),
    ("HIRE dee d9", "ERR unknown desk d9"),
    ("HIRE dee d1", "ERR occupied d1 ann"),
    ("HIRE dee d4 standing", "ERR unsuitable d4 dee"),
    ("WHERE dee", "ERR unknown person dee"),
    ("HIRE dee d4 phone", "OK"),
    ("WHERE dee", "OK d4 phone"),
  ]))
}

test "a desk and its equipment stay until its occupant leaves" {
  with_office(() => converse("a", [
    ("DESK d4 phone,standing", "OK"),
    ("HIRE dee d4 phone", "OK"),
    ("DESK d4 standing", "ERR unsuitable d4 dee"),
    ("DESK d4 phone", "OK"),
    ("RETIRE d4", "ERR occupied d4 dee"),
    ("LEAVE dee", "OK"),
    ("LEAVE dee", "ERR unknown person dee"),
    ("RETIRE d4", "OK"),
    ("RETIRE d4", "ERR unknown desk d4"),
  ]))
}

test "the date turns at the office's midnight, and setting the clock back doesn't undo moves" {
  with_office(() => {
    run("a", ["DESK s", "BEGIN p", "ASSIGN ann s", "CAPACITY 1", "START 2027-01-07"])
    expect send("a", "COMMIT").starts_with("OK moves=1")
    move_clock(11h + 50m)
    converse("a", [("WHERE ann", "OK d1 -"), ("HIRE dee d1", "ERR booked d1 2027-01-07")])
    move_clock(10m)
    converse("a", [
      ("WHERE ann", "OK s -"),
      ("WHERE ann 2027-01-07", "ERR past 2027-01-08"),
      ("HIRE dee d1", "OK"),
    ])

    move_clock(-1h)
    expect send("a", "WHERE ann") == "OK s -"
  })
}

test "those who leave change no line's number, and no project's counts" {
  with_office(() => {
    run("a", ["DESK d4", "DESK d5", "DESK d6"])
    commit("p", ["ann d4", "bob d5", "cy d6"], 9, "2040-03-05")
    run("a", ["LEAVE ann", "LEAVE cy"])
    expect rows("SHEET 2040-03-05") == ["2040-03-05 2 bob d2 d5 final p"]
    expect rows("PROJECTS") == ["p moves=3 chains=3 cycles=0 first=2040-03-05 last=2040-03-05"]

    run("a", ["HIRE dee d1"])
    commit("q", ["dee d4"], 9, "2040-03-05")
    expect rows("SHEET 2040-03-05")
      == ["2040-03-05 2 bob d2 d5 final p", "2040-03-05 3 dee d1 d4 final q"]
  })
}
