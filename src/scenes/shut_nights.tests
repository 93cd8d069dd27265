// SHUT, REOPEN and CLOSURES.
import server/scenarios
import ./steps {
  commit, converse, go_to, restart, rows, run, send, sign_in, with_office, with_seven_desks,
}

with scenarios

test "plans and amendments pass over the nights that are shut at that moment" {
  with_office(() => {
    run("a", ["DESK d4", "DESK d5", "DESK x", "HIRE dee d4"])
    run("a", ["SHUT SUN", "SHUT 2040-03-12", "SHUT sat", "SHUT sat", "REOPEN tue"])
    restart()
    expect rows("CLOSURES") == ["sat shut", "sun shut", "2040-03-12 shut"]

    // March 9 is a Friday.
    run("a", ["BEGIN spring", "ASSIGN dee d5", "ASSIGN cy d4", "ASSIGN bob d3", "CAPACITY 1"])
    run("a", ["CAPACITY 5 2040-03-10", "START 2040-03-09"])
    converse("a", [("PLAN", "OK moves=3 chains=1 cycles=0 first=2040-03-09 last=2040-03-14")])
    expect rows("SHEET 2040-03-01 2040-04-01", verb: "PREVIEW") == [
      "2040-03-09 1 dee d4 d5 final spring",
      "2040-03-13 1 cy d3 d4 final spring",
      "2040-03-14 1 bob d2 d3 final spring",
    ]

    sign_in("b")
    run("b", ["REOPEN 2040-03-10"])
    converse("a", [("COMMIT", "OK moves=3 chains=1 cycles=0 first=2040-03-09 last=2040-03-10")])
    expect rows("CLOSURES") == ["sat shut", "sun shut", "2040-03-10 open", "2040-03-12 shut"]

    run("a", ["AMEND spring", "START 2040-03-17"])
    converse("a", [("COMMIT", "OK moves=3 chains=1 cycles=0 first=2040-03-19 last=2040-03-21")])

    run("a", ["BEGIN swap", "ASSIGN ann d3", "ASSIGN bob d1", "CAPACITY 1", "START 2040-03-30"])
    converse("a", [
      ("PLAN", "OK moves=3 chains=0 cycles=1 first=2040-03-30 last=2040-04-03"),
      ("REOPEN sat", "OK"),
      ("PLAN", "OK moves=3 chains=0 cycles=1 first=2040-03-30 last=2040-04-02"),
      ("ROLLBACK", "OK"),
    ])

    expect rows("CLOSURES") == ["sun shut", "2040-03-10 open", "2040-03-12 shut"]

    // The project didn't save its shut Saturdays as exceptions.
    run("a", ["AMEND spring", "START 2040-03-17"])
    converse("a", [("PLAN", "OK moves=3 chains=1 cycles=0 first=2040-03-17 last=2040-03-20")])
  })
}

test "SHUT and REOPEN are checked" {
  with_office(() => {
    converse("a", [
      ("SHUT 2020-01-01", "ERR past 2027-01-07"),
      ("REOPEN 2027-01-06", "ERR past 2027-01-07"),
      ("SHUT saturday", "ERR bad night"),
      ("REOPEN 2040-02-30", "ERR bad night"),
      ("SHUT", "ERR usage SHUT night"),
      ("REOPEN sat sun", "ERR usage REOPEN night"),
    ])

    run("a", ["SHUT mon", "SHUT tue", "SHUT wed", "SHUT thu", "SHUT fri", "SHUT sat"])
    converse("a", [("SHUT sun", "ERR full nights"), ("SHUT sat", "OK")])
    expect rows("CLOSURES")
      == ["mon shut", "tue shut", "wed shut", "thu shut", "fri shut", "sat shut"]
    expect send("a", "OPEN c CLOSURES 2027-01-09").ends_with("| PROJECTS | CLOSURES")
  })
}

test "CLOSURES gives the days and then the dates from tonight on, a page at a time" {
  with_office(() => {
    run("a", ["SHUT 9999-12-31", "REOPEN 2027-01-09", "SHUT 2027-01-08", "SHUT 2027-01-07"])
    run("a", ["SHUT sun", "SHUT Sat", "SHUT mon", "REOPEN 2027-01-08"])
    run("a", ["OPEN c CLOSURES", "OPEN d CLOSURES", "REOPEN sun", "SHUT 2027-01-09"])
    converse("a", [
      ("FETCH c 2", "OK 2; mon shut; sat shut"),
      ("FETCH c 2", "OK 2; sun shut; 2027-01-07 shut"),
      ("FETCH c 2", "OK 2; 2027-01-08 open; 2027-01-09 open"),
      ("FETCH c 2", "OK 1; 9999-12-31 shut"),
      ("FETCH c 2", "OK 0"),
      ("FETCH d 3", "OK 3; mon shut; sat shut; sun shut"),
      ("FETCH d 1", "OK 1; 2027-01-07 shut"),
    ])

    go_to("2027-01-09")
    expect rows("CLOSURES") == ["mon shut", "sat shut", "2027-01-09 shut", "9999-12-31 shut"]
  })
}

test "a night can't be shut until its pending moves are amended or canceled" {
  with_seven_desks(() => {
    commit("p", ["ann x", "bob d1"], 1, "2040-03-09")
    commit("q", ["cy d4"], 1, "2040-03-17")
    sheets = rows("SHEET 2040-03-01 2040-04-01")
    converse("a", [
      ("SHUT 2040-03-09", "ERR booked 2040-03-09"),
      ("SHUT sat", "ERR booked 2040-03-10"),
      ("SHUT sun", "OK"),
    ])

    expect rows("CLOSURES") == ["sun shut"] and rows("SHEET 2040-03-01 2040-04-01") == sheets
    run("a", ["AMEND p", "CAPACITY 0 2040-03-10"])
    converse("a", [
      ("SHUT sat", "ERR booked 2040-03-10"),
      ("COMMIT", "OK moves=2 chains=1 cycles=0 first=2040-03-09 last=2040-03-12"),
      ("SHUT sat", "ERR booked 2040-03-17"),
      ("REOPEN 2040-03-17", "OK"),
      ("SHUT sat", "OK"),
      ("SHUT 2040-03-17", "ERR booked 2040-03-17"),
      ("CANCEL q", "OK dropped=1 kept=0"),
      ("SHUT 2040-03-17", "OK"),
    ])
  })
}

test "tonight's moves keep a night from being shut, and made ones don't" {
  with_seven_desks(() => {
    commit("p", ["ann x"], 1, "2040-03-10")
    go_to("2040-03-10")
    for night in ["sat", "2040-03-10"] {
      expect send("a", "SHUT {night}") == "ERR booked 2040-03-10"
    }

    // The move doesn't become pending again when the clock goes back.
    go_to("2040-03-11")
    run("a", ["SHUT sat"])
    go_to("2040-03-10")
    expect send("a", "WHERE ann") == "OK x -"
  })
}
