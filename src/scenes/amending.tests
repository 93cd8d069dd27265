// AMEND, and the transaction that it opens.
import server/scenarios
import ../main { with_server }
import ./steps {
  commit, converse, go_to, restart, rows, run, send, sign_in, with_seven_desks, with_swaps_begun,
}

with scenarios

test "an amendment begins as its project would end, and changes nothing until it's committed" {
  with_seven_desks(() => {
    run("a", ["BEGIN spring", "ASSIGN cy d4 standing", "ASSIGN bob d3", "ASSIGN ann d2"])
    run("a", ["CAPACITY 1", "CAPACITY 0 2040-03-06", "START 2072-03-05"])
    converse("a", [("COMMIT", "OK moves=3 chains=1 cycles=0 first=2072-03-05 last=2072-03-07")])
    restart()

    sign_in("b")
    run("a", ["AMEND spring", "START 2040-03-05"])
    summary = "OK moves=3 chains=1 cycles=0 first=2040-03-05 last=2040-03-08"
    sheets = [
      "2040-03-05 1 cy d3 d4 final spring",
      "2040-03-07 1 bob d2 d3 final spring",
      "2040-03-08 1 ann d1 d2 final spring",
    ].map(line => "{line}")
    expect send("a", "PLAN") == summary
    expect rows("SHEET 2040-01-01 2073-01-01", verb: "PREVIEW") == sheets
    expect rows("SHEET 2072-01-01 2073-01-01", "b").size == 3
    expect send("a", "COMMIT") == summary
    expect rows("SHEET 2040-01-01 2073-01-01") == sheets

    run("a", ["AMEND spring", "UNASSIGN bob"])
    expect send("a", "COMMIT") == "ERR occupied d2 bob"
    expect rows("SHEET 2040-01-01 2073-01-01") == sheets
    converse("a", [
      ("ASSIGN cy x", "ERR unsuitable x cy"),
      ("ASSIGN ann x", "OK"),
      ("COMMIT", "OK moves=2 chains=2 cycles=0 first=2040-03-05 last=2040-03-07"),
      ("WHERE bob 2041-01-01", "OK d2 -"),
    ])
  })
}

test "an amendment plans from where people are, and CANCEL still brings them off a spare" {
  with_swaps_begun(() => {
    run("a", ["AMEND swaps", "UNASSIGN cy", "UNASSIGN dee", "START 2040-04-02"])
    converse("a", [
      ("COMMIT", "OK moves=2 chains=1 cycles=0 first=2040-04-02 last=2040-04-03"),
      ("WHERE ann 2040-04-03", "OK x -"),
      ("WHERE ann 2040-04-04", "OK d2 -"),
    ])

    expect rows("SHEET 2040-03-05 2040-03-06") == ["2040-03-05 1 ann d1 x temporary swaps"]
    expect rows("PROJECTS") == ["swaps moves=3 chains=1 cycles=0 first=2040-03-05 last=2040-04-03"]
    converse("a", [("CANCEL swaps", "OK dropped=0 kept=2")])
  })
}

test "an amendment keeps the needs that people would have ended with, unless it leaves them out" {
  with_seven_desks(() => {
    commit("p", ["ann d4 standing", "bob d6 standing"], 2, "2040-03-05")
    run("a", ["AMEND p", "ASSIGN ann d6", "UNASSIGN bob", "ASSIGN cy x"])
    converse("a", [("COMMIT", "OK moves=2 chains=2 cycles=0 first=2040-03-05 last=2040-03-05")])
    expect rows("DIRECTORY 2041-01-01") == ["ann d6 standing", "bob d2 -", "cy x -", "dee d5 -"]
  })
}

test "an amendment keeps needs that were committed while it was open, unless it types others" {
  with_server(() => {
    for connection in ["a", "b"] { sign_in(connection) }

    run("a", ["DESK d1", "DESK d2 standing", "HIRE ann d1"])
    commit("spring", ["ann d2"], 9, "2040-03-05")
    run("a", ["AMEND spring", "START 2040-03-06"])
    (typed, needs, stripping) = each(
      ("CAPACITY 9", "standing", "ERR unsuitable d2 ann"),
      ("ASSIGN ann d2", "standing", "ERR unsuitable d2 ann"),
      ("ASSIGN ann d2 -", "-", "OK"),
    )

    run("a", [typed])
    run("b", ["BEGIN fit", "ASSIGN ann d2 standing", "CAPACITY 9"])
    converse("b", [("COMMIT", "OK moves=0 chains=0 cycles=0 first=- last=-")])
    expect rows("DIRECTORY 2040-03-07", verb: "PREVIEW") == ["ann d2 {needs}"]
    converse("a", [
      ("COMMIT", "OK moves=1 chains=1 cycles=0 first=2040-03-06 last=2040-03-06"),
      ("WHERE ann 2040-03-07", "OK d2 {needs}"),
      ("DESK d2 -", stripping),
    ])
  })
}

test "an amendment is judged again when it's planned" {
  with_seven_desks(() => {
    commit("p", ["ann x"], 1, "2040-03-05")
    sign_in("b")
    converse("b", [
      ("AMEND q", "ERR unknown project q"),
      ("AMEND", "ERR usage AMEND project"),
      ("AMEND p", "OK"),
      ("AMEND p", "ERR transaction is open"),
      ("BEGIN q", "ERR transaction is open"),
    ])

    commit("q", ["bob d1"], 1, "2040-03-05")
    for request in ["PLAN", "PREVIEW c PROJECTS", "COMMIT"] {
      expect send("b", request) == "ERR depends q"
    }

    converse("b", [
      ("CANCEL q", "OK dropped=1 kept=0"),
      ("PLAN", "OK moves=1 chains=1 cycles=0 first=2040-03-05 last=2040-03-05"),
      ("LEAVE ann", "OK"),
      ("COMMIT", "ERR finished p"),
    ])
  })
}

test "an amendment that moves nobody leaves its project with no moves" {
  with_seven_desks(() => {
    commit("p", ["ann x"], 1, "2040-03-05")
    run("a", ["AMEND p", "UNASSIGN ann"])
    converse("a", [("COMMIT", "OK moves=0 chains=0 cycles=0 first=- last=-"), ("RETIRE x", "OK")])
    expect rows("PROJECTS") == ["p moves=0 chains=0 cycles=0 first=- last=-"]
  })
}

// ## Going out of date

fn expect_changed(connection: Str, project: Str) {
  run(connection, ["OPEN taken PROJECTS", "START 2020-01-01"])
  for request in ["PLAN", "PREVIEW taken PROJECTS", "COMMIT"] {
    expect send(connection, request) == "ERR changed {project}"
  }

  run(connection, ["ROLLBACK", "CLOSE taken"])
}

test "an amendment is out of date once another is committed" {
  with_seven_desks(() => {
    commit("spring", ["cy d4 standing", "ann x"], 1, "2040-03-05")
    sign_in("b")
    run("b", ["AMEND spring"])
    run("a", ["AMEND spring", "START 2040-04-02"])
    converse("a", [("COMMIT", "OK moves=2 chains=2 cycles=0 first=2040-04-02 last=2040-04-03")])
    expect_changed("b", "spring")
  })
}

test "an amendment is out of date once its project is canceled, even if the name is used again" {
  with_seven_desks(() => {
    commit("p", ["ann x"], 1, "2040-03-05")
    for connection in ["b", "c"] {
      sign_in(connection)
      run(connection, ["AMEND p"])
    }

    converse("b", [("CANCEL p", "OK dropped=1 kept=0")])
    expect_changed("b", "p")
    commit("p", ["ann x"], 1, "2040-03-05")
    expect_changed("c", "p")
  })
}

test "an amendment is out of date after a CANCEL that drops nothing" {
  with_swaps_begun(() => {
    converse("a", [
      ("CANCEL swaps", "OK dropped=3 kept=2"),
      ("AMEND swaps", "OK"),
      ("CANCEL swaps", "OK dropped=0 kept=2"),
    ])

    expect_changed("a", "swaps")
  })
}

test "an amendment is out of date once one of its own project's moves is made, or unmade" {
  with_seven_desks(() => {
    commit("early", ["dee d6"], 1, "2040-03-01")
    commit("p", ["ann x", "bob d1"], 1, "2040-03-05")
    run("a", ["AMEND p"])
    go_to("2040-03-05")
    converse("a", [("PLAN", "OK moves=2 chains=1 cycles=0 first=2040-03-05 last=2040-03-06")])
    go_to("2040-03-06")
    expect_changed("a", "p")

    run("a", ["AMEND p"])
    go_to("2040-03-05")
    expect_changed("a", "p")
  })
}

test "an amendment stays out of date when the move that was made is forgotten" {
  with_seven_desks(() => {
    commit("early", ["bob d6"], 1, "2050-01-01")
    commit("p", ["ann x", "bob d4"], 1, "2040-03-05")
    sign_in("b")
    run("b", ["AMEND p"])
    go_to("2042-01-01")
    commit("tidy", [], 1, "2042-01-01")
    expect_changed("b", "p")
  })
}
