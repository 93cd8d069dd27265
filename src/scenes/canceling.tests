// CANCEL, and whom it brings off a temporary desk.
import server/scenarios
import ./steps {
  commit, converse, go_to, restart, rows, run, send, with_office, with_seven_desks,
  with_swaps_begun,
}

with scenarios

test "a project is canceled after those that depend on it, and then its name and desks are free" {
  with_seven_desks(() => {
    commit("spring", ["cy d4 standing", "ann x"], 1, "2040-04-02")
    commit("zed", ["cy d6"], 5, "2040-06-04")
    commit("fall", ["dee d1"], 5, "2040-09-03")
    converse("a", [
      ("CANCEL spring", "ERR depends fall,zed"),
      ("AMEND spring", "ERR depends fall,zed"),
      ("ROLLBACK", "ERR transaction isn't open"),
      ("CANCEL zed", "OK dropped=1 kept=0"),
      ("WHERE cy 2041-01-01", "OK d4 standing"),
      ("CANCEL fall", "OK dropped=1 kept=0"),
      ("CANCEL spring", "OK dropped=2 kept=0"),
    ])

    restart()
    expect rows("PROJECTS").is_empty()
    converse("a", [
      ("WHERE cy 2041-01-01", "OK d3 -"),
      ("RETIRE x", "OK"),
      ("CANCEL spring", "ERR unknown project spring"),
      ("CANCEL", "ERR usage CANCEL project"),
      ("BEGIN spring", "OK"),
    ])
  })
}

test "dropped moves free their night, and other lines and open cursors stay as they were" {
  with_seven_desks(() => {
    commit("spring", ["ann d4"], 2, "2040-03-05")
    commit("b", ["bob d6"], 5, "2040-03-05")
    converse("a", [
      ("OPEN c SHEET 2040-03-05", "OK"),
      ("BEGIN c", "OK"),
      ("CANCEL spring", "OK dropped=1 kept=0"),
      ("ROLLBACK", "OK"),
      ("FETCH c 1", "OK 1; 2040-03-05 1 ann d1 d4 final spring"),
    ])

    expect rows("SHEET 2040-03-05") == ["2040-03-05 2 bob d2 d6 final b"]
    commit("c", ["cy d4", "dee d3"], 5, "2040-03-05")
    expect rows("SHEET 2040-03-05")[1..]
      == ["2040-03-05 3 cy d3 d4 final c", "2040-03-05 4 dee d5 d3 final c"]
  })
}

test "CANCEL lets a cycle that has begun finish" {
  with_swaps_begun(() => {
    converse("a", [("CANCEL swaps", "OK dropped=3 kept=2")])
    expect rows("SHEET 2040-03-06 2041-01-01")
      == ["2040-03-06 1 bob d2 d1 final swaps", "2040-03-07 1 ann x d2 final swaps"]
    expect rows("DIRECTORY 2041-01-01") == ["ann d2 -", "bob d1 -", "cy d3 -", "dee d4 -"]
    expect rows("PROJECTS") == ["swaps moves=3 chains=0 cycles=2 first=2040-03-05 last=2040-03-07"]
    converse("a", [("CANCEL swaps", "OK dropped=0 kept=2")])
    go_to("2040-03-08")
    converse("a", [("CANCEL swaps", "ERR finished swaps"), ("AMEND swaps", "ERR finished swaps")])
  })
}

test "CANCEL keeps nothing for someone who has left their temporary desk by leaving" {
  with_swaps_begun(() => {
    converse("a", [("LEAVE ann", "OK"), ("CANCEL swaps", "OK dropped=4 kept=0")])
    expect rows("PROJECTS") == ["swaps moves=1 chains=0 cycles=2 first=2040-03-05 last=2040-03-05"]
  })
}

test "needs that began without a move outlast their project" {
  with_seven_desks(() => {
    run("a", ["DESK d1 phone"])
    commit("p", ["ann d1 phone", "bob d4 standing"], 1, "2040-03-05")
    converse("a", [
      ("CANCEL p", "OK dropped=1 kept=0"),
      ("WHERE ann 2041-01-01", "OK d1 phone"),
      ("WHERE bob 2041-01-01", "OK d2 -"),
    ])
  })
}

test "dropping a move undoes another project's assignment to the desk where it ended" {
  with_seven_desks(() => {
    commit("spring", ["ann d4"], 9, "2040-03-05")
    commit("fall", ["ann d4 standing", "bob x"], 9, "2040-09-03")
    converse("a", [
      ("CANCEL spring", "OK dropped=1 kept=0"),
      ("WHERE ann 2041-01-01", "OK d1 -"),
      ("WHERE bob 2041-01-01", "OK x -"),
    ])
  })
}

// ## After an amendment

test "CANCEL doesn't keep someone who reaches a borrowed desk after it's given back" {
  with_swaps_begun(() => {
    run("a", ["DESK e", "HIRE eve e", "DESK g phone"])
    commit("late", ["eve g"], 1, "2041-01-01")
    run("a", ["DESK d2 phone", "DESK x phone", "AMEND swaps", "UNASSIGN cy", "UNASSIGN dee"])
    run("a", ["ASSIGN ann d2 phone", "ASSIGN bob x phone", "ASSIGN eve e"])
    converse("a", [
      ("COMMIT", "OK moves=4 chains=1 cycles=1 first=2040-03-06 last=2041-01-02"),
      ("WHERE bob 2040-03-07", "OK g phone"),
      ("CANCEL swaps", "OK dropped=1 kept=3"),
      ("WHERE eve 2042-01-01", "OK g -"),
    ])
  })
}

test "CANCEL doesn't take someone who was hired again for still being at their temporary desk" {
  with_swaps_begun(() => {
    run("a", ["LEAVE ann", "DESK e", "HIRE ann e", "AMEND swaps", "ASSIGN ann d2"])
    expect send("a", "COMMIT").starts_with("OK moves=5")
    converse("a", [("CANCEL swaps", "OK dropped=5 kept=0")])
  })
}

// An amendment has left Ann at x, where she went on 2040-03-05. Cy is to move in June 2041.
fn with_ann_left_aside(scenario: fn()) {
  with_office(() => {
    run("a", ["DESK x"])
    commit("s", ["ann d2", "bob d1"], 1, "2040-03-05")
    go_to("2040-03-06")
    run("a", ["DESK y", "AMEND s", "UNASSIGN ann", "UNASSIGN bob", "ASSIGN cy y"])
    run("a", ["START 2041-06-03"])
    converse("a", [("COMMIT", "OK moves=1 chains=1 cycles=0 first=2041-06-03 last=2041-06-03")])
    scenario()
  })
}

test "CANCEL keeps the move back for someone who was left at a temporary desk, however long ago" {
  with_ann_left_aside(() => {
    go_to(each("2041-03-05", "2041-03-06", "2041-06-03"))
    if each(false, true) { commit("tidy", [], 1, "2042-01-01") }
    run("a", ["AMEND s", "ASSIGN ann d1"])
    expect send("a", "COMMIT").starts_with("OK moves=2")
    converse("a", [("CANCEL s", "OK dropped=1 kept=1"), ("WHERE ann 2042-01-01", "OK d1 -")])
  })
}

test "a project doesn't inherit those whom an earlier one of its name left at a temporary desk" {
  with_ann_left_aside(() => {
    go_to("2041-03-06")
    if each(false, true) {
      converse("a", [("CANCEL s", "OK dropped=1 kept=0")])
    } else {
      go_to("2043-01-01")
      commit("tidy", [], 1, "2043-01-01")
    }

    commit("s", ["ann d1"], 1, "2044-01-01")
    converse("a", [("CANCEL s", "OK dropped=1 kept=0")])
  })
}

test "someone who's hired again at the temporary desk that they left still counts as waiting" {
  with_ann_left_aside(() => {
    run("a", ["LEAVE ann", "HIRE ann x", "AMEND s", "ASSIGN ann d1"])
    expect send("a", "COMMIT").starts_with("OK moves=2")
    converse("a", [("CANCEL s", "OK dropped=1 kept=1"), ("WHERE ann 2042-01-01", "OK d1 -")])
  })
}

test "CANCEL leaves someone at the desk where another project's amendment left them" {
  with_office(() => {
    run("a", ["DESK x"])
    commit("s", ["ann d2", "bob d1"], 1, "2040-03-05")
    go_to("2040-03-06")
    run("a", ["AMEND s", "UNASSIGN ann", "UNASSIGN bob"])
    converse("a", [("COMMIT", "OK moves=0 chains=0 cycles=0 first=- last=-")])
    commit("back", ["ann d1"], 1, "2040-04-02")
    converse("a", [("CANCEL back", "OK dropped=1 kept=0"), ("WHERE ann 2041-01-01", "OK x -")])
  })
}
