// These tests run the real main on a simulated network, disk and clock.
import tasks
import time { Date }
import server/scenarios {
  checkpoint, close, move_clock, power_loss, send_sigterm, set_disk_fault, start, wait, write_bytes,
}
import ./scenes/steps {
  commit, converse, go_to, restart, rows, run, send, sign_in, stage_swap, swap_summary, with_office,
  with_seven_desks, with_swaps_begun,
}

with scenarios

const noon_in_tokyo = Date { year: 2027, month: 1, day: 7 }.start_of_day() + 3h
pub const token = "0123456789abcdef"

pub fn with_server(scenario: fn()) {
  settings = ["--listen", "127.0.0.1:8090", "--zone", "Asia/Tokyo", "PLANNERS=pat:{token}"]
  scenarios.run(main, settings: settings.map(each => each[..]), () => {
    move_clock(noon_in_tokyo - Clock.now())
    scenario()
  })
}

// ## Connections

test "a client that doesn't begin by signing in is shut out" {
  with_server(() => {
    for i, first in ["DESK d1", "LOGIN", "LOGIN wrong", "LOGIN {token}0", "HELLO {token}", ""] {
      reply = write_bytes("stranger-{i}", "{first}\nLOGIN {token}\nDESK d1\n", 1s)
      expect reply.bytes() == "ERR login\n" and reply.is_closed()
    }
  })
}

test "a planner may be silent for longer than a stranger" {
  with_server(() => {
    sign_in("planner")
    expect not write_bytes("stranger", "", 1s).is_closed()
    wait(2m)
    expect write_bytes("stranger", "", 1s).is_closed()
    expect send("planner", "DESK d1") == "OK"
  })
}

test "a mistake in a command is explained, and the connection stays open" {
  with_server(() => {
    sign_in("a")
    expect send("a", "HELLO") == "ERR command"
    expect send("a", "DESK") == "ERR usage DESK desk [equipment]"
    expect send("a", "DESK d/1") == "ERR bad name"
    expect send("a", "DESK d1 phone,") == "ERR bad equipment"
    expect send("a", "desk  d1 phone\r") == "OK"
  })
}

test "QUIT or a long line closes the connection, and the lines after it aren't run" {
  with_server(() => {
    for (line, reply) in [("QUIT", "OK\n"), ("DESK {"d".repeat(5_000)}", "ERR bad line\n")] {
      sign_in(line[..4])
      last = write_bytes(line[..4], "{line}\nDESK d1\n", 1s)
      expect last.bytes() == reply and last.is_closed()
    }
  })
}

test "a shutdown doesn't wait for an idle client" {
  with_server(() => {
    sign_in("a")
    since = checkpoint()
    send_sigterm()
    expect since.exit_codes() == [0]
    expect checkpoint().at - since.at < 1000
  })
}

// ## The directory

test "a new employee needs an empty, suitable desk" {
  with_office(() => converse("a", [
    ("DESK d4 phone", "OK"),
    ("HIRE Ann d4", "ERR exists person ann"),
    ("HIRE dee d9", "ERR unknown desk d9"),
    ("HIRE dee d1", "ERR occupied d1 ann"),
    ("HIRE dee d4 standing", "ERR unsuitable d4 dee"),
    ("WHERE dee", "ERR unknown person dee"),
    ("HIRE dee d4 phone", "OK"),
    ("WHERE dee", "OK d4 phone"),
  ]))
}

test "a desk and its equipment stay until its occupant leaves" {
  with_office(() => converse("a", [
    ("DESK d4 phone,standing", "OK"),
    ("HIRE dee d4 phone", "OK"),
    ("DESK d4 standing", "ERR unsuitable d4 dee"),
    ("DESK d4 phone", "OK"),
    ("RETIRE d4", "ERR occupied d4 dee"),
    ("LEAVE dee", "OK"),
    ("LEAVE dee", "ERR unknown person dee"),
    ("RETIRE d4", "OK"),
    ("RETIRE d4", "ERR unknown desk d4"),
  ]))
}

test "when two planners fill the same desk at once, only one succeeds" {
  with_office(() => {
    sign_in("b")
    run("a", ["DESK d4"])
    replies = simulate(only: [], () => tasks.map(["a", "b"], name => send(name, "HIRE {name} d4")))
    expect replies == ["OK", "ERR occupied d4 a"] or replies == ["ERR occupied d4 b", "OK"]
  })
}

// ## Transactions

test "a cycle is refused until it has a spare, and the transaction stays open" {
  with_office(() => {
    stage_swap("a")
    converse("a", [
      ("COMMIT", "ERR cycle ann,bob"),
      ("DESK s", "OK"),
      ("PLAN", swap_summary),
      ("WHERE ann 2027-01-10", "OK d1 -"),
      ("COMMIT", swap_summary),
      ("WHERE ann", "OK d1 -"),
      ("WHERE ann 2027-01-09", "OK s -"),
      ("WHERE ann 2027-01-10", "OK d2 -"),
      ("BEGIN swap", "ERR exists project swap"),
    ])
  })
}

test "a transaction's commands are checked" {
  with_office(() => {
    for request in ["ASSIGN ann d2", "PLAN", "COMMIT", "ROLLBACK"] {
      expect send("a", request) == "ERR transaction isn't open"
    }

    converse("a", [
      ("BEGIN p", "OK"),
      ("BEGIN q", "ERR transaction is open"),
      ("UNASSIGN ann", "ERR unknown assignment ann"),
      ("CAPACITY 0", "ERR bad number"),
      ("CAPACITY 99999999999999999999", "ERR bad number"),
      ("CAPACITY 0 2027-01-09", "OK"),
      ("START 2027-02-30", "ERR bad date"),
      ("COMMIT", "ERR capacity"),
      ("ROLLBACK", "OK"),
      ("BEGIN p", "OK"),
    ])
  })
}

test "a transaction that's rolled back or cut off leaves nothing" {
  with_office(() => {
    run("a", ["DESK s"])
    stage_swap("a")
    run("a", ["ROLLBACK"])
    stage_swap("a")
    close("a")
    sign_in("b")
    converse("b", [("WHERE ann 2030-01-01", "OK d1 -"), ("RETIRE s", "OK"), ("BEGIN swap", "OK")])
  })
}

test "a commit sees what has changed since the assignments were staged" {
  with_office(() => {
    run("a", ["DESK s phone", "BEGIN p", "ASSIGN ann s phone", "CAPACITY 1"])
    sign_in("b")
    for (change, reply) in [
      ("HIRE dee s", "ERR occupied s dee"),
      ("DESK s", "ERR unsuitable s ann"),
      ("LEAVE ann", "ERR unknown person ann"),
    ] {
      run("b", [change])
      expect send("a", "COMMIT") == reply
    }
  })
}

// Desk g suits everyone, and is empty until December. After `prepare`, Ann and Bob are to swap
// desks from March on, and so are Cy and Dee. Returns the reply to that, and who moves on the first
// night.
fn swap_beside_a_gap(prepare: fn()) -> (Text, List<Text>) {
  sign_in("a")
  run("a", ["DESK g tall,phone", "DESK a1 tall,phone", "DESK a2 tall", "DESK b1 phone"])
  run("a", ["DESK b2 phone", "DESK t", "DESK u"])
  run("a", ["HIRE bob a2 tall", "HIRE cy b1 phone", "HIRE dee b2 phone", "HIRE uma u"])
  commit("dec", ["uma g"], 9, "2040-12-03")
  prepare()
  run("a", ["BEGIN main", "ASSIGN ann a2", "ASSIGN bob a1", "ASSIGN cy b2", "ASSIGN dee b1"])
  run("a", ["CAPACITY 9", "START 2040-03-05"])
  reply = send("a", "COMMIT")
  (reply, Set.of(rows("SHEET 2040-03-05").map(row => "{row.words().list()[2]}")).keys().sorted())
}

test "a swap doesn't wait for a later spare, in order to lend a desk that isn't needed" {
  with_server(() => {
    (reply, movers) = swap_beside_a_gap(() => {
      run("a", ["DESK x tall", "HIRE sam x", "HIRE ann a1 tall"])
      commit("sep", ["sam t"], 9, "2040-09-03")
    })

    expect reply == "OK moves=6 chains=0 cycles=2 first=2040-03-05 last=2040-03-05"
    expect movers == ["ann", "bob", "cy", "dee"]
  })
}

test "a swap doesn't wait for a later swap's desk, or for that swap to finish with a gap" {
  with_server(() => {
    (reply, movers) = swap_beside_a_gap(() => {
      if each(true, false) {
        run("a", ["DESK x tall", "HIRE ann t"])
      } else {
        run("a", ["DESK a1 tall", "DESK u phone", "DESK h phone", "DESK v"])
        run("a", ["HIRE ann t", "HIRE val v"])
        commit("dec2", ["val h"], 9, "2040-12-03")
      }

      commit("sep", ["ann a1 tall"], 9, "2040-09-03")
    })

    expect reply == "OK moves=6 chains=0 cycles=2 first=2040-03-05 last=2040-09-03"
    expect movers == ["cy", "dee"]
  })
}

test "the date turns at the office's midnight, and setting the clock back doesn't undo moves" {
  with_office(() => {
    run("a", ["DESK s", "BEGIN p", "ASSIGN ann s", "CAPACITY 1", "START 2027-01-07"])
    expect send("a", "COMMIT").starts_with("OK moves=1")
    move_clock(11h + 50m)
    converse("a", [("WHERE ann", "OK d1 -"), ("HIRE dee d1", "ERR booked d1 2027-01-07")])
    move_clock(10m)
    converse("a", [
      ("WHERE ann", "OK s -"),
      ("WHERE ann 2027-01-07", "ERR past 2027-01-08"),
      ("HIRE dee d1", "OK"),
    ])

    move_clock(-1h)
    expect send("a", "WHERE ann") == "OK s -"
  })
}

// ## Cursors

test "cursors give each night's sheet and each morning's directory, a page at a time" {
  with_office(() => {
    run("a", ["DESK s phone"])
    stage_swap("a")
    converse("a", [
      ("COMMIT", swap_summary),
      ("OPEN tonight SHEET", "OK"),
      ("FETCH tonight 9", "OK 0"),
      ("OPEN friday SHEET 2027-01-08", "OK"),
      (
        "FETCH friday 9",
        "OK 2; 2027-01-08 1 ann d1 s temporary swap; 2027-01-08 2 bob d2 d1 final swap",
      ),
      ("OPEN month SHEET 2027-01-01 2027-01-31", "OK"),
      ("FETCH month 1", "OK 1; 2027-01-08 1 ann d1 s temporary swap"),
      (
        "FETCH month 9",
        "OK 2; 2027-01-08 2 bob d2 d1 final swap; 2027-01-09 1 ann s d2 final swap",
      ),
      ("FETCH month 9", "OK 0"),
      ("OPEN people DIRECTORY 2027-01-09", "OK"),
      ("FETCH people 2", "OK 2; ann s -; bob d1 -"),
      ("FETCH people 2", "OK 1; cy d3 -"),
      ("OPEN desks DESKS 2027-01-09", "OK"),
      ("FETCH desks 2", "OK 2; d1 - bob; d2 - -"),
      ("FETCH desks 2", "OK 2; d3 - cy; s phone ann"),
      ("OPEN all PROJECTS", "OK"),
      ("FETCH all 1", "OK 1; swap moves=3 chains=0 cycles=1 first=2027-01-08 last=2027-01-09"),
      ("FETCH all 1", "OK 0"),
    ])
  })
}

test "a cursor doesn't see later changes" {
  with_office(() => {
    sign_in("b")
    converse("b", [("OPEN c DIRECTORY 2027-02-01", "OK"), ("FETCH c 1", "OK 1; ann d1 -")])
    run("a", ["DESK s", "LEAVE cy"])
    stage_swap("a")
    expect send("a", "COMMIT") == swap_summary
    converse("b", [("FETCH c 9", "OK 2; bob d2 -; cy d3 -")])
  })
}

test "only a preview shows an open transaction" {
  with_office(() => {
    expect send("a", "PREVIEW c PROJECTS") == "ERR transaction isn't open"
    stage_swap("a")
    converse("a", [
      ("PREVIEW planned DIRECTORY 2027-02-01", "ERR cycle ann,bob"),
      ("DESK s", "OK"),
      ("PREVIEW planned DIRECTORY 2027-02-01", "OK"),
      ("OPEN saved DIRECTORY 2027-02-01", "OK"),
      ("FETCH planned 9", "OK 3; ann d2 -; bob d1 -; cy d3 -"),
      ("FETCH saved 9", "OK 3; ann d1 -; bob d2 -; cy d3 -"),
    ])
  })
}

test "a sheet can be read for a year after its night" {
  with_office(() => {
    run("a", ["DESK s"])
    stage_swap("a")
    expect send("a", "COMMIT") == swap_summary
    move_clock(24h * 367)
    run("a", ["BEGIN tidy", "CAPACITY 1"])
    converse("a", [
      ("COMMIT", "OK moves=0 chains=0 cycles=0 first=- last=-"),
      ("OPEN c SHEET 2027-01-08", "ERR past 2027-01-09"),
      ("OPEN c SHEET 2027-01-09", "OK"),
      ("FETCH c 9", "OK 1; 2027-01-09 1 ann s d2 final swap"),
      ("BEGIN swap", "ERR exists project swap"),
    ])
  })
}

test "a cursor's commands are checked" {
  with_office(() => {
    run("a", List.filled_by(16, i => "OPEN c{i} DESKS").map(line => line[..]))
    converse("a", [
      ("OPEN c0 DESKS", "ERR exists cursor c0"),
      ("OPEN c16 DESKS", "ERR full cursors"),
      ("FETCH c0 0", "ERR bad number"),
      ("FETCH c0 1001", "ERR bad number"),
      ("CLOSE c0", "OK"),
      ("CLOSE c0", "ERR unknown cursor c0"),
      ("FETCH c0 1", "ERR unknown cursor c0"),
      ("OPEN c0 DIRECTORY 2027-01-06", "ERR past 2027-01-07"),
      ("OPEN c0 SHEET 2027-01-09 2027-01-08", "ERR bad range"),
      ("OPEN c0", "ERR usage OPEN cursor listing"),
    ])

    expect send("a", "OPEN c0 PROJECTS 2027-01-09").starts_with("ERR usage DIRECTORY")
  })
}

// ## Canceling

test "a project is canceled after those that depend on it, and then its name and desks are free" {
  with_seven_desks(() => {
    commit("spring", ["cy d4 standing", "ann x"], 1, "2040-04-02")
    commit("zed", ["cy d6"], 5, "2040-06-04")
    commit("fall", ["dee d1"], 5, "2040-09-03")
    converse("a", [
      ("CANCEL spring", "ERR depends fall,zed"),
      ("AMEND spring", "ERR depends fall,zed"),
      ("ROLLBACK", "ERR transaction isn't open"),
      ("CANCEL zed", "OK dropped=1 kept=0"),
      ("WHERE cy 2041-01-01", "OK d4 standing"),
      ("CANCEL fall", "OK dropped=1 kept=0"),
      ("CANCEL spring", "OK dropped=2 kept=0"),
    ])

    restart()
    expect rows("PROJECTS").is_empty()
    converse("a", [
      ("WHERE cy 2041-01-01", "OK d3 -"),
      ("RETIRE x", "OK"),
      ("CANCEL spring", "ERR unknown project spring"),
      ("CANCEL", "ERR usage CANCEL project"),
      ("BEGIN spring", "OK"),
    ])
  })
}

test "a swap only ties its project to another if no unused desk would do" {
  with_server(() => {
    sign_in("a")
    run("a", ["DESK d1", "DESK d2", "DESK d3", "DESK d4"])
    run("a", ["HIRE ann d1", "HIRE cy d3", "HIRE dee d4"])
    (spare, amending, canceling) =
      each(("x", "OK", "OK dropped=1 kept=0"), ("d1", "ERR depends fall", "ERR depends fall"))

    run("a", ["DESK {spare}"])
    commit("spring", ["ann d2"], 9, "2040-03-05")
    run("a", ["BEGIN fall", "ASSIGN cy d4", "ASSIGN dee d3", "CAPACITY 9", "START 2040-09-03"])
    converse("a", [("COMMIT", "OK moves=3 chains=0 cycles=1 first=2040-09-03 last=2040-09-03")])
    expect rows("SHEET 2040-09-03")[0] == "2040-09-03 1 cy d3 {spare} temporary fall"
    converse("a", [("AMEND spring", amending), ("CANCEL spring", canceling)])
  })
}

test "dropped moves free their night, and other lines and open cursors stay as they were" {
  with_seven_desks(() => {
    commit("spring", ["ann d4"], 2, "2040-03-05")
    commit("b", ["bob d6"], 5, "2040-03-05")
    converse("a", [
      ("OPEN c SHEET 2040-03-05", "OK"),
      ("BEGIN c", "OK"),
      ("CANCEL spring", "OK dropped=1 kept=0"),
      ("ROLLBACK", "OK"),
      ("FETCH c 1", "OK 1; 2040-03-05 1 ann d1 d4 final spring"),
    ])

    expect rows("SHEET 2040-03-05") == ["2040-03-05 2 bob d2 d6 final b"]
    commit("c", ["cy d4", "dee d3"], 5, "2040-03-05")
    expect rows("SHEET 2040-03-05")[1..]
      == ["2040-03-05 3 cy d3 d4 final c", "2040-03-05 4 dee d5 d3 final c"]
  })
}

test "CANCEL lets a cycle that has begun finish" {
  with_swaps_begun(() => {
    converse("a", [("CANCEL swaps", "OK dropped=3 kept=2")])
    expect rows("SHEET 2040-03-06 2041-01-01")
      == ["2040-03-06 1 bob d2 d1 final swaps", "2040-03-07 1 ann x d2 final swaps"]
    expect rows("DIRECTORY 2041-01-01") == ["ann d2 -", "bob d1 -", "cy d3 -", "dee d4 -"]
    expect rows("PROJECTS") == ["swaps moves=3 chains=0 cycles=2 first=2040-03-05 last=2040-03-07"]
    converse("a", [("CANCEL swaps", "OK dropped=0 kept=2")])
    go_to("2040-03-08")
    converse("a", [("CANCEL swaps", "ERR finished swaps"), ("AMEND swaps", "ERR finished swaps")])
  })
}

test "CANCEL keeps nothing for someone who has left their temporary desk by leaving" {
  with_swaps_begun(() => {
    converse("a", [("LEAVE ann", "OK"), ("CANCEL swaps", "OK dropped=4 kept=0")])
    expect rows("PROJECTS") == ["swaps moves=1 chains=0 cycles=2 first=2040-03-05 last=2040-03-05"]
  })
}

test "needs that began without a move outlast their project" {
  with_seven_desks(() => {
    run("a", ["DESK d1 phone"])
    commit("p", ["ann d1 phone", "bob d4 standing"], 1, "2040-03-05")
    converse("a", [
      ("CANCEL p", "OK dropped=1 kept=0"),
      ("WHERE ann 2041-01-01", "OK d1 phone"),
      ("WHERE bob 2041-01-01", "OK d2 -"),
    ])
  })
}

test "dropping a move undoes another project's assignment to the desk where it ended" {
  with_seven_desks(() => {
    commit("spring", ["ann d4"], 9, "2040-03-05")
    commit("fall", ["ann d4 standing", "bob x"], 9, "2040-09-03")
    converse("a", [
      ("CANCEL spring", "OK dropped=1 kept=0"),
      ("WHERE ann 2041-01-01", "OK d1 -"),
      ("WHERE bob 2041-01-01", "OK x -"),
    ])
  })
}

// ## Amending

test "an amendment begins as its project would end, and changes nothing until it's committed" {
  with_seven_desks(() => {
    run("a", ["BEGIN spring", "ASSIGN cy d4 standing", "ASSIGN bob d3", "ASSIGN ann d2"])
    run("a", ["CAPACITY 1", "CAPACITY 0 2040-03-06", "START 2072-03-05"])
    converse("a", [("COMMIT", "OK moves=3 chains=1 cycles=0 first=2072-03-05 last=2072-03-07")])
    restart()

    sign_in("b")
    run("a", ["AMEND spring", "START 2040-03-05"])
    summary = "OK moves=3 chains=1 cycles=0 first=2040-03-05 last=2040-03-08"
    sheets = [
      "2040-03-05 1 cy d3 d4 final spring",
      "2040-03-07 1 bob d2 d3 final spring",
      "2040-03-08 1 ann d1 d2 final spring",
    ].map(line => "{line}")
    expect send("a", "PLAN") == summary
    expect rows("SHEET 2040-01-01 2073-01-01", verb: "PREVIEW") == sheets
    expect rows("SHEET 2072-01-01 2073-01-01", "b").size == 3
    expect send("a", "COMMIT") == summary
    expect rows("SHEET 2040-01-01 2073-01-01") == sheets

    run("a", ["AMEND spring", "UNASSIGN bob"])
    expect send("a", "COMMIT") == "ERR occupied d2 bob"
    expect rows("SHEET 2040-01-01 2073-01-01") == sheets
    converse("a", [
      ("ASSIGN cy x", "ERR unsuitable x cy"),
      ("ASSIGN ann x", "OK"),
      ("COMMIT", "OK moves=2 chains=2 cycles=0 first=2040-03-05 last=2040-03-07"),
      ("WHERE bob 2041-01-01", "OK d2 -"),
    ])
  })
}

test "an amendment plans from where people are, and CANCEL still brings them off a spare" {
  with_swaps_begun(() => {
    run("a", ["AMEND swaps", "UNASSIGN cy", "UNASSIGN dee", "START 2040-04-02"])
    converse("a", [
      ("COMMIT", "OK moves=2 chains=1 cycles=0 first=2040-04-02 last=2040-04-03"),
      ("WHERE ann 2040-04-03", "OK x -"),
      ("WHERE ann 2040-04-04", "OK d2 -"),
    ])

    expect rows("SHEET 2040-03-05 2040-03-06") == ["2040-03-05 1 ann d1 x temporary swaps"]
    expect rows("PROJECTS") == ["swaps moves=3 chains=1 cycles=0 first=2040-03-05 last=2040-04-03"]
    converse("a", [("CANCEL swaps", "OK dropped=0 kept=2")])
  })
}

test "an amendment keeps the needs that people would have ended with, unless it leaves them out" {
  with_seven_desks(() => {
    commit("p", ["ann d4 standing", "bob d6 standing"], 2, "2040-03-05")
    run("a", ["AMEND p", "ASSIGN ann d6", "UNASSIGN bob", "ASSIGN cy x"])
    converse("a", [("COMMIT", "OK moves=2 chains=2 cycles=0 first=2040-03-05 last=2040-03-05")])
    expect rows("DIRECTORY 2041-01-01") == ["ann d6 standing", "bob d2 -", "cy x -", "dee d5 -"]
  })
}

test "an amendment keeps needs that were committed while it was open, unless it types others" {
  with_server(() => {
    for connection in ["a", "b"] { sign_in(connection) }

    run("a", ["DESK d1", "DESK d2 standing", "HIRE ann d1"])
    commit("spring", ["ann d2"], 9, "2040-03-05")
    run("a", ["AMEND spring", "START 2040-03-06"])
    (typed, needs, stripping) = each(
      ("CAPACITY 9", "standing", "ERR unsuitable d2 ann"),
      ("ASSIGN ann d2", "standing", "ERR unsuitable d2 ann"),
      ("ASSIGN ann d2 -", "-", "OK"),
    )

    run("a", [typed])
    run("b", ["BEGIN fit", "ASSIGN ann d2 standing", "CAPACITY 9"])
    converse("b", [("COMMIT", "OK moves=0 chains=0 cycles=0 first=- last=-")])
    expect rows("DIRECTORY 2040-03-07", verb: "PREVIEW") == ["ann d2 {needs}"]
    converse("a", [
      ("COMMIT", "OK moves=1 chains=1 cycles=0 first=2040-03-06 last=2040-03-06"),
      ("WHERE ann 2040-03-07", "OK d2 {needs}"),
      ("DESK d2 -", stripping),
    ])
  })
}

test "an amendment is judged again when it's planned" {
  with_seven_desks(() => {
    commit("p", ["ann x"], 1, "2040-03-05")
    sign_in("b")
    converse("b", [
      ("AMEND q", "ERR unknown project q"),
      ("AMEND", "ERR usage AMEND project"),
      ("AMEND p", "OK"),
      ("AMEND p", "ERR transaction is open"),
      ("BEGIN q", "ERR transaction is open"),
    ])

    commit("q", ["bob d1"], 1, "2040-03-05")
    for request in ["PLAN", "PREVIEW c PROJECTS", "COMMIT"] {
      expect send("b", request) == "ERR depends q"
    }

    converse("b", [
      ("CANCEL q", "OK dropped=1 kept=0"),
      ("PLAN", "OK moves=1 chains=1 cycles=0 first=2040-03-05 last=2040-03-05"),
      ("LEAVE ann", "OK"),
      ("COMMIT", "ERR finished p"),
    ])
  })
}

test "an amendment that moves nobody leaves its project with no moves" {
  with_seven_desks(() => {
    commit("p", ["ann x"], 1, "2040-03-05")
    run("a", ["AMEND p", "UNASSIGN ann"])
    converse("a", [("COMMIT", "OK moves=0 chains=0 cycles=0 first=- last=-"), ("RETIRE x", "OK")])
    expect rows("PROJECTS") == ["p moves=0 chains=0 cycles=0 first=- last=-"]
  })
}

test "CANCEL doesn't keep someone who reaches a borrowed desk after it's given back" {
  with_swaps_begun(() => {
    run("a", ["DESK e", "HIRE eve e", "DESK g phone"])
    commit("late", ["eve g"], 1, "2041-01-01")
    run("a", ["DESK d2 phone", "DESK x phone", "AMEND swaps", "UNASSIGN cy", "UNASSIGN dee"])
    run("a", ["ASSIGN ann d2 phone", "ASSIGN bob x phone", "ASSIGN eve e"])
    converse("a", [
      ("COMMIT", "OK moves=4 chains=1 cycles=1 first=2040-03-06 last=2041-01-02"),
      ("WHERE bob 2040-03-07", "OK g phone"),
      ("CANCEL swaps", "OK dropped=1 kept=3"),
      ("WHERE eve 2042-01-01", "OK g -"),
    ])
  })
}

test "CANCEL doesn't take someone who was hired again for still being at their temporary desk" {
  with_swaps_begun(() => {
    run("a", ["LEAVE ann", "DESK e", "HIRE ann e", "AMEND swaps", "ASSIGN ann d2"])
    expect send("a", "COMMIT").starts_with("OK moves=5")
    converse("a", [("CANCEL swaps", "OK dropped=5 kept=0")])
  })
}

// An amendment has left Ann at x, where she went on 2040-03-05. Cy is to move in June 2041.
fn with_ann_left_aside(scenario: fn()) {
  with_office(() => {
    run("a", ["DESK x"])
    commit("s", ["ann d2", "bob d1"], 1, "2040-03-05")
    go_to("2040-03-06")
    run("a", ["DESK y", "AMEND s", "UNASSIGN ann", "UNASSIGN bob", "ASSIGN cy y"])
    run("a", ["START 2041-06-03"])
    converse("a", [("COMMIT", "OK moves=1 chains=1 cycles=0 first=2041-06-03 last=2041-06-03")])
    scenario()
  })
}

test "CANCEL keeps the move back for someone who was left at a temporary desk, however long ago" {
  with_ann_left_aside(() => {
    go_to(each("2041-03-05", "2041-03-06", "2041-06-03"))
    if each(false, true) { commit("tidy", [], 1, "2042-01-01") }
    run("a", ["AMEND s", "ASSIGN ann d1"])
    expect send("a", "COMMIT").starts_with("OK moves=2")
    converse("a", [("CANCEL s", "OK dropped=1 kept=1"), ("WHERE ann 2042-01-01", "OK d1 -")])
  })
}

test "a project doesn't inherit those whom an earlier one of its name left at a temporary desk" {
  with_ann_left_aside(() => {
    go_to("2041-03-06")
    if each(false, true) {
      converse("a", [("CANCEL s", "OK dropped=1 kept=0")])
    } else {
      go_to("2043-01-01")
      commit("tidy", [], 1, "2043-01-01")
    }

    commit("s", ["ann d1"], 1, "2044-01-01")
    converse("a", [("CANCEL s", "OK dropped=1 kept=0")])
  })
}

test "someone who's hired again at the temporary desk that they left still counts as waiting" {
  with_ann_left_aside(() => {
    run("a", ["LEAVE ann", "HIRE ann x", "AMEND s", "ASSIGN ann d1"])
    expect send("a", "COMMIT").starts_with("OK moves=2")
    converse("a", [("CANCEL s", "OK dropped=1 kept=1"), ("WHERE ann 2042-01-01", "OK d1 -")])
  })
}

fn expect_changed(connection: Str, project: Str) {
  run(connection, ["OPEN taken PROJECTS", "START 2020-01-01"])
  for request in ["PLAN", "PREVIEW taken PROJECTS", "COMMIT"] {
    expect send(connection, request) == "ERR changed {project}"
  }

  run(connection, ["ROLLBACK", "CLOSE taken"])
}

test "an amendment is out of date once another is committed" {
  with_seven_desks(() => {
    commit("spring", ["cy d4 standing", "ann x"], 1, "2040-03-05")
    sign_in("b")
    run("b", ["AMEND spring"])
    run("a", ["AMEND spring", "START 2040-04-02"])
    converse("a", [("COMMIT", "OK moves=2 chains=2 cycles=0 first=2040-04-02 last=2040-04-03")])
    expect_changed("b", "spring")
  })
}

test "an amendment is out of date once its project is canceled, even if the name is used again" {
  with_seven_desks(() => {
    commit("p", ["ann x"], 1, "2040-03-05")
    for connection in ["b", "c"] {
      sign_in(connection)
      run(connection, ["AMEND p"])
    }

    converse("b", [("CANCEL p", "OK dropped=1 kept=0")])
    expect_changed("b", "p")
    commit("p", ["ann x"], 1, "2040-03-05")
    expect_changed("c", "p")
  })
}

test "an amendment is out of date after a CANCEL that drops nothing" {
  with_swaps_begun(() => {
    converse("a", [
      ("CANCEL swaps", "OK dropped=3 kept=2"),
      ("AMEND swaps", "OK"),
      ("CANCEL swaps", "OK dropped=0 kept=2"),
    ])

    expect_changed("a", "swaps")
  })
}

test "an amendment is out of date once one of its own project's moves is made, or unmade" {
  with_seven_desks(() => {
    commit("early", ["dee d6"], 1, "2040-03-01")
    commit("p", ["ann x", "bob d1"], 1, "2040-03-05")
    run("a", ["AMEND p"])
    go_to("2040-03-05")
    converse("a", [("PLAN", "OK moves=2 chains=1 cycles=0 first=2040-03-05 last=2040-03-06")])
    go_to("2040-03-06")
    expect_changed("a", "p")

    run("a", ["AMEND p"])
    go_to("2040-03-05")
    expect_changed("a", "p")
  })
}

test "an amendment stays out of date when the move that was made is forgotten" {
  with_seven_desks(() => {
    commit("early", ["bob d6"], 1, "2050-01-01")
    commit("p", ["ann x", "bob d4"], 1, "2040-03-05")
    sign_in("b")
    run("b", ["AMEND p"])
    go_to("2042-01-01")
    commit("tidy", [], 1, "2042-01-01")
    expect_changed("b", "p")
  })
}

// ## Shut nights

test "plans and amendments pass over the nights that are shut at that moment" {
  with_office(() => {
    run("a", ["DESK d4", "DESK d5", "DESK x", "HIRE dee d4"])
    run("a", ["SHUT SUN", "SHUT 2040-03-12", "SHUT sat", "SHUT sat", "REOPEN tue"])
    restart()
    expect rows("CLOSURES") == ["sat shut", "sun shut", "2040-03-12 shut"]

    // March 9 is a Friday.
    run("a", ["BEGIN spring", "ASSIGN dee d5", "ASSIGN cy d4", "ASSIGN bob d3", "CAPACITY 1"])
    run("a", ["CAPACITY 5 2040-03-10", "START 2040-03-09"])
    converse("a", [("PLAN", "OK moves=3 chains=1 cycles=0 first=2040-03-09 last=2040-03-14")])
    expect rows("SHEET 2040-03-01 2040-04-01", verb: "PREVIEW") == [
      "2040-03-09 1 dee d4 d5 final spring",
      "2040-03-13 1 cy d3 d4 final spring",
      "2040-03-14 1 bob d2 d3 final spring",
    ]

    sign_in("b")
    run("b", ["REOPEN 2040-03-10"])
    converse("a", [("COMMIT", "OK moves=3 chains=1 cycles=0 first=2040-03-09 last=2040-03-10")])
    expect rows("CLOSURES") == ["sat shut", "sun shut", "2040-03-10 open", "2040-03-12 shut"]

    run("a", ["AMEND spring", "START 2040-03-17"])
    converse("a", [("COMMIT", "OK moves=3 chains=1 cycles=0 first=2040-03-19 last=2040-03-21")])

    run("a", ["BEGIN swap", "ASSIGN ann d3", "ASSIGN bob d1", "CAPACITY 1", "START 2040-03-30"])
    converse("a", [
      ("PLAN", "OK moves=3 chains=0 cycles=1 first=2040-03-30 last=2040-04-03"),
      ("REOPEN sat", "OK"),
      ("PLAN", "OK moves=3 chains=0 cycles=1 first=2040-03-30 last=2040-04-02"),
      ("ROLLBACK", "OK"),
    ])

    expect rows("CLOSURES") == ["sun shut", "2040-03-10 open", "2040-03-12 shut"]

    // The project didn't save its shut Saturdays as exceptions.
    run("a", ["AMEND spring", "START 2040-03-17"])
    converse("a", [("PLAN", "OK moves=3 chains=1 cycles=0 first=2040-03-17 last=2040-03-20")])
  })
}

test "SHUT and REOPEN are checked" {
  with_office(() => {
    converse("a", [
      ("SHUT 2020-01-01", "ERR past 2027-01-07"),
      ("REOPEN 2027-01-06", "ERR past 2027-01-07"),
      ("SHUT saturday", "ERR bad night"),
      ("REOPEN 2040-02-30", "ERR bad night"),
      ("SHUT", "ERR usage SHUT night"),
      ("REOPEN sat sun", "ERR usage REOPEN night"),
    ])

    run("a", ["SHUT mon", "SHUT tue", "SHUT wed", "SHUT thu", "SHUT fri", "SHUT sat"])
    converse("a", [("SHUT sun", "ERR full nights"), ("SHUT sat", "OK")])
    expect rows("CLOSURES")
      == ["mon shut", "tue shut", "wed shut", "thu shut", "fri shut", "sat shut"]
    expect send("a", "OPEN c CLOSURES 2027-01-09").ends_with("| PROJECTS | CLOSURES")
  })
}

test "CLOSURES gives the days and then the dates from tonight on, a page at a time" {
  with_office(() => {
    run("a", ["SHUT 9999-12-31", "REOPEN 2027-01-09", "SHUT 2027-01-08", "SHUT 2027-01-07"])
    run("a", ["SHUT sun", "SHUT Sat", "SHUT mon", "REOPEN 2027-01-08"])
    run("a", ["OPEN c CLOSURES", "OPEN d CLOSURES", "REOPEN sun", "SHUT 2027-01-09"])
    converse("a", [
      ("FETCH c 2", "OK 2; mon shut; sat shut"),
      ("FETCH c 2", "OK 2; sun shut; 2027-01-07 shut"),
      ("FETCH c 2", "OK 2; 2027-01-08 open; 2027-01-09 open"),
      ("FETCH c 2", "OK 1; 9999-12-31 shut"),
      ("FETCH c 2", "OK 0"),
      ("FETCH d 3", "OK 3; mon shut; sat shut; sun shut"),
      ("FETCH d 1", "OK 1; 2027-01-07 shut"),
    ])

    go_to("2027-01-09")
    expect rows("CLOSURES") == ["mon shut", "sat shut", "2027-01-09 shut", "9999-12-31 shut"]
  })
}

test "a night can't be shut until its pending moves are amended or canceled" {
  with_seven_desks(() => {
    commit("p", ["ann x", "bob d1"], 1, "2040-03-09")
    commit("q", ["cy d4"], 1, "2040-03-17")
    sheets = rows("SHEET 2040-03-01 2040-04-01")
    converse("a", [
      ("SHUT 2040-03-09", "ERR booked 2040-03-09"),
      ("SHUT sat", "ERR booked 2040-03-10"),
      ("SHUT sun", "OK"),
    ])

    expect rows("CLOSURES") == ["sun shut"] and rows("SHEET 2040-03-01 2040-04-01") == sheets
    run("a", ["AMEND p", "CAPACITY 0 2040-03-10"])
    converse("a", [
      ("SHUT sat", "ERR booked 2040-03-10"),
      ("COMMIT", "OK moves=2 chains=1 cycles=0 first=2040-03-09 last=2040-03-12"),
      ("SHUT sat", "ERR booked 2040-03-17"),
      ("REOPEN 2040-03-17", "OK"),
      ("SHUT sat", "OK"),
      ("SHUT 2040-03-17", "ERR booked 2040-03-17"),
      ("CANCEL q", "OK dropped=1 kept=0"),
      ("SHUT 2040-03-17", "OK"),
    ])
  })
}

test "tonight's moves keep a night from being shut, and made ones don't" {
  with_seven_desks(() => {
    commit("p", ["ann x"], 1, "2040-03-10")
    go_to("2040-03-10")
    for night in ["sat", "2040-03-10"] {
      expect send("a", "SHUT {night}") == "ERR booked 2040-03-10"
    }

    // The move doesn't become pending again when the clock goes back.
    go_to("2040-03-11")
    run("a", ["SHUT sat"])
    go_to("2040-03-10")
    expect send("a", "WHERE ann") == "OK x -"
  })
}

// ## Races and failures

// Returns the reply to a request, and then cuts the power and restarts the server. Its test runs
// many times, each with a different fault during the request: a crash, a power loss, a full disk or
// a failed sync, at each write and sync in turn.
fn send_and_crash(request: Str) -> Text {
  reply = simulate(() => send("a", request))
  restart()
  reply
}

test "when two planners commit at once, they take turns at the spare and the movers" {
  with_office(() => {
    sign_in("b")
    run("a", ["DESK d4", "DESK s", "HIRE dee d4"])
    stage_swap("a")
    run("b", ["BEGIN other", "ASSIGN cy d4", "ASSIGN dee d3", "CAPACITY 2"])
    replies = simulate(only: [], () => tasks.map(["a", "b"], name => send(name, "COMMIT")))
    expect replies.sorted()
      == [swap_summary, "OK moves=3 chains=0 cycles=1 first=2027-01-09 last=2027-01-10"]
  })
}

test "when two planners commit people to one desk at once, only one succeeds" {
  with_office(() => {
    sign_in("b")
    run("a", ["DESK s", "BEGIN p", "ASSIGN ann s", "CAPACITY 2"])
    run("b", ["BEGIN q", "ASSIGN bob s", "CAPACITY 2"])
    replies = simulate(only: [], () => tasks.map(["a", "b"], name => send(name, "COMMIT")))
    accepted = "OK moves=1 chains=1 cycles=0 first=2027-01-08 last=2027-01-08"
    expect replies == [accepted, "ERR occupied s ann"]
      or replies == ["ERR occupied s bob", accepted]
  })
}

test "a commit that can't be saved can be tried again" {
  with_office(() => {
    run("a", ["DESK s"])
    stage_swap("a")
    set_disk_fault(:full)
    converse("a", [("COMMIT", "ERR unsaved"), ("WHERE ann 2027-01-10", "OK d1 -")])
    set_disk_fault(:ok)
    expect send("a", "COMMIT") == swap_summary
  })
}

test "whatever fails, a project is saved whole or not at all, and a confirmed one is kept" {
  with_office(() => {
    run("a", ["DESK s"])
    stage_swap("a")
    reply = send_and_crash("COMMIT")
    found =
      send("a", "WHERE ann 2027-01-09\nWHERE ann 2027-01-10\nWHERE bob 2027-01-10\nBEGIN swap")
    was_saved = found == "OK s -\nOK d2 -\nOK d1 -\nERR exists project swap"
    was_dropped = found == "OK d1 -\nOK d1 -\nOK d2 -\nOK"
    expect (was_saved and reply != "ERR unsaved") or (was_dropped and reply != swap_summary)
  })
}

test "when a project is canceled as another comes to depend on it, only one succeeds" {
  with_office(() => {
    run("a", ["DESK s"])
    commit("p", ["ann s"], 1, "2040-03-05")
    sign_in("b")
    run("b", ["BEGIN q", "ASSIGN bob d1", "CAPACITY 1"])
    requests = [("a", "CANCEL p"), ("b", "COMMIT")]
    replies = simulate(only: [], () => tasks.map(requests, ((name, line)) => send(name, line)))
    expect replies == ["OK dropped=1 kept=0", "ERR occupied d1 ann"]
      or replies
        == ["ERR depends q", "OK moves=1 chains=1 cycles=0 first=2040-03-06 last=2040-03-06"]
  })
}

test "whatever fails, a cancellation is saved whole or not at all, and a confirmed one is kept" {
  with_office(() => {
    run("a", ["DESK s"])
    stage_swap("a")
    expect send("a", "COMMIT") == swap_summary
    reply = send_and_crash("CANCEL swap")
    found =
      send("a", "WHERE ann 2027-01-09\nWHERE ann 2027-01-10\nWHERE bob 2027-01-10\nBEGIN swap")
    was_saved = found == "OK d1 -\nOK d1 -\nOK d2 -\nOK"
    was_lost = found == "OK s -\nOK d2 -\nOK d1 -\nERR exists project swap"
    expect (was_saved and reply != "ERR unsaved") or (was_lost and reply != "OK dropped=3 kept=0")
  })
}

test "whatever fails, a project has its old plan or its new one, and a confirmed one is kept" {
  with_office(() => {
    run("a", ["DESK s"])
    stage_swap("a")
    expect send("a", "COMMIT") == swap_summary
    run("a", ["AMEND swap", "UNASSIGN bob", "ASSIGN ann s", "START 2027-01-09"])
    reply = send_and_crash("COMMIT")
    found = rows("SHEET 2027-01-08 2027-01-09") + rows("PROJECTS")
    summary = "moves=1 chains=1 cycles=0 first=2027-01-09 last=2027-01-09"
    was_saved = found == ["2027-01-09 1 ann d1 s final swap", "swap {summary}"]
    was_lost = found == [
      "2027-01-08 1 ann d1 s temporary swap",
      "2027-01-08 2 bob d2 d1 final swap",
      "2027-01-09 1 ann s d2 final swap",
      swap_summary.replace("OK", "swap"),
    ]
    expect (was_saved and reply != "ERR unsaved") or (was_lost and reply != "OK {summary}")
  })
}

test "when two planners amend a project at once, only one succeeds" {
  with_office(() => {
    run("a", ["DESK s"])
    commit("p", ["ann s"], 1, "2040-03-05")
    sign_in("b")
    for name in ["a", "b"] { run(name, ["AMEND p", "START 2040-04-02"]) }

    replies = simulate(only: [], () => tasks.map(["a", "b"], name => send(name, "COMMIT")))
    expect replies.sorted()
      == ["ERR changed p", "OK moves=1 chains=1 cycles=0 first=2040-04-02 last=2040-04-02"]
  })
}

test "whatever fails, a confirmed SHUT or REOPEN is kept" {
  with_office(() => {
    run("a", ["SHUT sat"])
    (request, closures) = each(
      ("SHUT sun", "sat shut; sun shut"),
      ("REOPEN sat", ""),
      ("SHUT 2040-03-12", "sat shut; 2040-03-12 shut"),
      ("REOPEN 2040-03-10", "sat shut; 2040-03-10 open"),
    )

    reply = send_and_crash(request)
    found = rows("CLOSURES").join("; ")
    expect (found == closures and reply != "ERR unsaved") or (found == "sat shut" and reply != "OK")
  })
}

test "when a night is shut as a project is committed, it's never both shut and booked" {
  with_office(() => {
    sign_in("b")
    run("a", ["DESK s", "BEGIN p", "ASSIGN ann s", "CAPACITY 1"])
    requests = [("a", "COMMIT"), ("b", each("SHUT fri", "SHUT 2027-01-08"))]
    replies = simulate(only: [], () => tasks.map(requests, ((name, line)) => send(name, line)))
    expect replies == ["OK moves=1 chains=1 cycles=0 first=2027-01-09 last=2027-01-09", "OK"]
      or replies == [
        "OK moves=1 chains=1 cycles=0 first=2027-01-08 last=2027-01-08",
        "ERR booked 2027-01-08",
      ]
  })
}

test "when two planners shut the last two open days at once, only one succeeds" {
  with_office(() => {
    sign_in("b")
    run("a", ["SHUT mon", "SHUT tue", "SHUT wed", "SHUT thu", "SHUT fri"])
    requests = [("a", "SHUT sat"), ("b", "SHUT sun")]
    replies = simulate(only: [], () => tasks.map(requests, ((name, line)) => send(name, line)))
    expect replies.sorted() == ["ERR full nights", "OK"] and rows("CLOSURES").size == 6
  })
}
