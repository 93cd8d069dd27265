// Crashes, power losses and disk faults.
import server/scenarios { set_disk_fault }
import ./steps { converse, restart, rows, run, send, stage_swap, swap_summary, with_office }

with scenarios

// Returns the reply to a request, and then cuts the power and restarts the server. Its test runs
// many times, each with a different fault during the request: a crash, a power loss, a full disk or
// a failed sync, at each write and sync in turn.
fn send_and_crash(request: Str) -> Text {
  reply = simulate(() => send("a", request))
  restart()
  reply
}

test "a commit that can't be saved can be tried again" {
  with_office(() => {
    run("a", ["DESK s"])
    stage_swap("a")
    set_disk_fault(:full)
    converse("a", [("COMMIT", "ERR unsaved"), ("WHERE ann 2027-01-10", "OK d1 -")])
    set_disk_fault(:ok)
    expect send("a", "COMMIT") == swap_summary
  })
}

test "whatever fails, a project is saved whole or not at all, and a confirmed one is kept" {
  with_office(() => {
    run("a", ["DESK s"])
    stage_swap("a")
    reply = send_and_crash("COMMIT")
    found =
      send("a", "WHERE ann 2027-01-09\nWHERE ann 2027-01-10\nWHERE bob 2027-01-10\nBEGIN swap")
    was_saved = found == "OK s -\nOK d2 -\nOK d1 -\nERR exists project swap"
    was_dropped = found == "OK d1 -\nOK d1 -\nOK d2 -\nOK"
    expect (was_saved and reply != "ERR unsaved") or (was_dropped and reply != swap_summary)
  })
}

test "whatever fails, a cancellation is saved whole or not at all, and a confirmed one is kept" {
  with_office(() => {
    run("a", ["DESK s"])
    stage_swap("a")
    expect send("a", "COMMIT") == swap_summary
    reply = send_and_crash("CANCEL swap")
    found =
      send("a", "WHERE ann 2027-01-09\nWHERE ann 2027-01-10\nWHERE bob 2027-01-10\nBEGIN swap")
    was_saved = found == "OK d1 -\nOK d1 -\nOK d2 -\nOK"
    was_lost = found == "OK s -\nOK d2 -\nOK d1 -\nERR exists project swap"
    expect (was_saved and reply != "ERR unsaved") or (was_lost and reply != "OK dropped=3 kept=0")
  })
}

test "whatever fails, a project has its old plan or its new one, and a confirmed one is kept" {
  with_office(() => {
    run("a", ["DESK s"])
    stage_swap("a")
    expect send("a", "COMMIT") == swap_summary
    run("a", ["AMEND swap", "UNASSIGN bob", "ASSIGN ann s", "START 2027-01-09"])
    reply = send_and_crash("COMMIT")
    found = rows("SHEET 2027-01-08 2027-01-09") + rows("PROJECTS")
    summary = "moves=1 chains=1 cycles=0 first=2027-01-09 last=2027-01-09"
    was_saved = found == ["2027-01-09 1 ann d1 s final swap", "swap {summary}"]
    was_lost = found == [
      "2027-01-08 1 ann d1 s temporary swap",
      "2027-01-08 2 bob d2 d1 final swap",
      "2027-01-09 1 ann s d2 final swap",
      swap_summary.replace("OK", "swap"),
    ]
    expect (was_saved and reply != "ERR unsaved") or (was_lost and reply != "OK {summary}")
  })
}

test "whatever fails, a confirmed SHUT or REOPEN is kept" {
  with_office(() => {
    run("a", ["SHUT sat"])
    (request, closures) = each(
      ("SHUT sun", "sat shut; sun shut"),
      ("REOPEN sat", ""),
      ("SHUT 2040-03-12", "sat shut; 2040-03-12 shut"),
      ("REOPEN 2040-03-10", "sat shut; 2040-03-10 open"),
    )

    reply = send_and_crash(request)
    found = rows("CLOSURES").join("; ")
    expect (found == closures and reply != "ERR unsaved") or (found == "sat shut" and reply != "OK")
  })
}
