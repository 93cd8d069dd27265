// OPEN, PREVIEW, FETCH and CLOSE.
import server/scenarios { move_clock }
import ./steps { converse, run, send, sign_in, stage_swap, swap_summary, with_office }

with scenarios

test "cursors give each night's sheet and each morning's directory, a page at a time" {
  with_office(() => {
    run("a", ["DESK s phone"])
    stage_swap("a")
    converse("a", [
      ("COMMIT", swap_summary),
      ("OPEN tonight SHEET", "OK"),
      ("FETCH tonight 9", "OK 0"),
      ("OPEN friday SHEET 2027-01-08", "OK"),
      (
        "FETCH friday 9",
        "OK 2; 2027-01-08 1 ann d1 s temporary swap; 2027-01-08 2 bob d2 d1 final swap",
      ),
      ("OPEN month SHEET 2027-01-01 2027-01-31", "OK"),
      ("FETCH month 1", "OK 1; 2027-01-08 1 ann d1 s temporary swap"),
      (
        "FETCH month 9",
        "OK 2; 2027-01-08 2 bob d2 d1 final swap; 2027-01-09 1 ann s d2 final swap",
      ),
      ("FETCH month 9", "OK 0"),
      ("OPEN people DIRECTORY 2027-01-09", "OK"),
      ("FETCH people 2", "OK 2; ann s -; bob d1 -"),
      ("FETCH people 2", "OK 1; cy d3 -"),
      ("OPEN desks DESKS 2027-01-09", "OK"),
      ("FETCH desks 2", "OK 2; d1 - bob; d2 - -"),
      ("FETCH desks 2", "OK 2; d3 - cy; s phone ann"),
      ("OPEN all PROJECTS", "OK"),
      ("FETCH all 1", "OK 1; swap moves=3 chains=0 cycles=1 first=2027-01-08 last=2027-01-09"),
      ("FETCH all 1", "OK 0"),
    ])
  })
}

test "a cursor doesn't see later changes" {
  with_office(() => {
    sign_in("b")
    converse("b", [("OPEN c DIRECTORY 2027-02-01", "OK"), ("FETCH c 1", "OK 1; ann d1 -")])
    run("a", ["DESK s", "LEAVE cy"])
    stage_swap("a")
    expect send("a", "COMMIT") == swap_summary
    converse("b", [("FETCH c 9", "OK 2; bob d2 -; cy d3 -")])
  })
}

test "only a preview shows an open transaction" {
  with_office(() => {
    expect send("a", "PREVIEW c PROJECTS") == "ERR transaction isn't open"
    stage_swap("a")
    converse("a", [
      ("PREVIEW planned DIRECTORY 2027-02-01", "ERR cycle ann,bob"),
      ("DESK s", "OK"),
      ("PREVIEW planned DIRECTORY 2027-02-01", "OK"),
      ("OPEN saved DIRECTORY 2027-02-01", "OK"),
      ("FETCH planned 9", "OK 3; ann d2 -; bob d1 -; cy d3 -"),
      ("FETCH saved 9", "OK 3; ann d1 -; bob d2 -; cy d3 -"),
    ])
  })
}

test "a sheet can be read for a year after its night" {
  with_office(() => {
    run("a", ["DESK s"])
    stage_swap("a")
    expect send("a", "COMMIT") == swap_summary
    move_clock(24h * 367)
    run("a", ["BEGIN tidy", "CAPACITY 1"])
    converse("a", [
      ("COMMIT", "OK moves=0 chains=0 cycles=0 first=- last=-"),
      ("OPEN c SHEET 2027-01-08", "ERR past 2027-01-09"),
      ("OPEN c SHEET 2027-01-09", "OK"),
      ("FETCH c 9", "OK 1; 2027-01-09 1 ann s d2 final swap"),
      ("BEGIN swap", "ERR exists project swap"),
    ])
  })
}

test "a cursor's commands are checked" {
  with_office(() => {
    run("a", List.filled_by(16, i => "OPEN c{i} DESKS").map(line => line[..]))
    converse("a", [
      ("OPEN c0 DESKS", "ERR exists cursor c0"),
      ("OPEN c16 DESKS", "ERR full cursors"),
      ("FETCH c0 0", "ERR bad number"),
      ("FETCH c0 1001", "ERR bad number"),
      ("CLOSE c0", "OK"),
      ("CLOSE c0", "ERR unknown cursor c0"),
      ("FETCH c0 1", "ERR unknown cursor c0"),
      ("OPEN c0 DIRECTORY 2027-01-06", "ERR past 2027-01-07"),
      ("OPEN c0 SHEET 2027-01-09 2027-01-08", "ERR bad range"),
      ("OPEN c0", "ERR usage OPEN cursor listing"),
    ])

    expect send("a", "OPEN c0 PROJECTS 2027-01-09").starts_with("ERR usage DIRECTORY")
  })
}
