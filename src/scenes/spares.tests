// Which spare a cycle borrows. src/planner.tests has the finer points.
import server/scenarios
import ../main { with_server }
import ./steps { commit, converse, rows, run, send, sign_in }

with scenarios

// Desk g suits everyone, and is empty until December. After `prepare`, Ann and Bob are to swap
// desks from March on, and so are Cy and Dee. Returns the reply to that, and who moves on the first
// night.
fn swap_beside_a_gap(prepare: fn()) -> (Text, List<Text>) {
  sign_in("a")
  run("a", ["DESK g tall,phone", "DESK a1 tall,phone", "DESK a2 tall", "DESK b1 phone"])
  run("a", ["DESK b2 phone", "DESK t", "DESK u"])
  run("a", ["HIRE bob a2 tall", "HIRE cy b1 phone", "HIRE dee b2 phone", "HIRE uma u"])
  commit("dec", ["uma g"], 9, "2040-12-03")
  prepare()
  run("a", ["BEGIN main", "ASSIGN ann a2", "ASSIGN bob a1", "ASSIGN cy b2", "ASSIGN dee b1"])
  run("a", ["CAPACITY 9", "START 2040-03-05"])
  reply = send("a", "COMMIT")
  (reply, Set.of(rows("SHEET 2040-03-05").map(row => "{row.words().list()[2]}")).keys().sorted())
}

test "a swap doesn't wait for a later spare, in order to lend a desk that isn't needed" {
  with_server(() => {
    (reply, movers) = swap_beside_a_gap(() => {
      run("a", ["DESK x tall", "HIRE sam x", "HIRE ann a1 tall"])
      commit("sep", ["sam t"], 9, "2040-09-03")
    })

    expect reply == "OK moves=6 chains=0 cycles=2 first=2040-03-05 last=2040-03-05"
    expect movers == ["ann", "bob", "cy", "dee"]
  })
}

test "a swap doesn't wait for a later swap's desk, or for that swap to finish with a gap" {
  with_server(() => {
    (reply, movers) = swap_beside_a_gap(() => {
      if each(true, false) {
        run("a", ["DESK x tall", "HIRE ann t"])
      } else {
        run("a", ["DESK a1 tall", "DESK u phone", "DESK h phone", "DESK v"])
        run("a", ["HIRE ann t", "HIRE val v"])
        commit("dec2", ["val h"], 9, "2040-12-03")
      }

      commit("sep", ["ann a1 tall"], 9, "2040-09-03")
    })

    expect reply == "OK moves=6 chains=0 cycles=2 first=2040-03-05 last=2040-09-03"
    expect movers == ["cy", "dee"]
  })
}

test "a swap only ties its project to another if no unused desk would do" {
  with_server(() => {
    sign_in("a")
    run("a", ["DESK d1", "DESK d2", "DESK d3", "DESK d4"])
    run("a", ["HIRE ann d1", "HIRE cy d3", "HIRE dee d4"])
    (spare, amending, canceling) =
      each(("x", "OK", "OK dropped=1 kept=0"), ("d1", "ERR depends fall", "ERR depends fall"))

    run("a", ["DESK {spare}"])
    commit("spring", ["ann d2"], 9, "2040-03-05")
    run("a", ["BEGIN fall", "ASSIGN cy d4", "ASSIGN dee d3", "CAPACITY 9", "START 2040-09-03"])
    converse("a", [("COMMIT", "OK moves=3 chains=0 cycles=1 first=2040-09-03 last=2040-09-03")])
    expect rows("SHEET 2040-09-03")[0] == "2040-09-03 1 cy d3 {spare} temporary fall"
    converse("a", [("AMEND spring", amending), ("CANCEL spring", canceling)])
  })
}

// Ann and Bob need tall desks, and Cy and Dee need phones. Only g is empty, and Uma needs nothing.
fn with_two_pairs(g_equipment: Str, a1_equipment: Str, scenario: fn()) {
  with_server(() => {
    sign_in("a")
    run("a", ["DESK g {g_equipment}", "DESK a1 {a1_equipment}", "DESK a2 tall"])
    run("a", ["DESK b1 phone", "DESK b2 phone", "DESK u", "HIRE ann a1 tall", "HIRE bob a2 tall"])
    run("a", ["HIRE cy b1 phone", "HIRE dee b2 phone", "HIRE uma u"])
    scenario()
  })
}

test "the order of the assignments decides who gets the only gap" {
  with_two_pairs("tall,phone", "tall", () => {
    commit("soon", ["uma g"], 9, "2040-03-06")
    (tall, phone) = (["ASSIGN ann a2", "ASSIGN bob a1"], ["ASSIGN cy b2", "ASSIGN dee b1"])
    (first, second, refused) = each((tall, phone, "cy,dee"), (phone, tall, "ann,bob"))
    run("a", ["BEGIN p", first[0], first[1], second[0], second[1]])
    run("a", ["CAPACITY 3", "START 2040-03-05"])
    converse("a", [
      ("PLAN", "ERR cycle {refused}"),
      ("CAPACITY 6", "OK"),
      ("PLAN", "OK moves=6 chains=0 cycles=2 first=2040-03-05 last=2040-03-05"),
    ])
  })
}

test "an amendment that changes nothing is refused, if its lender's spare has become a gap" {
  with_two_pairs("tall", "tall,phone", () => {
    commit("main", ["ann a2", "bob a1", "cy b2", "dee b1"], 9, "2040-03-05")
    commit("dec", ["uma g"], 9, "2040-12-03")
    sheet = rows("SHEET 2040-03-05")
    converse("a", [("AMEND main", "OK"), ("COMMIT", "ERR cycle cy,dee"), ("ROLLBACK", "OK")])
    expect sheet.size == 6 and rows("SHEET 2040-03-05") == sheet
  })
}
