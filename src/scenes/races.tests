// Two planners act at the same time, in each order that the server's tasks can take.
import tasks
import server/scenarios
import ./steps { commit, rows, run, send, sign_in, stage_swap, swap_summary, with_office }

with scenarios

test "when two planners fill the same desk at once, only one succeeds" {
  with_office(() => {
    sign_in("b")
    run("a", ["DESK d4"])
    replies = simulate(only: [], () => tasks.map(["a", "b"], name => send(name, "HIRE {name} d4")))
    expect replies == ["OK", "ERR occupied d4 a"] or replies == ["ERR occupied d4 b", "OK"]
  })
}

test "when two planners commit at once, they take turns at the spare and the movers" {
  with_office(() => {
    sign_in("b")
    run("a", ["DESK d4", "DESK s", "HIRE dee d4"])
    stage_swap("a")
    run("b", ["BEGIN other", "ASSIGN cy d4", "ASSIGN dee d3", "CAPACITY 2"])
    replies = simulate(only: [], () => tasks.map(["a", "b"], name => send(name, "COMMIT")))
    expect replies.sorted()
      == [swap_summary, "OK moves=3 chains=0 cycles=1 first=2027-01-09 last=2027-01-10"]
  })
}

test "when two planners commit people to one desk at once, only one succeeds" {
  with_office(() => {
    sign_in("b")
    run("a", ["DESK s", "BEGIN p", "ASSIGN ann s", "CAPACITY 2"])
    run("b", ["BEGIN q", "ASSIGN bob s", "CAPACITY 2"])
    replies = simulate(only: [], () => tasks.map(["a", "b"], name => send(name, "COMMIT")))
    accepted = "OK moves=1 chains=1 cycles=0 first=2027-01-08 last=2027-01-08"
    expect replies == [accepted, "ERR occupied s ann"]
      or replies == ["ERR occupied s bob", accepted]
  })
}

test "when a project is canceled as another comes to depend on it, only one succeeds" {
  with_office(() => {
    run("a", ["DESK s"])
    commit("p", ["ann s"], 1, "2040-03-05")
    sign_in("b")
    run("b", ["BEGIN q", "ASSIGN bob d1", "CAPACITY 1"])
    requests = [("a", "CANCEL p"), ("b", "COMMIT")]
    replies = simulate(only: [], () => tasks.map(requests, ((name, line)) => send(name, line)))
    expect replies == ["OK dropped=1 kept=0", "ERR occupied d1 ann"]
      or replies
        == ["ERR depends q", "OK moves=1 chains=1 cycles=0 first=2040-03-06 last=2040-03-06"]
  })
}

test "when two planners amend a project at once, only one succeeds" {
  with_office(() => {
    run("a", ["DESK s"])
    commit("p", ["ann s"], 1, "2040-03-05")
    sign_in("b")
    for name in ["a", "b"] { run(name, ["AMEND p", "START 2040-04-02"]) }

    replies = simulate(only: [], () => tasks.map(["a", "b"], name => send(name, "COMMIT")))
    expect replies.sorted()
      == ["ERR changed p", "OK moves=1 chains=1 cycles=0 first=2040-04-02 last=2040-04-02"]
  })
}

test "when a night is shut as a project is committed, it's never both shut and booked" {
  with_office(() => {
    sign_in("b")
    run("a", ["DESK s", "BEGIN p", "ASSIGN ann s", "CAPACITY 1"])
    requests = [("a", "COMMIT"), ("b", each("SHUT fri", "SHUT 2027-01-08"))]
    replies = simulate(only: [], () => tasks.map(requests, ((name, line)) => send(name, line)))
    expect replies == ["OK moves=1 chains=1 cycles=0 first=2027-01-09 last=2027-01-09", "OK"]
      or replies == [
        "OK moves=1 chains=1 cycles=0 first=2027-01-08 last=2027-01-08",
        "ERR booked 2027-01-08",
      ]
  })
}

test "when two planners shut the last two open days at once, only one succeeds" {
  with_office(() => {
    sign_in("b")
    run("a", ["SHUT mon", "SHUT tue", "SHUT wed", "SHUT thu", "SHUT fri"])
    requests = [("a", "SHUT sat"), ("b", "SHUT sun")]
    replies = simulate(only: [], () => tasks.map(requests, ((name, line)) => send(name, line)))
    expect replies.sorted() == ["ERR full nights", "OK"] and rows("CLOSURES").size == 6
  })
}
