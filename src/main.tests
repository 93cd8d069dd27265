// These tests run the real main on a simulated network, disk and clock.
import tasks
import server/scenarios { checkpoint, send_sigterm, wait, write_bytes }

with scenarios

const token = "0123456789abcdef"

fn with_server(scenario: fn()) {
  scenarios.run(main, settings: ["--listen", "127.0.0.1:8090", "PLANNERS=pat:{token}"], scenario)
}

// Sends lines on the named connection, which stays open. Returns the replies, if there are any.
fn send(connection: Str, lines: Str) -> Text {
  write_bytes(connection, "{lines}\n", 10s).bytes().utf8_lossy().trim_end()
}

fn sign_in(connection: Str) { expect send(connection, "LOGIN {token}") == "OK" }

// Sends each request in turn, and checks its reply. A reply's lines are separated by "; ".
fn converse(connection: Str, exchanges: [(Str, Str)]) {
  for (request, reply) in exchanges {
    expect (request, send(connection, request).replace("\n", "; ")) == (request, reply)
  }
}

// Sends requests that have to succeed.
fn run(connection: Str, requests: [Str]) {
  converse(connection, requests.map(line => (line, "OK")))
}

// Starts the server, with connection "a" signed in. Ann, Bob and Cy are at d1, d2 and d3, and there
// are no other desks.
fn with_office(scenario: fn()) {
  with_server(() => {
    sign_in("a")
    run("a", ["DESK d1", "DESK d2", "DESK d3", "HIRE ann d1", "HIRE bob d2", "HIRE cy d3"])
    scenario()
  })
}

// ## Connections

test "a client that doesn't begin by signing in is shut out" {
  with_server(() => {
    for i, first in ["DESK d1", "LOGIN", "LOGIN wrong", "LOGIN {token}0", "HELLO {token}", ""] {
      reply = write_bytes("stranger-{i}", "{first}\nLOGIN {token}\nDESK d1\n", 1s)
      expect reply.bytes() == "ERR login\n" and reply.is_closed()
    }
  })
}

test "a planner may be silent for longer than a stranger" {
  with_server(() => {
    sign_in("planner")
    expect not write_bytes("stranger", "", 1s).is_closed()
    wait(2m)
    expect write_bytes("stranger", "", 1s).is_closed()
    expect send("planner", "DESK d1") == "OK"
  })
}

test "a mistake in a command is explained, and the connection stays open" {
  with_server(() => {
    sign_in("a")
    expect send("a", "HELLO") == "ERR command"
    expect send("a", "DESK") == "ERR usage DESK desk [equipment]"
    expect send("a", "DESK d/1") == "ERR bad name"
    expect send("a", "DESK d1 phone,") == "ERR bad equipment"
    expect send("a", "desk  d1 phone\r") == "OK"
  })
}

test "QUIT or a long line closes the connection, and the lines after it aren't run" {
  with_server(() => {
    for (line, reply) in [("QUIT", "OK\n"), ("DESK {"d".repeat(5_000)}", "ERR bad line\n")] {
      sign_in(line[..4])
      last = write_bytes(line[..4], "{line}\nDESK d1\n", 1s)
      expect last.bytes() == reply and last.is_closed()
    }
  })
}

test "a shutdown doesn't wait for an idle client" {
  with_server(() => {
    sign_in("a")
    since = checkpoint()
    send_sigterm()
    expect since.exit_codes() == [0]
    expect checkpoint().at - since.at < 1000
  })
}

// ## The directory

test "a new employee needs an empty, suitable desk" {
  with_office(() => converse("a", [
    ("DESK d4 phone", "OK"),
    ("HIRE Ann d4", "ERR exists person ann"),
    ("HIRE dee d9", "ERR unknown desk d9"),
    ("HIRE dee d1", "ERR occupied d1 ann"),
    ("HIRE dee d4 standing", "ERR unsuitable d4 dee"),
    ("WHERE dee", "ERR unknown person dee"),
    ("HIRE dee d4 phone", "OK"),
    ("WHERE dee", "OK d4 phone"),
  ]))
}

test "a desk and its equipment stay until its occupant leaves" {
  with_office(() => converse("a", [
    ("DESK d4 phone,standing", "OK"),
    ("HIRE dee d4 phone", "OK"),
    ("DESK d4 standing", "ERR unsuitable d4 dee"),
    ("DESK d4 phone", "OK"),
    ("RETIRE d4", "ERR occupied d4 dee"),
    ("LEAVE dee", "OK"),
    ("LEAVE dee", "ERR unknown person dee"),
    ("RETIRE d4", "OK"),
    ("RETIRE d4", "ERR unknown desk d4"),
  ]))
}

test "when two planners fill the same desk at once, only one succeeds" {
  with_office(() => {
    sign_in("b")
    run("a", ["DESK d4"])
    replies = simulate(only: [], () => tasks.map(["a", "b"], name => send(name, "HIRE {name} d4")))
    expect replies == ["OK", "ERR occupied d4 a"] or replies == ["ERR occupied d4 b", "OK"]
  })
}
