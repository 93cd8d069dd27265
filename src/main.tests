// A scene runs the real main on a simulated network, disk and clock. These are about starting,
// stopping and connecting, and scenes/ has those about the requests.
import time { Date }
import server/scenarios { checkpoint, move_clock, send_sigterm, wait, write_bytes }
import ./scenes/steps { send, sign_in }

with scenarios

const noon_in_tokyo = Date { year: 2027, month: 1, day: 7 }.start_of_day() + 3h
pub const token = "0123456789abcdef"

pub fn with_server(scenario: fn()) {
  settings = ["--listen", "127.0.0.1:8090", "--zone", "Asia/Tokyo", "PLANNERS=pat:{token}"]
  scenarios.run(main, settings: settings.map(each => each[..]), () => {
    move_clock(noon_in_tokyo - Clock.now())
    scenario()
  })
}

test "a client that doesn't begin by signing in is shut out" {
  with_server(() => {
    for i, first in ["DESK d1", "LOGIN", "LOGIN wrong", "LOGIN {token}0", "HELLO {token}", ""] {
      reply = write_bytes("stranger-{i}", "{first}\nLOGIN {token}\nDESK d1\n", 1s)
      expect reply.bytes() == "ERR login\n" and reply.is_closed()
    }
  })
}

test "a planner may be silent for longer than a stranger" {
  with_server(() => {
    sign_in("planner")
    expect not write_bytes("stranger", "", 1s).is_closed()
    wait(2m)
    expect write_bytes("stranger", "", 1s).is_closed()
    expect send("planner", "DESK d1") == "OK"
  })
}

test "a planner who's silent for an hour is disconnected, and loses the open transaction" {
  with_server(() => {
    sign_in("a")
    expect send("a", "BEGIN p") == "OK"
    wait(59m)
    expect send("a", "CAPACITY 1") == "OK"
    wait(61m)
    expect write_bytes("a", "", 1s).is_closed()
    sign_in("b")
    expect send("b", "BEGIN p") == "OK"
  })
}

test "a mistake in a command is explained, and the connection stays open" {
  with_server(() => {
    sign_in("a")
    expect send("a", "HELLO") == "ERR command"
    expect send("a", "DESK") == "ERR usage DESK desk [equipment]"
    expect send("a", "DESK d/1") == "ERR bad name"
    expect send("a", "DESK d1 phone,") == "ERR bad equipment"
    expect send("a", "desk  d1 phone\r") == "OK"
  })
}

test "QUIT or a long line closes the connection, and the lines after it aren't run" {
  with_server(() => {
    for (line, reply) in [("QUIT", "OK\n"), ("DESK {"d".repeat(5_000)}", "ERR bad line\n")] {
      sign_in(line[..4])
      last = write_bytes(line[..4], "{line}\nDESK d1\n", 1s)
      expect last.bytes() == reply and last.is_closed()
    }
  })
}

test "a shutdown doesn't wait for an idle client" {
  with_server(() => {
    sign_in("a")
    since = checkpoint()
    send_sigterm()
    expect since.exit_codes() == [0]
    expect checkpoint().at - since.at < 1000
  })
}
