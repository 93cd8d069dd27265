// These tests run the real main on a simulated network, disk and clock.
import server/scenarios { checkpoint, send_sigterm, write_bytes }

with scenarios

fn with_server(scenario: fn()) {
  scenarios.run(main, settings: ["--listen", "127.0.0.1:8090"], scenario)
}

// Sends lines on the named connection, which stays open. Returns the replies, if there are any.
fn send(connection: Str, lines: Str) -> Text {
  write_bytes(connection, "{lines}\n", 10s).bytes().utf8_lossy().trim_end()
}

test "a mistake in a command is explained, and the connection stays open" {
  with_server(() => {
    expect send("a", "DESK") == "ERR usage DESK desk [equipment]"
    expect send("a", "DESK d/1") == "ERR bad name"
    expect send("a", "DESK d1 phone,") == "ERR bad equipment"
    expect send("a", "desk  d1 phone\r") == "OK"
  })
}

test "a line that isn't a command closes the connection, and the lines after it aren't run" {
  with_server(() => {
    reply = write_bytes("a", "HELLO\nDESK d1\n", 1s)
    expect reply.bytes() == "ERR command\n" and reply.is_closed()

    long = write_bytes("b", "DESK {"d".repeat(5_000)}\nDESK d1\n", 1s)
    expect long.bytes() == "ERR bad line\n" and long.is_closed()
  })
}

test "a shutdown doesn't wait for an idle client" {
  with_server(() => {
    expect send("a", "DESK d1") == "OK"
    since = checkpoint()
    send_sigterm()
    expect since.exit_codes() == [0]
    expect checkpoint().at - since.at < 1000
  })
}
