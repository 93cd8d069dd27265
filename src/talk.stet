// Handles one connection: it signs the client in, and then reads each line and sends the reply.
import error
import net
import zone { Zone }
import server/auth_throttle
import server/config
import server/listener
import ./protocol
import ./refusal { Refusal }
import ./session { Session }

const max_line_size = 4_096

// A planner may think for a long time in the middle of a transaction, but a stranger may not.
const planner_idle_timeout = 1h

pub const options: listener.Options = listener.Options {
  idle_timeout: 30s,
  request_read_timeout: 30s,
  shutdown_timeout: 10s,
}

pub data Settings { planners: config.Tokens, zone: Zone }

pub fn handle_connection(edit connection: listener.Connection, settings: Settings) {
  // A stranger may be speaking another protocol, so it gets no second try.
  if not sign_in(edit connection, settings.planners) { return connection.send("ERR login\n") }
  connection.idle_timeout = planner_idle_timeout
  connection.send("OK\n")

  var session = Session(settings.zone)
  loop {
    line = next_line(edit connection)
    request = protocol.parse(line) catch refusal {
      connection.send("{refusal.reply()}\n")
      continue
    }

    reply = session.respond(request) catch e {
      match e {
        Refusal(refusal) => refusal.reply()
        error.Error(failure) => {
          Log.line("can't save a change: {failure}")
          if failure.had_no_effect() { "ERR unsaved" } else { "ERR uncertain" }
        }
      }
    }

    connection.send("{reply}\n")
    if request is :quit { return }
  }
}

fn next_line(edit connection: listener.Connection) -> List<u8> {
  connection.mark_idle()  // A shutdown doesn't wait for a connection that is between requests.
  connection.read_line(max_line_size)
}

fn sign_in(edit connection: listener.Connection, planners: config.Tokens) -> Bool {
  token = protocol.parse_login(next_line(edit connection)) else return false
  auth_throttle.verify_token_text(connection.socket, token, planners) is :valid(_)
}

pub fn send_goodbye(socket: net.Conn, reason: listener.EndReason) {
  match reason {
    :full => _ = Net.write(socket, "ERR full connections\n")
    :too_long => _ = Net.write(socket, "ERR bad line\n")
    :draining | :idle | :stopped(_) | :closed | :aborted => {}
  }
}
