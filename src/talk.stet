// Handles one connection. A write gets its reply only once it's safely on disk, and a read sees
// only what's on disk.
import error
import net
import server/listener
import server/rules
import ./directory
import ./protocol
import ./refusal { Refusal }
import ./state { database, State }

const max_line_size = 4_096

pub const options: listener.Options = listener.Options {
  request_read_timeout: 30s,
  shutdown_timeout: 10s,
}

pub fn handle_connection(edit connection: listener.Connection) {
  loop {
    connection.mark_idle()  // A shutdown doesn't wait for a connection that is between requests.
    line = connection.read_line(max_line_size)
    reply = respond(protocol.parse(line)) catch e {
      match e {
        Refusal(refusal) => {
          // The client may be speaking another protocol, so its later lines mustn't run.
          if refusal.reason is :command { return connection.send("{refusal.reply()}\n") }
          refusal.reply()
        }
        error.Error(failure) => {
          Log.line("can't save a change: {failure}")
          return connection.send("ERR down\n")
        }
      }
    }

    connection.send("{reply}\n")
  }
}

pub fn send_goodbye(socket: net.Conn, reason: listener.EndReason) {
  match reason {
    :full => _ = Net.write(socket, "ERR full connections\n")
    :too_long => _ = Net.write(socket, "ERR bad line\n")
    :draining | :idle | :stopped(_) | :closed | :aborted => {}
  }
}

fn respond(request: protocol.Request) -> Text {
  match request {
    :directory(each) => {
      change(state => directory.apply(edit state, each))
      "OK"
    }
  }
}

// Runs `apply` on a draft of the State, and waits until its edits are on disk. If it fails, they're
// discarded.
fn change<T: Copy + Owned>(apply: pure fn(edit State) -> T fails Refusal uses nothing) -> T {
  database.change(rules.no_caller(), (state, _) => apply(edit state))
}
