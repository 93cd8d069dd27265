// PLANNERS=name:token,… moves --listen HOST:PORT [--data DIR] [--zone NAME]
//
// A desk directory server that plans office moves. README.md describes its protocol.
import cli
import net
import system
import tasks
import tzdata
import server/config
import server/listener
import server/saved_state
import ./state { database }
import ./talk

// The largest amendment writes about 70 MB, which is over the store's default. It takes back 20,000
// people's seats, and books 30,000 moves for 20,000 others.
const max_change_bytes = 128 << 20

data Options is cli.Cli {
  listen: net.Address,  // where clients connect
  data: cli.File?,      // the folder that holds the directory (data by default)
  zone: Text = "UTC",   // the office's time zone, such as Europe/Berlin
}

fn run_listener(address: net.Address, settings: talk.Settings) {
  has_listened = listener.serve(
    address.host,
    address.port,
    talk.options,
    port => Console.line("listening on {address.line_with_port(port)}"),
    connection => talk.handle_connection(edit connection, settings),
    talk.send_goodbye,
  )
  if not has_listened { tasks.quit(1) }
}

// The exit code is 2 for a bad setting, 3 if the data is in use, 4 if it's damaged, and 1 for any
// other failure.
fn main() {
  system.private_file_modes()  // so that this machine's other users can't read what it saves
  options = cli.read<Options>("moves")
  zone = tzdata.load(options.zone) else fail cli.invalid("moves", "--zone isn't a known time zone")
  settings = talk.Settings { planners: config.tokens_from_env("PLANNERS"), zone }
  data: Path = options.data?.path() else "data"
  with saved_state.Store = database.open_in(data, saved_state.Options { max_change_bytes }) {
    database.upkeep().run(() => run_listener(options.listen, settings))
  }
}
