// awake --listen HOST:PORT [--data DIR]
//
// Collects test phones' wake requests and transmissions, and divides the battery drain among their
// apps. README.md describes the protocol.
import cli
import net
import system
import tasks
import server/listener
import server/saved_state
import server/saved_state_disk
import ./runs
import ./state { database }
import ./talk

data Options is cli.Cli {
  listen: net.Address,  // where phones and the platform team connect
  data: cli.File?,      // the folder that holds the models and the runs (data by default)
}

fn run_listener(address: net.Address) {
  has_listened = listener.serve(
    address.host,
    address.port,
    talk.options,
    port => Console.line("listening on {address.line_with_port(port)}"),
    connection => talk.handle_connection(edit connection),
    talk.send_goodbye,
    background: runs.sweep_leftovers,
  )
  if not has_listened { tasks.quit(1) }
}

fn serve(options: Options) {
  data: Path = options.data?.path() else "data"
  with saved_state.Store = saved_state_disk.open_in(database, data) {
    database.upkeep().run(() => run_listener(options.listen))
  }
}

// The exit code is 2 for a bad option, 3 if the data is in use, 4 if it's damaged, and 1 for any
// other failure.
fn main() {
  system.private_file_modes()  // so that this machine's other users can't read what it saves
  serve(cli.read<Options>("awake"))
}
