// broker --listen HOST:PORT [--data DIR]
//
// Words household events as briefly as each listener can understand them. README.md has the
// protocol.
import cli
import net
import system
import tasks
import server/listener
import server/saved_state
import ./audience
import ./household { database }
import ./talk

data Options is cli.Cli {
  listen: net.Address,  // where appliances and listeners connect
  data: cli.File?,      // the folder that holds the household's things (data by default)
}

fn serve(address: net.Address) {
  has_listened = listener.serve(
    address.host,
    address.port,
    talk.options,
    port => Console.line("listening on {address.line_with_port(port)}"),
    connection => talk.handle_connection(edit connection),
    talk.send_goodbye,
  )
  if not has_listened { tasks.quit(1) }
}

pub fn main() {
  system.private_file_modes()  // so that this machine's other users can't read what it saves
  options = cli.read<Options>("broker")
  data: Path = options.data?.path() else "data"
  with saved_state.Store = database.open_in(data, saved_state.Options {}),
      audience.Shared = audience.new() {
    database.upkeep().run(() => serve(options.listen))
  }
}
