// A simulated overhead crane, which carries sculptures across an exhibition hall.
import cli
import net
import shared_state
import tasks
import server/listener
import ./hall { Hall }
import ./talk { Shared }

data Options is cli.Cli {
  listen: net.Address,  // where clients connect
}

// The exit code is 2 for a bad option, and 1 for any other failure.
fn main() {
  Options { listen: address } = cli.read<Options>("crane")
  with Shared = shared_state.new(Hall.new()) {
    has_listened = listener.serve(
      address.host,
      address.port,
      talk.options,
      port => Console.line("listening on {address.line_with_port(port)}"),
      connection => talk.handle_connection(edit connection),
      talk.send_goodbye,
    )
    if not has_listened { tasks.quit(1) }
  }
}
