// Handles one connection: it reads each line, carries out the command, and sends the reply.
import net
import shared_state { SharedState }
import tasks
import server/listener
import ./hall { Hall }
import ./protocol { Command }
import ./refusal { Refusal }

const max_line_size = 256

pub const options: listener.Options = listener.Options {
  shutdown_timeout: 4s,
  limits: tasks.Limits { cpu: :per_slice(10s), memory: 16 << 20 },
  files_per_connection: 0,
}

pub shared port Shared = SharedState<Hall>

pub fn handle_connection(edit connection: listener.Connection) {
  loop {
    connection.mark_idle()  // A shutdown doesn't wait for a connection that is between requests.
    line = connection.read_line(max_line_size)

    // A bad line closes the connection. The client may be speaking some other protocol, and the
    // commands after it may rely on a wall that it was meant to map.
    command = protocol.parse_command(line) else return connection.send("ERR bad_command\n")
    reply = run_command(command) catch Refusal(refusal) { "ERR {refusal.words()}" }
    connection.send("{reply}\n")
  }
}

fn run_command(command: Command) -> Text {
  match command {
    :add(thing) => shared_state.change(Shared, (hall, _) => hall.add(thing))
    :remove(name) => shared_state.change(Shared, (hall, _) => hall.remove(name))
  }

  "OK"
}

// The listener calls this whenever a connection ends, unless handle_connection returned normally.
pub fn send_goodbye(socket: net.Conn, reason: listener.EndReason) {
  match reason {
    :full => _ = Net.write(socket, "ERR server_full\n")
    :too_long => _ = Net.write(socket, "ERR bad_command\n")
    :draining | :idle | :stopped(_) | :closed | :aborted => {}
  }
}
