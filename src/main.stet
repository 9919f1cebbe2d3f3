// A simulated overhead crane, which carries sculptures across an exhibition hall.
import cli
import net
import serving
import shared_state
import server/listener
import ./commands
import ./crane { Crane }
import ./door { Arrivals, Door }
import ./hall { BridgeHeight, Hall, Kg, Span }
import ./shared_crane { Shared, stamp_now }
import ./talk

data Options is cli.Cli {
  listen: net.Address,           // where clients connect
  length: Span = 60_000,         // of the hall along x, in mm
  width: Span = 40_000,          // of the hall along y, in mm
  height: BridgeHeight = 9_000,  // of the bridge above the floor, in mm
  capacity: Kg = 5_000,          // the heaviest load, in kg
}

// Nothing starts the crane or resets it but a command whose turn has come.
claim never uses Crane.follow except [commands.run_command]
claim never uses Crane.follow_list except [commands.run_command]
claim never uses Crane.jog_toward except [commands.run_command]
claim never uses Crane.lift except [commands.run_command]
claim never uses Crane.lower except [commands.run_command]
claim never uses Crane.reset except [commands.run_command]

// Nor does anything else remap a thing.
claim never uses Crane.remap except [commands.run_command]

// The exit code is 2 for a bad option, and 1 for any other failure.
fn main() {
  Options { listen: address, length, width, height, capacity } = cli.read<Options>("crane")
  crane = Crane.new(Hall.new(length, width, height), capacity, Clock.monotonic())
  _serving = serving.begin()  // From here on, SIGTERM shuts down cleanly.
  with Shared = shared_state.new(crane) {
    with Door = Arrivals.new(stamp_now()) {
      socket = net.listen(address.host, address.port)
      port = LocalPort.of_conn(socket) else address.port.number()
      Console.line("listening on {address.line_with_port(port)}")
      listener.serve_on(
        socket,
        talk.options,
        () => door.accept(socket),
        connection => talk.handle_connection(edit connection),
        talk.send_goodbye,
        background: shared_crane.keep_time,
      )
    }
  }
}
