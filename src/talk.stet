// Handles one connection: it reads each line, carries out the command, and sends the reply.
import cores
import net
import shared_state { SharedState }
import tasks
import server/listener
import ./crane { Crane }
import ./geometry { Mm }
import ./jog { Direction }
import ./pendulum { tick }
import ./planner { Plan }
import ./protocol { Command }
import ./refusal { Refusal }
import ./status

const max_line_size = 256
const max_read_ahead = 64 << 10  // Any more input waits in the socket while a route is planned.

pub const options: listener.Options = listener.Options {
  shutdown_timeout: 4s,
  limits: tasks.Limits { cpu: :per_slice(10s), memory: 128 << 20 },  // Planning counts too.
  files_per_connection: 0,
}

pub shared port Shared = SharedState<Crane>

// Planning can take seconds on a full map.
pub port Planning {
  plan(crane: Crane, x: Mm, y: Mm) within forever -> found(Plan) | refused(Refusal)
}

default Planning = OtherThread {}

data OtherThread {}

OtherThread is Planning {
  fn plan(self, crane: Crane, x: Mm, y: Mm) -> Planning.plan {
    plan = cores.compute(
      () => planner.plan(crane.hall, crane.body(), crane.hook, x, y)
    ) catch refusal {
      return :refused(refusal)
    }

    :found(plan else return :canceled)
  }
}

pub fn handle_connection(edit connection: listener.Connection) {
  loop {
    connection.mark_idle()  // A shutdown doesn't wait for a connection that is between requests.
    line = connection.read_line(max_line_size)

    // A bad line closes the connection. The client may be speaking some other protocol, and the
    // commands after it may rely on a wall that it was meant to map.
    command = protocol.parse_command(line) else return connection.send("ERR bad_command\n")
    reply = if command is :go_to(_, _) {
      connection.flush()  // Planning may take a while.
      tasks.cancel_when_with(
        edit connection,
        () => reply_to(command),
        (edit waiting) => hold_waiting_jog(edit waiting),
      )
    } else {
      reply_to(command)
    }

    connection.send("{reply}\n")
  }
}

// Runs until it's canceled. A JOG that's waiting behind a GOTO counts as held until its turn, or
// slow planning would pass for letting go.
fn hold_waiting_jog(edit connection: listener.Connection) {
  claim never uses Crane.jog_toward

  var has_jog = false
  while tasks.sleep(tick) is :woke {
    if not has_jog and connection.buffered_size() < max_read_ahead {
      // This never waits, and it leaves the end of the connection for read_line to report.
      if Net.peek(connection.socket) is :has_input {
        connection.fill_buffer() catch _ {}
      }

      has_jog = protocol.has_jog(connection.buffered())
    }

    if has_jog { operate(crane => crane.hold_jog()) }
  }
}

fn reply_to(command: Command) -> Text {
  run_command(command) catch Refusal(refusal) { "ERR {refusal.words()}" }
}

fn run_command(command: Command) -> Text {
  // Only a JOG jogs, and only a RESET ends a snag.
  claim before Crane.jog_toward(_, direction) { command == :jog(direction) }
  claim before Crane.reset(_) { command is :reset }

  // A STOP that's answered has reached the controller.
  claim if command is :stop { succeeds and Crane.stop called }

  match command {
    :add(thing) => operate(crane => crane.add(thing))
    :remove(name) => operate(crane => crane.remove(name))
    :go_to(x, y) => return "OK {go_to(x, y)}"
    :jog(direction) => jog_toward(direction)
    :lift(name) => operate(crane => crane.lift(name))
    :lower => operate(crane => crane.lower())
    :stop => operate(crane => crane.stop())
    :snag(pull) => operate(crane => crane.simulate_pull(pull))
    :reset => operate(crane => crane.reset())
    :poll => return "OK {operate(crane => status.describe(crane))}"
  }

  "OK"
}

// A refused JOG still counts as holding. A change that fails is dropped, so this one returns its
// refusal instead.
fn jog_toward(direction: Direction) {
  outcome: Refusal? = operate(crane => {
    crane.jog_toward(direction) catch refusal { return refusal }
    none
  })

  if outcome is some(refusal) { fail refusal }
}

// Plans from a copy of the crane, on another thread, so that a STOP never waits for the planner.
fn go_to(x: Mm, y: Mm) -> Text {
  seen = operate(crane => {
    crane.check_ready()
    copy crane
  })

  plan = match Planning.plan(seen, x, y) {
    :found(plan) => plan
    :refused(refusal) => fail refusal
    :canceled | :timed_out | :malformed => fail Refusal.interrupted
  }

  operate(crane => crane.follow(plan.legs(), seen))

  seconds = plan.duration(seen.hall, seen.body()).float_seconds()
  stops = plan.stops.map(((stop_x, stop_y)) => "{stop_x},{stop_y}")
  "z={plan.height} seconds={seconds.to_fixed(1)} route={stops.join(";")}"
}

// Brings the simulation up to the present, and then acts on the crane, all in one change. So a jog
// ends on time however late any task runs.
fn operate<R: Owned, E>(action: pure fn(edit Crane) -> R fails E) -> R fails E {
  shared_state.change(Shared, (crane, _) => {
    crane.advance_to(Clock.monotonic())
    action(edit crane)
  })
}

// Keeps the simulation from falling far behind while there are no commands.
pub fn keep_time() {
  while tasks.sleep(1s) is :woke {
    operate(_ => {})
  }
}

// The listener calls this whenever a connection ends, unless handle_connection returned normally.
pub fn send_goodbye(socket: net.Conn, reason: listener.EndReason) {
  match reason {
    :full => _ = Net.write(socket, "ERR server_full\n")
    :too_long => _ = Net.write(socket, "ERR bad_command\n")
    :draining | :idle | :stopped(_) | :closed | :aborted => {}
  }
}
