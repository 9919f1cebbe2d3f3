// Handles one connection: it reads each line, carries out the command, and sends the reply.
import cores
import net
import tasks
import server/listener
import ./backlog { Backlog }
import ./carry { Orders }
import ./clearance { Body }
import ./crane { Crane }
import ./door
import ./geometry { Mm, Point }
import ./hall { Hall }
import ./jog { Direction }
import ./planner { Plan }
import ./protocol { Command }
import ./refusal { LoadRefusal, Refusal }
import ./replies { Replies }
import ./sequencer { Proposal }
import ./shared_crane { operate, stamp_now }
import ./stamp { Stamp }
import ./status

pub const options: listener.Options = listener.Options {
  idle_timeout: 12h,  // Spotters mostly just watch.
  read_timeout: 1m,   // This is for silence in the middle of a line.
  shutdown_timeout: 4s,
  limits: tasks.Limits { cpu: :per_slice(10s), memory: 128 << 20 },  // Planning counts too.
  files_per_connection: 0,
  queues_new_callers: false,  // A command that waited unread would pass for one sent after a STOP.
}

// Planning can take seconds on a full map.
pub port Planning {
  plan(hall: Hall, body: Body, from: Point, x: Mm, y: Mm) within forever
    -> found(Plan) | refused(Refusal)
}

default Planning = OtherThread {}

data OtherThread {}

OtherThread is Planning {
  fn plan(self, hall: Hall, body: Body, from: Point, x: Mm, y: Mm) -> Planning.plan {
    plan = cores.compute(() => planner.plan(hall, body, from, x, y)) catch refusal {
      return :refused(refusal)
    }

    :found(plan else return :canceled)
  }
}

pub fn handle_connection(edit connection: listener.Connection) {
  arrived = door.begin_session(connection.socket)
  var backlog = Backlog.new(arrived), replies = Replies.new()
  loop {
    if replies.is_full() or not backlog.has_line() {
      flush(edit replies, edit connection, edit backlog)
    }

    connection.mark_idle()  // A shutdown doesn't wait for a connection that is between requests.
    may_wait = not replies.is_client_gone
    (line, sent) = backlog.read_line(edit connection, may_wait) catch reason {
      replies.flush(connection.socket)
      fail reason
    }

    if Clock.monotonic() >= backlog.next_look { look_ahead(edit connection, edit backlog) }

    // A bad line closes the connection. The client may be speaking some other protocol, and the
    // commands after it may rely on a wall that it was meant to map.
    command = protocol.parse_command(line) else {
      replies.add("ERR bad_command")
      return replies.flush(connection.socket)
    }

    reply = match command {
      :go_to(_, _) | :carry(_) | :plan(_) if backlog.has_stop => refuse(:interrupted)
      :go_to(_, _) | :carry(_) | :plan(_) => {
        flush(edit replies, edit connection, edit backlog)  // Planning may take a while.
        (_, planned) = tasks.race(
          () => watch_backlog(edit connection, edit backlog, sent),
          () => reply_to(command, sent),
        )
        planned
      }
      :snag(_) => {
        before = stamp_now()
        answer = reply_to(command, sent)  // This never waits, so any change is its own.
        if stamp_now().free_count > before.free_count { backlog.count_own_freeing(stamp_now()) }
        answer
      }
      else => reply_to(command, sent)
    }

    if command is :stop { backlog.count_own_stop() }
    backlog.check_socket(connection, stamp_now())
    replies.add(reply)
  }
}

// This is done every tick while a connection is behind, be it with one slow command, many quick
// ones or unread replies. A JOG that's waiting counts as held until its turn, or the wait would
// pass for letting go.
fn look_ahead(edit connection: listener.Connection, edit backlog: Backlog) {
  claim never uses Crane.jog_toward

  backlog.look_ahead(edit connection)
  if backlog.has_jog { operate(crane => crane.hold_jog()) }
}

// Runs beside the planning, and cancels it by returning once a STOP has come or is waiting.
fn watch_backlog(edit connection: listener.Connection, edit backlog: Backlog, sent: Stamp) {
  claim never uses Crane.jog_toward

  while tasks.sleep(backlog.next_look - Clock.monotonic()) is :woke {
    look_ahead(edit connection, edit backlog)
    if backlog.has_stop or stamp_now().stop_count != sent.stop_count { return }
  }
}

// A client that's behind on its replies may still be holding a jog.
fn flush(edit replies: Replies, edit connection: listener.Connection, edit backlog: Backlog) {
  socket = connection.socket
  replies.flush(socket, () => {
    while tasks.sleep(backlog.next_look - Clock.monotonic()) is :woke {
      look_ahead(edit connection, edit backlog)
    }
  })
}

fn refuse(refusal: Refusal) -> Text { "ERR {refusal.words()}" }

fn reply_to(command: Command, sent: Stamp) -> Text {
  run_command(command, sent) catch failure {
    match failure {
      Refusal(refusal) => refuse(refusal)
      LoadRefusal(refusal) => "ERR {refusal.words()}"
      NoAnswer(_) => refuse(:interrupted)
    }
  }
}

fn run_command(command: Command, sent: Stamp) -> Text {
  // Only a JOG jogs and only a RESET ends a snag, and each counts from when it was sent.
  claim before Crane.jog_toward(_, direction, time) {
    command == :jog(direction) and time == sent.time
  }

  claim before Crane.reset(_, freed_before) {
    command is :reset and freed_before == sent.free_count
  }

  // A STOP that's answered has reached the controller.
  claim if command is :stop { succeeds and Crane.stop called }

  // Nothing that was sent before a STOP starts the crane after it.
  claim before Crane.jog_toward(crane, _, _) { crane.stop_count == sent.stop_count }
  claim before Crane.lift(crane, _) { crane.stop_count == sent.stop_count }
  claim before Crane.lower(crane) { crane.stop_count == sent.stop_count }
  claim before Crane.follow(_, _, seen) { seen.stop_count == sent.stop_count }
  claim before Crane.follow_list(_, _, _, seen) { seen.stop_count == sent.stop_count }

  // Only a CARRY begins a list, and never a PLAN.
  claim before Crane.follow_list(_, orders, _, _) { command == :carry(orders) }

  // Only a REMAP replaces a thing, and never by taking it off the map and putting it back.
  claim before Crane.remap(_, thing) { command == :remap(thing) }
  claim if command is :remap(_) { Crane.remove never called and Crane.add never called }

  match command {
    :add(thing) | :remap(thing) => {
      is_too_close = operate(crane => {
        if command is :add(_) { crane.add(thing) } else { crane.remap(thing) }
        thing.shape is :occupied(area) and crane.is_too_close_to(area)
      })

      if is_too_close { return "OK too_close" }
    }
    :remove(name) => operate(crane => crane.remove(name))
    :go_to(x, y) => return "OK {go_to(x, y, sent)}"
    :jog(direction) => jog_toward(direction, sent)
    :lift(name) => operate(crane => {
      check_no_stop_since(sent, crane)
      crane.lift(name)
    })
    :lower => operate(crane => {
      check_no_stop_since(sent, crane)
      crane.lower()
    })
    :carry(orders) => return "OK {carry_list(orders, sent, is_trial: false)}"
    :plan(orders) => return "OK {carry_list(orders, sent, is_trial: true)}"
    :stop => operate(crane => crane.stop())
    :snag(pull) => operate(crane => crane.simulate_pull(pull))
    :reset => operate(crane => crane.reset(sent.free_count))
    :poll => return "OK {operate(crane => status.describe(crane))}"
  }

  "OK"
}

fn check_no_stop_since(sent: Stamp, crane: Crane) {
  if crane.stop_count != sent.stop_count { fail Refusal.interrupted }
}

// A refused JOG still counts as holding. A change that fails is dropped, so this one returns its
// refusal instead.
fn jog_toward(direction: Direction, sent: Stamp) {
  outcome: Refusal? = operate(crane => {
    crane.hold_jog()
    {
      crane.check_may_jog()
      check_no_stop_since(sent, crane)
      crane.jog_toward(direction, sent.time)
    } catch refusal {
      return refusal
    }

    none
  })

  if outcome is some(refusal) { fail refusal }
}

// Routes are planned from a copy of the crane, on another thread, so that a STOP never waits for
// the planner.
fn copy_ready_crane(sent: Stamp) -> Crane {
  operate(crane => {
    check_no_stop_since(sent, crane)
    crane.check_ready()
    copy crane
  })
}

fn find_route(hall: Hall, body: Body, from: Point, x: Mm, y: Mm) -> Plan {
  match Planning.plan(hall, body, from, x, y) {
    :found(plan) => plan
    :refused(refusal) => fail refusal
    :canceled | :timed_out | :malformed => fail NoAnswer {}
  }
}

fn go_to(x: Mm, y: Mm, sent: Stamp) -> Text {
  seen = copy_ready_crane(sent)
  plan = find_route(seen.hall, seen.body(), seen.hook, x, y)
  operate(crane => crane.follow(plan.legs(), seen))
  "z={plan.height} {seconds_field(plan.duration(seen.hall, seen.body()))} {route_field(plan)}"
}

// Each route is planned by a call of its own, since a whole list could take more time than a
// connection may use at one go.
fn carry_list(orders: Orders, sent: Stamp, is_trial: Bool) -> Text {
  seen = copy_ready_crane(sent)
  proposals = sequencer.plan(seen, orders, find_route)
  carries = proposals.map(proposal => proposal.carry)
  if is_trial {
    operate(crane => crane.check_list(orders, carries, seen))
  } else {
    operate(crane => crane.follow_list(orders, carries, seen))
  }

  var time = 0s, travels = ""
  for Proposal { carry, travel } in proposals {
    time += carry.duration(seen.hall)
    travels.add(" load={carry.load.name} z={travel.height} {route_field(travel)}")
  }

  "{seconds_field(time)}{travels}"
}

fn seconds_field(time: Duration) -> Text { "seconds={time.float_seconds().to_fixed(1)}" }

fn route_field(plan: Plan) -> Text { "route={plan.stops.map(((x, y)) => "{x},{y}").join(";")}" }

// The listener calls this whenever a connection ends, unless handle_connection returned normally.
pub fn send_goodbye(socket: net.Conn, reason: listener.EndReason) {
  match reason {
    :full => _ = Net.write(socket, "ERR server_full\n")
    :too_long => _ = Net.write(socket, "ERR bad_command\n")
    :draining | :idle | :stopped(_) | :closed | :aborted => {}
  }
}
