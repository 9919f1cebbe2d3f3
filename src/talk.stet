// Handles one connection: it reads each line, carries out the command, and sends the reply.
// stamp.stet explains how a command that waits here is kept from undoing a STOP.
import net
import tasks
import server/listener
import ./backlog { Backlog }
import ./commands { Answer }
import ./crane { Crane }
import ./door
import ./protocol { Command }
import ./replies { Replies }
import ./shared_crane { operate, stamp_now }
import ./stamp { Stamp }
import ./wording

pub const options: listener.Options = listener.Options {
  idle_timeout: 12h,  // Spotters mostly just watch.
  read_timeout: 1m,   // This is for silence in the middle of a line.
  shutdown_timeout: 4s,
  limits: tasks.Limits { cpu: :per_slice(10s), memory: 128 << 20 },  // Planning counts too.
  files_per_connection: 0,
  queues_new_callers: false,  // A command that waited unread would pass for one sent after a STOP.
}

pub fn handle_connection(edit connection: listener.Connection) {
  arrived = door.begin_session(connection.socket)
  var backlog = Backlog.new(arrived), replies = Replies.new()
  loop {
    if replies.is_full() or not backlog.has_line() {
      flush(edit replies, edit connection, edit backlog)
    }

    connection.mark_idle()  // A shutdown doesn't wait for a connection that is between requests.
    may_wait = not replies.is_client_gone
    (line, sent) = backlog.next_line(edit connection, may_wait) catch reason {
      replies.flush(connection.socket)
      fail reason
    }

    if Clock.monotonic() >= backlog.next_look { look_ahead(edit connection, edit backlog) }

    // A bad line closes the connection. The client may be speaking some other protocol, and the
    // commands after it may rely on a wall that it was meant to map.
    command = protocol.parse_command(line) else {
      replies.add(wording.bad_command)
      return replies.flush(connection.socket)
    }

    answer = if command is :go_to(_, _) | :carry(_) | :plan(_) {
      plan_and_carry_out(command, sent, edit replies, edit connection, edit backlog)
    } else {
      commands.carry_out(command, sent)
    }

    backlog.finish_line(connection, answer.event())
    replies.add(wording.reply_for(answer))
  }
}

// Planning may take a while, so the earlier replies are sent first, and a STOP ends it.
fn plan_and_carry_out(
  command: Command,
  sent: Stamp,
  edit replies: Replies,
  edit connection: listener.Connection,
  edit backlog: Backlog,
) -> Answer {
  if backlog.ahead.has_stop { return :refused(:interrupted) }
  flush(edit replies, edit connection, edit backlog)
  (_, answer) = tasks.race(
    () => watch_backlog(edit connection, edit backlog, sent),
    () => commands.carry_out(command, sent),
  )
  answer
}

// This is done every tick while a connection is behind, be it with one slow command, many quick
// ones or unread replies. A JOG that's waiting counts as held until its turn, or the wait would
// pass for letting go.
fn look_ahead(edit connection: listener.Connection, edit backlog: Backlog) {
  claim never uses Crane.jog_toward

  backlog.look_ahead(edit connection)
  if backlog.ahead.has_jog { operate(crane => crane.hold_jog()) }
}

// Runs beside the planning, and cancels it by returning once a STOP has come or is waiting.
fn watch_backlog(edit connection: listener.Connection, edit backlog: Backlog, sent: Stamp) {
  claim never uses Crane.jog_toward

  while tasks.sleep(backlog.next_look - Clock.monotonic()) is :woke {
    look_ahead(edit connection, edit backlog)
    if backlog.ahead.has_stop or stamp_now().stop_count != sent.stop_count { return }
  }
}

// A client that's behind on its replies may still be holding a jog.
fn flush(edit replies: Replies, edit connection: listener.Connection, edit backlog: Backlog) {
  socket = connection.socket
  replies.flush(socket, () => {
    while tasks.sleep(backlog.next_look - Clock.monotonic()) is :woke {
      look_ahead(edit connection, edit backlog)
    }
  })
}

// The listener calls this whenever a connection ends, unless handle_connection returned normally.
pub fn send_goodbye(socket: net.Conn, reason: listener.EndReason) {
  match reason {
    :full => _ = Net.write(socket, "{wording.server_full}\n")
    :too_long => _ = Net.write(socket, "{wording.bad_command}\n")
    :draining | :idle | :stopped(_) | :closed | :aborted => {}
  }
}
