// A connection's commands are carried out in order, so one can wait for seconds behind a GOTO. This
// keeps track of the input that's waiting, and of how long ago it may have been sent.
import net
import server/listener { Connection }

// A moment, by how many STOP commands there had been.
pub data Stamp { stop_count: Int }

// Nothing says just when input arrived, so each stamp is the last moment at which it hadn't.
pub type Backlog {
  pub readonly buffered: Stamp,  // for the lines that have been read from the socket
  unread: Stamp,                 // for what's still in the socket
}

pub fn Backlog.new(now: Stamp) -> Backlog { Backlog { buffered: now, unread: now } }

fn has_line(connection: Connection) -> Bool { connection.buffered().has('\n') }

pub fn has_unread(connection: Connection) -> Bool { Net.peek(connection.socket) is :has_input }

pub fn is_caught_up(connection: Connection) -> Bool {
  not has_line(connection) and not has_unread(connection)
}

pub fn Backlog.update(edit self, connection: Connection, now: Stamp) {
  if not has_unread(connection) { @unread = now }
  if not has_line(connection) { @buffered = @unread }
}

// Whatever is behind a client's own STOP was sent after it.
pub fn Backlog.count_own_stop(edit self) {
  @buffered.stop_count += 1
  @unread.stop_count += 1
}
