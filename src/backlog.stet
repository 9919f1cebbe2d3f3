// A connection's commands are carried out in order, so one can wait for seconds behind a GOTO. This
// keeps track of the input that's waiting, and of how long ago it may have been sent.
import net
import server/listener { Connection, EndReason }
import ./carry { max_orders }
import ./pendulum { tick }
import ./protocol

const max_line_size = 256
const max_list_size = max_orders * max_line_size
const max_read_ahead = 64 << 10  // Any more input waits in the socket.

// A moment, and how many STOP commands there had been by then, and how many snags had been freed.
pub data Stamp { time: MonotonicTime, stop_count: Int, free_count: Int }

// Nothing says just when input arrived, so each stamp is the last moment at which it hadn't. The
// stamps that are kept here leave out this client's own STOPs, since what's behind one of those was
// sent after it.
pub type Backlog {
  lines: Deque<Stamp> = Deque(),  // for each whole line that has been read from the socket
  unread: Stamp,                  // for what's still in the socket
  own_stops: Int = 0,
  own_free_count: Int = 0,  // the count just after this client last freed a snag
  pub readonly next_look: MonotonicTime,
  pub readonly has_jog: Bool = false,  // when it last looked ahead
  pub readonly has_stop: Bool = false,
  is_scanned: Bool = false,  // whether those two are about just what's buffered now
}

pub fn Backlog.new(now: Stamp) -> Backlog { Backlog { unread: now, next_look: now.time + tick } }

fn has_unread(connection: Connection) -> Bool { Net.peek(connection.socket) is :has_input }

// A full server would otherwise give away the place of a spotter who hasn't sent anything yet. It
// may still end a connection that stalls once a line has begun.
fn wait_for_command(edit connection: Connection) {
  policy = replace(edit connection.evict_when_full, :never)
  connection.fill_buffer()
  connection.evict_when_full = policy
}

fn read_command(edit connection: Connection) -> List<u8> {
  connection.read_line(max_line_size) catch :too_long {
    is_list = protocol.begins_list(connection.buffered()[..max_line_size])
    if is_list { connection.read_line(max_list_size) } else { fail EndReason.too_long }
  }
}

fn Backlog.stamp_lines(edit self, input: [u8]) {
  for _ in 0..input.count(byte => byte == '\n') { @lines.push_back(@unread) }
}

// Returns the next line, and the earliest that it can have been sent.
pub fn Backlog.read_line(
  edit self,
  edit connection: Connection,
  now: fn() -> Stamp,
) -> (List<u8>, Stamp) {
  is_caught_up = @lines.is_empty() and not has_unread(connection)
  if connection.buffered_size() == 0 { wait_for_command(edit connection) }
  line = read_command(edit connection)
  if is_caught_up { self = Backlog.new(now()) }
  @is_scanned = false
  sent = @lines.pop_front() else {
    @stamp_lines(connection.buffered())  // These came from the socket with it.
    @unread
  }

  stop_count = sent.stop_count + @own_stops
  (line, Stamp { ..sent, stop_count, free_count: max(sent.free_count, @own_free_count) })
}

// If the socket is empty, whatever comes from it was sent after now.
pub fn Backlog.check_socket(edit self, connection: Connection, now: Stamp) {
  if not has_unread(connection) {
    @unread = Stamp { ..now, stop_count: now.stop_count - @own_stops }
  }
}

// Looks for a JOG or a STOP in what has arrived. It consumes nothing, and never waits for more.
pub fn Backlog.look_ahead(edit self, edit connection: Connection, now: Stamp) {
  @next_look = now.time + tick
  size = connection.buffered_size()
  if size < max_read_ahead and has_unread(connection) {
    connection.fill_buffer() catch _ {}  // The end of the connection is for read_line to report.
    @stamp_lines(connection.buffered()[size..])
  }

  @check_socket(connection, now)
  if @is_scanned and connection.buffered_size() == size { return }
  @has_jog = protocol.has_jog(connection.buffered())
  @has_stop = protocol.has_stop(connection.buffered())
  @is_scanned = true
}

pub fn Backlog.count_own_stop(edit self) {
  @has_stop = false
  @own_stops += 1
}

// What's behind the command that freed a snag counts as sent after that, however long both waited.
pub fn Backlog.count_own_freeing(edit self, now: Stamp) { @own_free_count = now.free_count }
