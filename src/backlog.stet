// A connection's commands are carried out in order, so one can wait for seconds behind a GOTO. This
// keeps track of the input that's waiting, and of how long ago it may have been sent.
import net
import server/listener { Connection, EndReason }
import ./carry { max_orders }
import ./pendulum { tick }
import ./protocol
import ./shared_crane { stamp_now }
import ./stamp { Stamp, recounted }

const max_line_size = 256
const max_list_size = max_orders * max_line_size
const max_read_ahead = 64 << 10     // Any more input waits in the socket.
const least_socket_size = 32 << 10  // A system may hold no more than this.

// The stamps that are kept here leave out this client's own STOPs, since what's behind one of those
// was sent after it.
pub type Backlog {
  lines: Deque<Stamp> = Deque(),  // for each whole line that has been read from the socket
  unread: Stamp,                  // for what's still in the socket
  was_full: Bool = false,         // whether the socket may have been, since then
  own_stops: Int = 0,
  own_free_count: Int = 0,  // the count just after this client last freed a snag
  pub readonly next_look: MonotonicTime,
  pub readonly has_jog: Bool = false,  // when it last looked ahead
  pub readonly has_stop: Bool = false,
  is_scanned: Bool = false,  // whether those two are about just what's buffered now
}

pub fn Backlog.new(now: Stamp) -> Backlog { Backlog { unread: now, next_look: now.time + tick } }

// Whether the next line can be had without looking at the socket.
pub fn Backlog.has_line(self) -> Bool { not @lines.is_empty() }

// What came before a reset can still be read.
fn has_unread(connection: Connection) -> Bool { Net.peek(connection.socket) is not :quiet }

// `read` is given the most bytes that the line may have.
fn read_command<R>(
  edit connection: Connection,
  read: fn(edit Connection, Int) -> R fails EndReason,
) -> R {
  read(edit connection, max_line_size) catch :too_long {
    is_list = protocol.begins_list(connection.buffered()[..max_line_size])
    if is_list { read(edit connection, max_list_size) } else { fail EndReason.too_long }
  }
}

// Returns once there's input or `is_outdated` is true, with the line if this read one. A full
// server may end the wait for the rest of a line, but never a silent spotter's.
fn wait_for_input(
  edit connection: Connection,
  idle_end: MonotonicTime,
  is_outdated: concurrent nonblocking fn() -> Bool,
) -> List<u8>? {
  if connection.buffered_size() > 0 {
    return read_command(
      edit connection,
      (open, max_size) => open.read_line_or(max_size, recounted, is_outdated),
    )
  }

  time_left = idle_end - Clock.monotonic()
  if connection.wait_for_input_or(recounted, time_left, is_outdated) is :timed_out {
    fail EndReason.idle
  }

  none
}

fn Backlog.stamp_lines(edit self, input: [u8]) {
  for _ in 0..input.count(byte => byte == '\n') { @lines.push_back(@unread) }
}

fn Backlog.read_more(edit self, edit connection: Connection) {
  size = connection.buffered_size()
  connection.fill_buffer() catch reason {
    @stamp_lines(connection.buffered()[size..])  // A read that's canceled may still add input.
    fail reason
  }

  @stamp_lines(connection.buffered()[size..])
}

// Returns the next line, and the earliest that its end can have arrived. Unless it `may_wait`, it
// fails once there are no more.
pub fn Backlog.read_line(
  edit self,
  edit connection: Connection,
  may_wait: Bool,
) -> (List<u8>, Stamp) {
  idle_end = Clock.monotonic() + connection.idle_timeout
  while @lines.is_empty() and connection.buffered_size() <= max_list_size + "\r".size {
    before = stamp_now()
    if has_unread(connection) {
      @read_more(edit connection)
      continue
    }

    if not may_wait { fail EndReason.aborted }
    awaited = wait_for_input(edit connection, idle_end, () => not stamp_now().has_counts_of(before))
    self = Backlog.new(before.after_wait())
    @stamp_lines(connection.buffered())
    if awaited is some(line) { return (line, @unread) }
  }

  line = read_command(edit connection, (open, max_size) => open.read_line(max_size))
  @is_scanned = false
  sent = @lines.pop_front() else panic("a line has no stamp")
  stop_count = sent.stop_count + @own_stops
  (line, Stamp { ..sent, stop_count, free_count: max(sent.free_count, @own_free_count) })
}

// If the socket is empty, whatever comes from it was sent after now. But one that has been full may
// be empty only until the client's machine sends what it held back, so that's given some time.
pub fn Backlog.check_socket(edit self, connection: Connection, now: Stamp) {
  @was_full = @was_full or connection.buffered_size() >= least_socket_size
  if (@was_full and not @lines.is_empty()) or has_unread(connection) { return }
  @unread = Stamp { ..now, stop_count: now.stop_count - @own_stops }
  @was_full = false
}

// Looks for a JOG or a STOP in what has arrived. It consumes nothing, and never waits for more.
pub fn Backlog.look_ahead(edit self, edit connection: Connection) {
  now = stamp_now()
  @next_look = now.time + tick
  size = connection.buffered_size()
  if size < max_read_ahead and has_unread(connection) {
    @read_more(edit connection) catch _ {}  // The end of the connection is for read_line to report.
  }

  @check_socket(connection, now)
  if @is_scanned and connection.buffered_size() == size { return }
  @has_jog = protocol.has_jog(connection.buffered())
  @has_stop = protocol.has_stop(connection.buffered())
  @is_scanned = true
}

pub fn Backlog.count_own_stop(edit self) {
  @has_stop = false
  @own_stops += 1
}

// What's behind the command that freed a snag counts as sent after that, however long both waited.
pub fn Backlog.count_own_freeing(edit self, now: Stamp) { @own_free_count = now.free_count }
