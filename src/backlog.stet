// A connection's commands are carried out in order, so one can wait for seconds behind a GOTO. This
// keeps track of the input that's waiting, and stamps it, as stamp.stet explains.
import net
import server/listener { Connection, EndReason }
import ./carry { max_orders }
import ./pendulum { tick }
import ./protocol
import ./shared_crane { is_outdated, stamp_now }
import ./stamp { Event, OwnEvents, Stamp, recounted }

const max_line_size = 256
const max_list_size = max_orders * max_line_size
const max_read_ahead = 64 << 10     // Any more input waits in the socket.
const least_socket_size = 32 << 10  // A system may hold no more than this.

pub type Backlog {
  lines: Deque<Stamp> = Deque(),  // for each whole line that has been read from the socket
  unread: Stamp,                  // for what's still in the socket
  was_full: Bool = false,         // whether the socket may have been, since then
  own_events: OwnEvents = OwnEvents.new(),
  pub readonly next_look: MonotonicTime,
  pub readonly ahead: Sighting = Sighting {},
}

// What was waiting when the backlog last looked ahead.
pub data Sighting {
  has_jog: Bool = false,
  has_stop: Bool = false,
  is_current: Bool = false,  // whether no line has been taken since
}

pub fn Backlog.new(arrived: Stamp) -> Backlog {
  Backlog { unread: arrived, next_look: arrived.time + tick }
}

// Whether the next line can be had without looking at the socket.
pub fn Backlog.has_line(self) -> Bool { not @lines.is_empty() }

// Returns the next line and its stamp. Unless it `may_wait`, it fails once there are no more.
pub fn Backlog.next_line(
  edit self,
  edit connection: Connection,
  may_wait: Bool,
) -> (List<u8>, Stamp) {
  line = @gather_line(edit connection, may_wait)
    else read_command(edit connection, (open, max_size) => open.read_line(max_size))
  @ahead.is_current = false
  arrived = @lines.pop_front() else panic("a line has no stamp")
  (line, @own_events.put_before(arrived))
}

// Call this once the line has been carried out, with the STOP or the freeing that it came to.
pub fn Backlog.finish_line(edit self, connection: Connection, event: Event?) {
  if event is some(own) { @own_events.add(own) }
  if event is some(:stop(_)) { @ahead.has_stop = false }
  @restamp_socket(connection, stamp_now())
}

// Looks for a JOG or a STOP in what has arrived. It consumes nothing, and never waits for more.
pub fn Backlog.look_ahead(edit self, edit connection: Connection) {
  now = stamp_now()
  @next_look = now.time + tick
  size = connection.buffered_size()
  if size < max_read_ahead and has_unread(connection) {
    @read_more(edit connection) catch _ {}  // The end of the connection is for next_line to report.
  }

  @restamp_socket(connection, now)
  if @ahead.is_current and connection.buffered_size() == size { return }
  @ahead = Sighting {
    has_jog: protocol.has_jog(connection.buffered()),
    has_stop: protocol.has_stop(connection.buffered()),
    is_current: true,
  }
}

// ## Stamping

fn Backlog.stamp_lines(edit self, input: [u8]) {
  for _ in 0..input.count(byte => byte == '\n') { @lines.push_back(@unread) }
}

// If the socket is empty, whatever comes from it was sent after now. But one that has been full may
// be empty only until the client's machine sends what it held back, so that's given some time.
fn Backlog.restamp_socket(edit self, connection: Connection, now: Stamp) {
  @was_full = @was_full or connection.buffered_size() >= least_socket_size
  if (@was_full and @has_line()) or has_unread(connection) { return }
  @unread = now
  @was_full = false
}

// Nothing was waiting at `quiet`, so all the input since then has that stamp, and what was seen
// ahead before then is out of date.
fn Backlog.restamp_after_wait(edit self, connection: Connection, quiet: Stamp, took_line: Bool) {
  @unread = quiet.after_wait()
  @was_full = false
  @next_look = @unread.time + tick
  @ahead = Sighting {}
  @lines = Deque()  // This gives back the memory that a flood took.
  if took_line { @lines.push_back(@unread) }
  @stamp_lines(connection.buffered())
}

// ## Reading

// Gets input until a whole line has been stamped, or there's more than any line may have. The line
// is still in the buffer, unless a wait took it, and then it's returned.
fn Backlog.gather_line(edit self, edit connection: Connection, may_wait: Bool) -> List<u8>? {
  idle_end = Clock.monotonic() + connection.idle_timeout
  while not @has_line() and connection.buffered_size() <= max_list_size + "\r".size {
    now = stamp_now()  // It has to be from before the socket is found empty.
    if has_unread(connection) {
      @read_more(edit connection)
    } else if may_wait {
      line = wait_for_input(edit connection, idle_end, now)
      @restamp_after_wait(connection, now, took_line: line is not none)
      if line is not none { return line }
    } else {
      fail EndReason.aborted
    }
  }

  none
}

fn Backlog.read_more(edit self, edit connection: Connection) {
  size = connection.buffered_size()
  connection.fill_buffer() catch reason {
    @stamp_lines(connection.buffered()[size..])  // A read that's canceled may still add input.
    fail reason
  }

  @stamp_lines(connection.buffered()[size..])
}

// What came before a reset can still be read.
fn has_unread(connection: Connection) -> Bool { Net.peek(connection.socket) is not :quiet }

// Returns once there's input, or a STOP or a freeing has come since `quiet`, with the line if this
// took one. A full server may end the wait for the rest of a line, but never a silent spotter's.
fn wait_for_input(edit connection: Connection, idle_end: MonotonicTime, quiet: Stamp) -> List<u8>? {
  if connection.buffered_size() > 0 {
    return read_command(
      edit connection,
      (open, max_size) => open.read_line_or(max_size, recounted, () => is_outdated(quiet)),
    )
  }

  time_left = idle_end - Clock.monotonic()
  if connection.wait_for_input_or(recounted, time_left, () => is_outdated(quiet)) is :timed_out {
    fail EndReason.idle
  }

  none
}

// `read` is given the most bytes that the line may have.
fn read_command<R>(
  edit connection: Connection,
  read: fn(edit Connection, Int) -> R fails EndReason,
) -> R {
  read(edit connection, max_line_size) catch :too_long {
    is_list = protocol.begins_list(connection.buffered()[..max_line_size])
    if is_list { read(edit connection, max_list_size) } else { fail EndReason.too_long }
  }
}
