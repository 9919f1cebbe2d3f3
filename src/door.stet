// Accepts new clients, and stamps what they sent before they were let in. A client's first command
// can wait in the system's queue while a later STOP is carried out. See stamp.stet.
import net
import tasks
import ./shared_crane { is_outdated, stamp_now }
import ./stamp { Stamp, recounted }

pub shared port Door = Arrivals { queue_stamp, find_queue_empty, admit, take_stamp }

pub type Arrivals {
  queued: Stamp,                             // for the clients that haven't been accepted yet
  admitted: List<(net.ConnId, Stamp)> = [],  // those that have, until their sessions begin
}

pub fn Arrivals.new(now: Stamp) -> Arrivals { Arrivals { queued: now } }

fn Arrivals.queue_stamp(self) -> Stamp { @queued }

fn Arrivals.find_queue_empty(edit self, now: Stamp) { @queued = now }

fn Arrivals.admit(edit self, client: net.ConnId) {
  @admitted.retain(((other, _)) => Net.is_open(other))  // A full server turns some away.
  @admitted.push((client, @queued.after_wait()))
}

fn Arrivals.take_stamp(edit self, client: net.ConnId) -> Stamp? {
  at = try @admitted.find_where(((other, _)) => other == client)
  @admitted.remove(at).1
}

// The queue can't be peeked at, so only an accept that times out shows that it's empty. That looks
// before it gives up, however little time it has, where one that's canceled may not have looked.
pub fn accept(socket: net.Conn) -> Net.accept {
  loop {
    before = stamp_now()
    outcome = if before.has_counts_of(Door.queue_stamp()) {
      tasks.cancel_on_wake(recounted, () => Net.accept(socket))
    } else {
      tasks.limit_waits(1us, () => Net.accept(socket))
    }

    if outcome is :ok(client) { Door.admit(client.id()) }
    if outcome is :ok(_) | :closed or tasks.is_canceled() { return outcome }
    if outcome is :timed_out { Door.find_queue_empty(before) }
  }
}

// Returns the stamp for what the client sent before its session began.
pub fn begin_session(client: net.ConnId) -> Stamp {
  arrived = Door.take_stamp(client) else panic("a client didn't come through the door")

  // An accept takes a millisecond or two to time out. A client that tried again at once, each time
  // on a new connection, would never let it, and would be refused for as long as it kept that up.
  if is_outdated(Door.queue_stamp()) { _ = tasks.sleep(3ms) }
  arrived
}
