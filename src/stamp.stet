// Nothing that reached the server before a STOP starts the crane after it, and no RESET ends a snag
// that was freed after it arrived. This is how those two rules are kept.
//
// A command can wait for seconds before its turn, and nothing says just when it arrived. So it's
// stamped with the last moment at which it's known not to have arrived. A stamp that's too old only
// gets a command refused, where one that's too new would let it undo a STOP.
//
// 1. `door` stamps a new client with the last moment at which nobody was waiting to be accepted.
// 2. `backlog` begins with that stamp, and takes a newer one whenever it finds the socket empty.
//    Each line gets the stamp that the socket had when the line's end was read.
// 3. `shared_crane` wakes `recounted` at each STOP or freeing. The door and each backlog that's
//    waiting for input then look again, so a command that's sent afterwards isn't refused.
// 4. `talk` takes the lines in turn, and tells the backlog when each is finished. A line comes
//    after its own client's earlier commands, however long they both waited, so `OwnEvents` brings
//    its stamp up to date with those.
// 5. `commands` compares the stamp with the crane's counts, in the same change that acts on it.
import tasks

// What's known to have come before a command: a moment, the crane's first `stop_count` STOPs, and
// its first `free_count` freeings of a snag.
pub data Stamp { time: MonotonicTime, stop_count: Int, free_count: Int }

pub const recounted = tasks.Notify.new()

pub fn Stamp.has_counts_of(self, other: Stamp) -> Bool {
  Stamp { ..self, time: other.time } == other
}

// For input that has just ended a wait. On a busy server, that may have been there for a while, and
// the counts have to allow for it. A JOG's 500 ms count from now.
pub fn Stamp.after_wait(self) -> Stamp { Stamp { ..self, time: Clock.monotonic() } }

// A STOP or a freeing, with what that brought the crane's count to.
pub type Event = stop(count: Int) | freeing(count: Int)

// The latest events that one client caused.
pub type OwnEvents {
  // Each STOP that took the count from the first of these to the second was this client's.
  stops_from: Int = 0,
  stops_to: Int = 0,
  last_freeing: Int = 0,
}

pub fn OwnEvents.new() -> OwnEvents { OwnEvents {} }

pub fn OwnEvents.add(edit self, event: Event) {
  match event {
    :stop(count) => {
      if count != @stops_to + 1 { @stops_from = count - 1 }
      @stops_to = count
    }
    :freeing(count) => @last_freeing = count
  }
}

// Returns the stamp for a line that's behind these events. Any STOP of someone else's still counts
// against it, even if one of its own came later. A RESET only has to follow the last freeing.
pub fn OwnEvents.put_before(self, arrived: Stamp) -> Stamp {
  has_only_own_stops = @stops_from <= arrived.stop_count <= @stops_to
  Stamp {
    time: arrived.time,
    stop_count: if has_only_own_stops { @stops_to } else { arrived.stop_count },
    free_count: max(arrived.free_count, @last_freeing),
  }
}
