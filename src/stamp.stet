// Nothing says just when input arrived, so it's stamped with the last moment at which it hadn't.
import tasks

// A moment, and how many STOP commands there had been by then, and how many snags had been freed.
pub data Stamp { time: MonotonicTime, stop_count: Int, free_count: Int }

// This is woken whenever a count goes up. A task that's waiting for input then looks again, and if
// there's still none, it has a newer stamp for whatever comes.
pub const recounted = tasks.Notify.new()

pub fn Stamp.has_counts_of(self, other: Stamp) -> Bool {
  Stamp { ..self, time: other.time } == other
}

// For input that has just ended a wait. On a busy server, that may have been there for a while, and
// the counts have to allow for it. A JOG's 500 ms count from now.
pub fn Stamp.after_wait(self) -> Stamp { Stamp { ..self, time: Clock.monotonic() } }
