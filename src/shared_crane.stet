// The one crane that all connections share, and its clock.
import shared_state { SharedState }
import tasks
import ./crane { Crane }
import ./stamp { Stamp, recounted }

pub shared port Shared = SharedState<Crane>

// Brings the simulation up to the present, and then acts on the crane, all in one change. So a jog
// ends on time however late any task runs.
pub fn operate<R: Owned, E>(action: pure fn(edit Crane) -> R fails E) -> R fails E {
  shared_state.change(Shared, (crane, tx) => {
    before = stamp_of(crane, Clock.monotonic())
    crane.advance_to(before.time)
    outcome = action(edit crane)
    if stamp_of(crane, before.time) != before { tx.wake_all(recounted) }
    outcome
  })
}

// Keeps the simulation from falling far behind while there are no commands.
pub fn keep_time() {
  while tasks.sleep(1s) is :woke {
    operate(_ => {})
  }
}

pub fn stamp_now() -> Stamp {
  time = Clock.monotonic()
  shared_state.read(Shared, crane => stamp_of(crane, time))
}

// Whether there has been a STOP or a freeing since the stamp.
pub fn is_outdated(stamp: Stamp) -> Bool { not stamp_now().has_counts_of(stamp) }

fn stamp_of(crane: Crane, time: MonotonicTime) -> Stamp {
  Stamp { time, stop_count: crane.stop_count, free_count: crane.free_count }
}
