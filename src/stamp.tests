type Cause = own_stop | own_freeing | other_stop | other_freeing

// Counts the events as the crane would, and tells `own` of the client's.
fn count_events(edit now: Stamp, edit own: OwnEvents, causes: [Cause]) {
  for cause in causes {
    if cause is :own_stop | :other_stop { now.stop_count += 1 } else { now.free_count += 1 }
    if cause is :own_stop { own.add(:stop(now.stop_count)) }
    if cause is :own_freeing { own.add(:freeing(now.free_count)) }
  }
}

test "a line that waits is overtaken by anyone else's STOP, or if theirs was the last freeing" (
  before_arrival: List<Cause>,
  while_waiting: List<Cause>,
) {
  var now = Stamp { time: Clock.monotonic(), stop_count: 0, free_count: 0 }, own = OwnEvents.new()
  count_events(edit now, edit own, before_arrival)
  arrived = now
  count_events(edit now, edit own, while_waiting)

  sent = own.put_before(arrived)
  last_freeing = while_waiting.last_where(cause => cause is :own_freeing | :other_freeing)
  expect (sent.stop_count != now.stop_count) == while_waiting.has(:other_stop)
  expect (sent.free_count < now.free_count) == (last_freeing == :other_freeing)
}
