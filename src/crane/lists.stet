// Following a list, as two jobs for each sculpture: one fetches it, and one hauls it.
part of crane

// Begins a list that was planned for these orders from `seen`, an earlier copy of this crane.
pub fn Crane.follow_list(edit self, orders: Orders, carries: [Carry], seen: Crane) {
  require if carries.first() is some(first) { first.begins_at(seen.hook, seen.load) }
  claim if seen.stop_count != old @stop_count { fails }
  claim if succeeds {
    carry.are_for(carries, orders, @hall) and @carries() == carries
  }

  claim if succeeds and carries.size > 0 { not @is_stopped() } else { identical(self, old self) }

  @check_list(orders, carries, seen)
  first = carries.first() else return

  // allow(slow-guard): There are at most 20.
  @start(first.fetch else first.haul, :carry(carries))
}

// Fails if the list would be refused.
pub fn Crane.check_list(self, orders: Orders, carries: [Carry], seen: Crane) {
  claim if succeeds { carry.are_for(carries, orders, @hall) }
  claim if succeeds and carries.size > 0 { carries[0].has_way(@hall) }

  if seen.stop_count != @stop_count or seen.hook != @hook or seen.load != @load {
    fail Refusal.interrupted
  }

  @check_ready()
  left = carry.still_to_do(orders, @hall, @load, @capacity)
  carry.check_against_map(left, carries, @hall)
}

// What's left of the list that it's following, beginning with the current carry.
pub fn Crane.carries(self) -> [Carry] {
  if @errand is :carry(carries) { carries } else { [] }
}

// A carry's turn has come, and the map may have changed since it was planned.
fn Crane.begin_fetch(edit self, take carries: Carries) {
  proved require @job is none and @load is none and not @is_snagged
  proved require carries[0].fetch is some(route) and route[0].from == @hook

  fetch = carries[0].fetch else panic("a later carry has no way to its sculpture")
  @halt = carries[0].reason_to_halt(@hall)
  if @halt is none {
    @start(fetch, :carry(carries)) catch _ { @halt = :blocked }
  }
}

// It takes hold only if the whole haul can begin.
fn Crane.begin_haul(edit self, take carries: Carries) {
  proved require @job is none and @load is none and not @is_snagged
  proved require carries[0].grip() == @hook
  claim if @load is none {
    @job is none and @halt is not none
  } else {
    @holds_for((old carries)[0], old @hall) and @errand == :carry(old carries)
  }

  Carry { load, haul, .. } = carries[0]
  @halt = carries[0].reason_to_halt(@hall)
  if @halt is not none { return }

  var loaded = copy self
  {
    _ = loaded.take_hold(load.name)
    loaded.start(haul, :carry(carries))
  } catch _ {
    @halt = :lift_refused
    return
  }

  self = loaded
}

spec fn Crane.is_end_for(self, carry: Carry, point: Point) -> Bool {
  load = @load else return point == carry.grip()
  load == carry.load and point == carry.spot()
}

// If a list has taken hold of something since `earlier`, whether that's the sculpture that was
// planned for, with its route clear and room on its spot.
spec fn Crane.takes_hold_as_planned(self, earlier: Crane) -> Bool {
  :carry(carries) = earlier.errand else return true
  earlier.load is not none or @load is none or @holds_for(carries[0], earlier.hall)
}

spec fn Crane.holds_for(self, carry: Carry, before: Hall) -> Bool {
  @load == carry.load
    and (any thing in before.things { carry.load.stands_at(thing, carry.grip()) })
    and (every leg in carry.haul { is_clear_ahead(@hall, carry.load.body, leg, leg.from) })
    and has_room(@hall, carry.load.body, carry.spot(), :to_hang)
}
