// The crane and its controller. Nothing here waits or reads a clock.
import ./carry { Carries, Carry, Orders, are_done_but, moves_only }
import ./clearance {
  Body, Need, empty_hook, has_room, is_clear_ahead, is_inside, is_safe, need_on, shortest_rope,
}
import ./geometry { Area, Leg, Point }
import ./hall { Hall, Kg, Name, Thing }
import ./job { Halt, Job }
import ./jog { Direction, can_jog, jog_timeout }
import ./jog_lock { JogLock }
import ./motion { Pace, is_within_half_swing }
import ./pendulum { Pendulum, Rig, RopeLength, tick }
import ./refusal { Refusal }
import ./rigging { Load, can_lift, is_set_down, is_taken_off, is_under }

// A force on the hook from something other than its load, in kg. It's negative if it bears the
// load up.
pub type Pull = Int where -1_000_000 <= it <= 1_000_000

// What a job is for.
type Errand =
  | idle  // There's no job.
  | go_to
  | jog(direction: Direction, last_heard: MonotonicTime)
  | pick_up(Name)  // A LIFT, until it takes hold.
  | raise          // The rest of a LIFT.
  | set_down
  | carry(Carries)  // The job fetches the first one's sculpture, or hauls it if it's on the hook.

pub type Crane {
  pub readonly hall: Hall,
  pub readonly capacity: Kg,
  pub readonly now: MonotonicTime,
  pub readonly hook: Point,  // where it would be with no sway
  pub readonly swing: Pendulum,
  pub readonly jog_lock: JogLock,
  pub readonly load: Load? = none,
  pub readonly job: Job? = none,
  pub readonly halt: Halt? = none,        // why the last job was cut short
  pub readonly stop_count: Int = 0,       // how many STOP commands there have been
  pub readonly free_count: Int = 0,       // how many times a snag has been freed
  pub readonly is_snagged: Bool = false,  // from when a snag is suspected until it's reset
  errand: Errand = :idle,
  pull: Pull = 0,  // Part of the simulation. The controller sees only the load cell.
}
  claim (@job is none) == (@errand is :idle)
  claim if @job is some(job) { job.motion.at == @hook }
  claim if @load is some(load) { load.weight <= @capacity }
  claim if @is_snagged and @job is some(job) { job.halt is not none }

  // The load has room where it is and everywhere that it's going, unless something was mapped in
  // its way, and then it's braking.
  claim if @job is some(job) and not job.is_obstructed { job.is_clear(@hall, @body()) }
  claim if @job is some(job) and not job.is_obstructed {
    has_room(@hall, @body(), @hook, need_on(job.motion.leg))
  }

  // A jog never lands the load on anything, whenever that was mapped.
  claim if @job is some(job) and not job.is_obstructed and @errand is :jog(:down, _) {
    has_room(@hall, @body(), job.motion.leg.to, :to_travel)
      and job.motion.leg.is_vertical()
      and job.motion.leg.to.z <= min(@hook.z, job.motion.leg.from.z)
      and job.later_legs.is_empty()
  }

  // A jog up does nothing but rise.
  claim if @job is some(job) and @errand is :jog(:up, _) {
    job.motion.leg.to.z > job.motion.leg.from.z and job.later_legs.is_empty()
  }

  // Whatever is mapped, it stays clear of the hall's walls, its floor and the bridge.
  claim is_inside(@hall, @body(), @hook, :to_hang)
  claim if @job is some(job) { is_inside(@hall, @body(), job.motion.leg.to, :to_hang) }

  // Only mapping a thing can obstruct a job.
  claim every method except [add, remap] {
    if @job is some(job) and job.is_obstructed { old @job is some(was) and was.is_obstructed }
  }

  // The hook moves only to where the load has room, even in a job's last tick, and so never to
  // within 300 mm of people. The exception is braking for something that was mapped in its way.
  claim every method except [advance_to] {
    @hook == old @hook
      or (old @job is some(job) and job.is_obstructed)
      or (has_room(old @hall, (old self).body(), @hook, need_to_go(old @hook, @hook))
        and (old self).is_away_from_people(@hook))
  }

  // The trolley's pushes are timed to the rope as it is now, with the load that's on it.
  claim if @job is some(job) and not job.motion.leg.is_vertical() {
    job.motion.rig.rope == @hall.height - @hook.z + @body().height / 2
      and job.motion.rig.load_height == @body().height
  }

  // Braking takes one tick for the hoist, and at most half a swing plus a second for the trolley.
  // Nothing puts its end off.
  claim if @is_braking() { @braking_ticks() <= 810 }
  claim if @is_braking() and @job is some(job) {
    if job.motion.leg.is_vertical() {
      @braking_ticks() == 1
    } else {
      is_within_half_swing(@braking_ticks() - 100, job.motion.rig.rope)
    }
  }
  claim every method {
    if (old self).is_braking() { @brakes_on_time(old self) }
  }

  // It goes only where it was going to, so the people who weren't warned of stay clear.
  claim every method {
    if (old self).is_braking() { @brakes_in_place(old self) }
  }

  // A load keeps its name and its place on the map, so that it can always be set down.
  claim if @load is some(load) {
    not @hall.has_name(load.name) and @hall.things.size < hall.max_things
  }

  // A LOWER ends with the load on the floor, and a LIFT is for an empty hook.
  claim if @job is some(job) and job.halt is none and @errand is :set_down {
    @load is some(load) and job.destination().z == load.body.height
  }
  claim if @job is not none and @errand is :pick_up(_) { @load is none }

  // A list lasts only as long as its job, which is headed for the current carry's sculpture, or
  // with that for its spot.
  claim if @errand is :carry(carries) {
    @job is some(job) and (job.halt is not none or @is_end_for(carries[0], job.destination()))
  }

  // While the hook fetches a sculpture, the haul and the spot are clear too, or else it's braking.
  claim if @errand is :carry(carries) and @load is none and not @is_braking() {
    carries[0].has_way(@hall)
  }

  // Nothing drops a load, changes one or loses track of one. That's so of each tick, though enough
  // of them can take a list through several loads.
  claim every method except [add, remap, remove, advance_to] { @accounts_for_load(old self) }

  // A command moves nothing by itself, and a refused one starts nothing.
  claim every pub method except [advance_to] { @load == old @load and @hook == old @hook }
  claim every pub method except [jog_toward] {
    if fails { identical(self, old self) }
  }

  // A job that ends with no halt has done what it was for.
  claim every pub method except [jog_toward] { @keeps_errand(old self) }

  // A jog is braking unless a command for it has arrived lately.
  claim if @job is some(job) and job.halt is none and @errand is :jog(_, last_heard) {
    @now - last_heard < 500ms
  }

  // Only a JOG that's carried out begins a jog or keeps one going.
  claim every method except [jog_toward, start] {
    if @job is not none and @errand is :jog(_, _) {
      old @job is not none and @errand == old @errand
    }
  }

  // Nor can it turn into a move that needs no commands.
  claim every method {
    if old @job is not none and old @errand is :jog(_, _) and @job is not none {
      @errand is :jog(_, _)
    }
  }

  // It's at rest within 8.6 s of its last command, even on the longest rope.
  claim if @is_braking() and @errand is :jog(_, last_heard) {
    (@now - last_heard).micros() + @braking_ticks() * 10_000 < 8_600_000
  }

  // No jog runs while jogging is locked. Only a STOP or a RESET locks it, and only letting go
  // unlocks it.
  claim if @jog_lock.is_locked and @job is some(job) and @errand is :jog(_, _) {
    job.halt is not none
  }
  claim every method except [stop, reset] {
    @jog_lock.is_locked == (old @jog_lock.is_locked and @jog_lock.is_held())
  }
  claim every method except [jog_toward, hold_jog] { @jog_lock.last_jog == old @jog_lock.last_jog }
  claim every method except [advance_to] { @jog_lock.now == old @jog_lock.now }

  // Only a command to move starts a stopped crane, or the end of a job that was never halted.
  // And nothing resumes a move that was cut short.
  claim every method except [
    follow,
    follow_list,
    jog_toward,
    lift,
    lower,
    start,
    pick_up,
    take_hold,
    set_down,
    begin_fetch,
    begin_haul,
  ] {
    if (old self).is_stopped() { @stays_stopped(old self) }
  }
  claim every method {
    if (old self).is_braking() { @stays_stopped(old self) }
  }

  // Only a reset ends a snag, and the hook keeps its height until then.
  claim every method except [reset] {
    if old @is_snagged { @is_snagged and @hook.z == old @hook.z }
  }

  // However a snag ends, a jog that's held has to be let go of before it can move the crane.
  claim every method {
    if old @is_snagged and not @is_snagged and @jog_lock.is_held() { @jog_lock.is_locked }
  }

  // Only the load cell's reading begins one, and the controller can't make the pull go away.
  claim every method {
    if @is_snagged {
      old @is_snagged or (old self).reads_as_snag() or @reads_as_snag()
    }
  }
  claim every method except [simulate_pull] { @pull == old @pull }

  // Each time that a snag is freed is counted, and nothing else is.
  claim every method {
    @free_count
      == old @free_count + if (old self).is_caught() and not @reads_as_snag() { 1 } else { 0 }
  }

  claim every method {
    @stop_count >= old @stop_count and @capacity == old @capacity
  }

// Whether the map and the load are as they were `earlier`, except that one sculpture may have been
// lifted off the map, or set down on the floor and put back.
spec fn Crane.accounts_for_load(self, earlier: Crane) -> Bool {
  match (earlier.load, @load) {
    (none, some(load)) => is_taken_off(@hall, load, earlier.hall)
    (some(load), none) => is_set_down(@hall, load, @hook, earlier.hall)
      and (@job is none or earlier.errand is :carry(_))
    else => @load == earlier.load and @hall.things == earlier.hall.things
  }
}

spec fn Crane.is_end_for(self, carry: Carry, point: Point) -> Bool {
  load = @load else return point == carry.grip()
  load == carry.load and point == carry.spot()
}

// The next three restate parts of the rule for room on purpose, in other terms than the clearance
// module's, so that a slip there can't make them true.
spec fn need_to_go(from: Point, to: Point) -> Need {
  if (to.x, to.y) == (from.x, from.y) and to.z > from.z { :to_rise } else { :to_hang }
}

spec fn Crane.is_away_from_people(self, hook: Point) -> Bool {
  reach = 300 + if @load is some(load) { load.body.radius } else { 0 }
  every thing in @hall.things {
    if thing.shape is :occupied(area) {
      not (area.min_x - reach < hook.x < area.max_x + reach
        and area.min_y - reach < hook.y < area.max_y + reach)
    }
  }
}

// Whether the hook is empty and below the top, and only sculptures are within 300 mm of it.
spec fn Crane.is_free_to_rise(self) -> Bool {
  @load is none and @hook.z < @hall.height - 1_000 and every thing in @hall.things {
    match thing.shape {
      :obstacle(area, height) => area.is_away_from(@hook, 300) or height <= @hook.z
      :occupied(area) => area.is_away_from(@hook, 300)
      :sculpture(_) => true
    }
  }
}

spec fn Crane.is_ready(self) -> Bool { @job is none and not @is_snagged }

spec fn Crane.is_braking(self) -> Bool { @job is some(job) and job.halt is not none }

spec fn Crane.is_stopped(self) -> Bool { @job is none or @is_braking() }

// How long it is until a crane that's braking has come to rest.
spec fn Crane.braking_ticks(self) -> Int {
  if @job is some(job) { max(job.motion.ticks_left(), 1) } else { 0 }
}

// Whether it's at rest, or has only what's left of the time that it needed `earlier`.
spec fn Crane.brakes_on_time(self, earlier: Crane) -> Bool {
  @job is none
    or (@now - earlier.now).micros() <= (earlier.braking_ticks() - @braking_ticks()) * 10_000
}

// Whether it's on the way that it had left `earlier`, and will stop at the same point, or has.
spec fn Crane.brakes_in_place(self, earlier: Crane) -> Bool {
  was = earlier.job else return true
  job = @job else return @hook == was.motion.end
  earlier.will_pass(@hook) and job.motion.leg == was.motion.leg and job.motion.end == was.motion.end
}

// Whether the hoist has kept still since `earlier` and nothing was lifted or let go of, and the
// trolley has at most gone on braking.
spec fn Crane.stays_stopped(self, earlier: Crane) -> Bool {
  @is_stopped()
    and @hook.z == earlier.hook.z
    and @load == earlier.load
    and (earlier.job is not none or (@job is none and @hook == earlier.hook))
}

// The hook starts at the top, in the middle of the hall.
pub fn Crane.new(take hall: Hall, capacity: Kg, now: MonotonicTime) -> Crane {
  hook = Point { x: hall.length / 2, y: hall.width / 2, z: hall.height - shortest_rope }
  Crane { hall, capacity, now, hook, swing: Pendulum.at_rest(hook), jog_lock: JogLock.new(now) }
}

pub fn Crane.body(self) -> Body { @load?.body else empty_hook }

fn Crane.rig(self) -> Rig { clearance.rig(@hall, @body(), @hook) }

pub fn Crane.rope(self) -> RopeLength { @rig().rope }

spec fn Crane.is_heading_for(self, point: Point) -> Bool {
  @job is some(job) and job.halt is none and job.destination() == point
}

// ## The map

// The map takes a thing even if it's in the crane's way, since it's there whether it's mapped or
// not.
pub fn Crane.add(edit self, take thing: Thing) {
  spec is_taken = (old @hall).has_name(old thing.name) or (old @load)?.name == old thing.name
  spec count = old @hall.things.size + if old @load is none { 0 } else { 1 }

  claim if succeeds { @hall.things == old @hall.things + [old thing] }

  // The load on the hook counts as if it were on the map.
  claim if is_taken {
    fails Refusal.name_taken
  } else if count == 2_000 {
    fails Refusal.map_full
  } else {
    succeeds
  }

  job = @job_once_mapped(thing)
  @hall.add(thing, reserved: @load?.name)
  @job = job

  // This keeps the proof of the braking time quick.
  prove if @job is some(current) and current.halt is not none { current.motion.ticks_left() <= 810 }
}

// The load on the hook has no place on the map, and has to go back with the size and weight that it
// was lifted with.
pub fn Crane.remap(edit self, thing: Thing) {
  claim never panics
  claim if succeeds { @hall.is_remapped(thing, old @hall) }

  // It's accepted whatever the crane is doing, and however full the map is.
  claim succeeds == (old @hall).has_like(thing)
  claim (fails Refusal.unknown_name)
    == not ((old @hall).has_name(thing.name) or @load?.name == thing.name)

  // No name is lost from the map or gained, and the hall holds each name only once.
  claim every name: Text { @hall.has_name(name) == (old @hall).has_name(name) }

  if @load?.name == thing.name {
    fail if thing.shape is :sculpture(_) { Refusal.loaded } else { Refusal.wrong_kind }
  }

  job = @job_once_mapped(thing)
  @hall.remap(thing)
  @job = job
}

// The job as it has to be once the map has this thing, which is braking if that's in its way.
fn Crane.job_once_mapped(self, thing: Thing) -> Job? {
  // No sculpture brakes an empty hook that's being jogged up.
  claim if thing.shape is :sculpture(_) and @load is none and @errand is :jog(:up, _) {
    result == @job
  }

  claim if result is some(job) and not job.is_obstructed {
    job.is_clear(@hall, @body()) and job.passes(thing.shape, @body())
  }

  // A crane that's braking already goes on just as it was.
  claim if @job is some(was) and was.halt is not none {
    result is some(job) and job.motion == was.motion and job.halt == was.halt
  }

  var job = try @job
  if @errand is :carry(carries) and @load is none and carries[0].halt_for(thing) is some(reason) {
    job.brake(reason)
  }

  need = if @errand is :jog(direction, _) { direction.need() } else { need_on(job.motion.leg) }
  job.watch_for(thing.shape, @body(), need)
  job
}

// Whether the load is within its allowance of the area, or will be before the hook next stops. No
// later leg can be, once the area has been mapped as occupied.
pub fn Crane.is_too_close_to(self, area: Area) -> Bool {
  spec reach = 300 + @body().radius
  spec spare = if @job is some(job) { job.motion.leg.spare() } else { 0 }

  claim if result {
    any point: Point {
      @will_pass(point) and not area.is_away_from(point, reach + spare)
    }
  } else {
    every point: Point {
      if @will_pass(point) { area.is_away_from(point, reach) }
    }
  }

  job = @job else return area.distance_to(@hook) < @body().reach()
  not job.motion.leg.misses_between(@hook, job.motion.end, area, @body().reach())
}

// Whether the hook is at this point, or will be before it next stops.
spec fn Crane.will_pass(self, point: Point) -> Bool {
  job = @job else return point == @hook
  job.motion.leg.passes(point) and point.is_between(@hook, job.motion.end)
}

pub fn Crane.remove(edit self, name: Str) {
  claim every thing in old @hall.things { thing.name == name or @hall.things.has(thing) }
  claim if succeeds { @hall.is_without(name, old @hall) }

  @hall.remove(name)
}

// ## Commands

// Follows a route that was planned from `seen`, an earlier copy of this crane.
pub fn Crane.follow(edit self, route: [Leg], seen: Crane) {
  require route.size > 0, every i in 1..route.size { route[i].from == route[i - 1].to }
  claim never panics
  claim if seen.stop_count != old @stop_count { fails }
  claim if succeeds {
    @is_heading_for(route[route.size - 1].to) and @errand is :go_to
  }

  // A safe route is accepted, if nothing came between.
  claim if (old self).is_ready()
      and seen.stop_count == old @stop_count
      and seen.load == old @load
      and route[0].from == old @hook
      and every leg in route { is_safe(old @hall, seen.body(), leg, need_on(leg)) } {
    succeeds
  }

  if seen.stop_count != @stop_count or route[0].from != @hook or seen.body() != @body() {
    fail Refusal.interrupted
  }

  @start(route, :go_to)
}

// A jog's 500 ms count from when its latest command was `sent`, however long that waited.
pub fn Crane.jog_toward(edit self, direction: Direction, sent: MonotonicTime) {
  spec is_in_time = old @now - sent < 500ms

  claim never panics
  claim if succeeds {
    is_in_time
      and @errand is :jog(current, last_heard)
      and current == direction
      and (last_heard == min(sent, @now) or (old @job is not none and @errand == old @errand))
      and last_heard >= min(sent, @now)
  }

  // It doesn't take over another move, or steer a jog.
  claim if succeeds and old @job is not none {
    @job == old @job and old @errand is :jog(current, _) and current == direction
  }

  // Every JOG counts as holding, and that's all that a refused one changes.
  claim @jog_lock.last_jog == @jog_lock.now
  claim if fails { identical(self, Crane { ..old self, jog_lock: @jog_lock }) }

  claim if @is_snagged { fails Refusal.snagged }
  claim (fails Refusal.stopped) == (old @jog_lock.is_locked and not @is_snagged)

  // Unless jogging is locked, a crane that's ready refuses only for lack of room.
  claim if not old @jog_lock.is_locked and (old self).is_ready() and is_in_time {
    succeeds or fails Refusal.out_of_reach or fails Refusal.blocked(_)
  }

  // That's just when it couldn't move a millimeter. Otherwise it sets off the way that it was told.
  claim if not old @jog_lock.is_locked and (old self).is_ready() and is_in_time {
    succeeds == can_jog(@hall, @body(), @hook, direction)
  }

  // No sculpture keeps the empty hook from rising.
  claim if not old @jog_lock.is_locked and (old self).is_ready() and is_in_time {
    if direction is :up and (old self).is_free_to_rise() { succeeds }
  }

  // A jog that's running can be kept going.
  claim if not (old self).is_stopped()
      and old @errand is :jog(current, _)
      and current == direction {
    succeeds == is_in_time
  }

  claim if succeeds and old @job is none {
    @job is some(job) and job.halt is none and any distance in 1..=geometry.max_mm {
      direction.leads(@hook, job.destination(), distance)
    }
  }

  @jog_lock.hear_jog()
  @check_may_jog()
  if @now - sent >= jog_timeout { fail Refusal.too_late }

  heard = min(sent, @now)  // The crane's clock is rounded down to a tick.
  if @job is some(job)
      and job.halt is none
      and @errand is :jog(current, last_heard)
      and current == direction {
    @errand = :jog(direction, max(last_heard, heard))
  } else {
    @check_ready()
    @start([jog.longest_leg(@hall, @body(), @hook, direction)], :jog(direction, heard))
  }
}

// These come before a JOG's other refusals.
pub fn Crane.check_may_jog(self) {
  if @is_snagged { fail Refusal.snagged }
  if @jog_lock.is_locked { fail Refusal.stopped }
}

// Counts a JOG as holding without carrying it out, since it's still waiting for its turn, or a STOP
// has overtaken it.
pub fn Crane.hold_jog(edit self) {
  claim @jog_lock.last_jog == @jog_lock.now
  claim identical(self, Crane { ..old self, jog_lock: @jog_lock })

  @jog_lock.hear_jog()
}

// Lowers the hook to a sculpture, and lifts that off the floor.
pub fn Crane.lift(edit self, name: Name) {
  claim never panics
  claim if succeeds {
    @errand == :pick_up(name) and @job is some(job) and job.halt is none
  }

  claim if succeeds {
    any load: Load {
      load.name == name and load.weight <= @capacity and is_under(@hall, load, @hook, 100)
    }
  }

  // A safe lift is accepted.
  claim if (old self).is_ready() and @load is none and can_lift(@hall, name, @hook, @capacity) {
    succeeds
  }

  @check_ready()
  if @load is not none { fail Refusal.loaded }
  lift = rigging.plan_lift(@hall, name, @hook, @capacity)
  @start(lift.approach(@hook), :pick_up(name))
}

// Lowers the load to the floor, and lets go of it.
pub fn Crane.lower(edit self) {
  claim never panics

  // It's accepted just when the load has room here and on the floor below.
  claim succeeds
    == ((old self).is_ready()
      and @load is some(load)
      and has_room(@hall, load.body, @hook, :to_hang)
      and has_room(@hall, load.body, Point { ..@hook, z: load.body.height }, :to_hang))
  claim if succeeds {
    @errand is :set_down and @is_heading_for(Point { ..@hook, z: @body().height })
  }

  @check_ready()
  load = @load else fail Refusal.not_loaded
  @start([Leg { from: @hook, to: Point { ..@hook, z: load.body.height } }], :set_down)
}

// Begins a list that was planned for these orders from `seen`, an earlier copy of this crane.
pub fn Crane.follow_list(edit self, orders: Orders, carries: [Carry], seen: Crane) {
  require if carries.first() is some(first) { first.begins_at(seen.hook, seen.load) }
  claim if seen.stop_count != old @stop_count { fails }
  claim if succeeds {
    carry.are_for(carries, orders, @hall) and @carries() == carries
  }

  claim if succeeds and carries.size > 0 { not @is_stopped() } else { identical(self, old self) }

  @check_list(orders, carries, seen)
  first = carries.first() else return

  // allow(slow-guard): There are at most 20.
  @start(first.fetch else first.haul, :carry(carries))
}

// Fails if the list would be refused.
pub fn Crane.check_list(self, orders: Orders, carries: [Carry], seen: Crane) {
  claim if succeeds { carry.are_for(carries, orders, @hall) }
  claim if succeeds and carries.size > 0 { carries[0].has_way(@hall) }

  if seen.stop_count != @stop_count or seen.hook != @hook or seen.load != @load {
    fail Refusal.interrupted
  }

  @check_ready()
  left = carry.still_to_do(orders, @hall, @load, @capacity)
  carry.check_against_map(left, carries, @hall)
}

// What's left of the list that it's following, beginning with the current carry.
pub fn Crane.carries(self) -> [Carry] {
  if @errand is :carry(carries) { carries } else { [] }
}

pub fn Crane.stop(edit self) {
  claim if @job is some(job) { job.halt is not none }
  claim @stop_count > old @stop_count and @hook == old @hook
  claim @jog_lock.is_locked == old @jog_lock.is_held()

  @stop_count += 1
  if edit @job is some(job) { job.brake(:stopped) }
  @jog_lock.lock_if_held()
}

pub fn Crane.check_ready(self) {
  if @is_snagged { fail Refusal.snagged }
  if @job is not none { fail Refusal.busy }
}

// Every job begins here.
fn Crane.start(edit self, route: [Leg], take errand: Errand) {
  require route.size > 0, route[0].from == @hook
  proved require errand is not :idle
  proved require if errand is :jog(_, last_heard) {
    @now - last_heard < 500ms and not @jog_lock.is_locked
  }

  proved require if errand is :jog(:down, _) {
    route.size == 1
      and route[0].is_vertical()
      and route[0].to.z <= @hook.z
      and has_room(@hall, @body(), route[0].to, :to_travel)
  }

  proved require if errand is :jog(:up, _) { route.size == 1 and route[0].to.z > @hook.z }
  proved require if errand is :pick_up(_) { @load is none }
  proved require if errand is :set_down {
    @load is some(load) and route[route.size - 1].to.z == load.body.height
  }

  proved require if errand is :carry(carries) {
    @is_end_for(carries[0], route[route.size - 1].to)
      and (@load is not none or carries[0].has_way(@hall))
  }

  claim if succeeds {
    every leg in route { is_clear_ahead(@hall, @body(), leg, leg.from) }
  }

  claim if succeeds and route.last() is some(last) {
    has_room(@hall, @body(), last.to, need_on(last))
  }

  @check_ready()
  pace: Pace = if errand is :jog(_, _) { :jog } else { :full }
  job = Job.new(@hall, @body(), route, @rig(), pace)
  self = Crane { ..self, job, halt: none, errand }
}

// ## Snags

// Whether the load cell is off the load's weight by more than 5 kg plus 5%, or over the capacity.
spec fn Crane.reads_as_snag(self) -> Bool {
  weight = if @load is some(load) { load.weight } else { 0 }
  100 * @pull.abs() > 500 + 5 * weight or weight + @pull > @capacity
}

// Whether there's a snag that hasn't been freed.
spec fn Crane.is_caught(self) -> Bool { @is_snagged and @reads_as_snag() }

// A pull is noticed at once, or one that's freed before the next tick would stop nothing.
pub fn Crane.simulate_pull(edit self, pull: Pull) {
  claim @pull == pull and @is_snagged == (old @is_snagged or @reads_as_snag())

  was_caught = @is_snagged and @suspects_snag()
  @pull = pull
  @watch_for_snag()
  if was_caught and not @suspects_snag() { @free_count += 1 }
}

fn Crane.load_weight(self) -> Int { @load?.weight else 0 }

// What the load cell reads, in kg.
pub fn Crane.tension(self) -> Int { @load_weight() + @pull }

// A load that catches as it rises seems heavier, and one that catches as it's lowered seems
// lighter.
fn Crane.suspects_snag(self) -> Bool {
  claim result == @reads_as_snag()

  tolerance = 5 + @load_weight() / 20
  (@tension() - @load_weight()).abs() > tolerance or @tension() > @capacity
}

fn Crane.watch_for_snag(edit self) {
  claim @is_snagged == (old @is_snagged or (old self).reads_as_snag())
  claim if (old self).is_braking() { @job == old @job }

  if not @suspects_snag() { return }
  if edit @job is some(job) { job.brake(:snag) }
  @is_snagged = true
}

// `freed_before` is what `free_count` was when the RESET was sent.
pub fn Crane.reset(edit self, freed_before: Int) {
  // It's refused unless it was sent after the snag was last freed.
  claim if (old self).reads_as_snag() or (old @is_snagged and freed_before < old @free_count) {
    fails Refusal.snagged and identical(self, old self)
  } else {
    succeeds and identical(self, Crane { ..old self, is_snagged: false, jog_lock: @jog_lock })
  }

  // It locks jogging just when it ends a snag while a jog is held, and never unlocks it.
  claim @jog_lock.is_locked
    == (old @jog_lock.is_locked or (succeeds and old @is_snagged and @jog_lock.is_held()))

  if @suspects_snag() or (@is_snagged and freed_before < @free_count) { fail Refusal.snagged }
  if @is_snagged { @jog_lock.lock_if_held() }
  @is_snagged = false
}

// ## Time

pub fn Crane.advance_to(edit self, time: MonotonicTime) {
  // Every command begins with this, so a tick that panicked would fail them all, for good.
  claim never panics

  claim if old @is_snagged or (old self).suspects_snag() { @hook.z == old @hook.z }
  claim if (old self).reads_as_snag() and time - old @now >= tick { @is_snagged }
  claim time - @now < tick and @jog_lock.now == time

  // Time alone never renews a jog, or turns it into another kind of job.
  claim if old @errand is :jog(_, _) and @job is not none { @errand == old @errand }

  // A list moves nothing but its own sculptures.
  claim if old @errand is :carry(carries) {
    moves_only(carries, old @hall, @hall)
  } else {
    @accounts_for_load(old self)
  }

  // A crane that's braking comes to rest.
  claim terminates
  claim if (old self).is_braking() and time - old @now >= 8.1s { @job is none }

  while time - @now >= tick {
    // Each tick brings the clock nearer.
    decreases (time - @now).micros()
    invariant @keeps_errand(old self)
    invariant if old @errand is :carry(carries) {
      moves_only(carries, old @hall, @hall)
    } else {
      @accounts_for_load(old self) and @errand is not :carry(_)
    }

    // The first tick notices a snag.
    invariant if (old self).reads_as_snag() { @is_snagged or @now == old @now }

    // Only the load cell begins one.
    invariant if @is_snagged {
      old @is_snagged or (old self).reads_as_snag() or @reads_as_snag()
    }

    invariant if (old self).is_braking() {
      @brakes_on_time(old self) and @brakes_in_place(old self)
    }

    invariant if (old self).is_stopped() { @stays_stopped(old self) }
    invariant @load == old @load or @errand is :raise | :idle or old @errand is :carry(_)
    invariant if old @errand is :jog(_, _) and @job is not none { @errand == old @errand }

    // A snag holds the hoist.
    invariant if old @is_snagged or (old self).suspects_snag() {
      @hook.z == old @hook.z and (@is_snagged or @suspects_snag())
    }

    @advance()
  }

  @jog_lock.advance_to(time)
}

// Whether the job that the crane had `earlier` is still going on, was halted or has been done.
spec fn Crane.keeps_errand(self, earlier: Crane) -> Bool {
  began = earlier.job else return true
  if @job is none and @halt is not none { return true }
  if @job is some(job) and @errand == earlier.errand and @errand is not :carry(_) {
    return job.halt is not none or job.destination() == began.destination()
  }

  match earlier.errand {
    :idle | :go_to | :raise | :jog(_, _) => @job is none and @hook == began.destination()
    :pick_up(name) => @load is some(load) and load.name == name and @errand is :raise | :idle
    :set_down => @job is none and @load is none
    :carry(carries) => are_done_but(@carries(), carries, @hall)
      and (@errand is :carry(_) or (@job is none and @load is none))
  }
}

// If a list has taken hold of something since `earlier`, whether that's the sculpture that was
// planned for, with its route clear and room on its spot.
spec fn Crane.takes_hold_as_planned(self, earlier: Crane) -> Bool {
  :carry(carries) = earlier.errand else return true
  earlier.load is not none or @load is none or @holds_for(carries[0], earlier.hall)
}

spec fn Crane.holds_for(self, carry: Carry, before: Hall) -> Bool {
  @load == carry.load
    and (any thing in before.things { carry.load.stands_at(thing, carry.grip()) })
    and (every leg in carry.haul { is_clear_ahead(@hall, carry.load.body, leg, leg.from) })
    and has_room(@hall, carry.load.body, carry.spot(), :to_hang)
}

fn Crane.advance(edit self) {
  claim if old @is_snagged or (old self).suspects_snag() { @is_snagged and @hook.z == old @hook.z }
  claim if old @load is none and @load is some(load) { is_under(old @hall, load, @hook, 0) }
  claim @keeps_errand(old self) and @now == old @now + tick

  claim @takes_hold_as_planned(old self)
  claim if old @errand is :carry(carries) {
    moves_only(carries[..1], old @hall, @hall)
  } else {
    @errand is not :carry(_)
  }

  claim if old @errand is :idle | :go_to | :raise {
    (@errand == old @errand or @errand is :idle) and @load == old @load
  }

  claim @load == old @load or @errand is :raise | :idle or old @errand is :carry(_)
  claim if old @job is none {
    @job is none and @halt == old @halt and identical(@hall, old @hall)
  }

  claim if (old self).is_braking() { @is_braking() or (@job is none and @halt is not none) }
  claim @is_snagged == (old @is_snagged or (old self).reads_as_snag())
  claim if @is_snagged { @reads_as_snag() == (old self).reads_as_snag() }

  @watch_for_snag()
  now = @now + tick
  if @errand is :jog(_, last_heard) and now - last_heard >= jog_timeout and edit @job is some(job) {
    job.brake(:jog_timeout)
  }

  if not @is_settling() { @move_hook() }
  @swing.advance(@trolley(), @rope())
  if @job is some(job) and job.is_finished() { @finish_job() }
  @now = now
}

fn Crane.trolley(self) -> (F64, F64) {
  if @job is some(job) { job.motion.trolley() } else { (F64(@hook.x), F64(@hook.y)) }
}

// Whether the next leg is waiting for the swing to die down.
pub fn Crane.is_settling(self) -> Bool {
  @job is some(job)
    and job.halt is none
    and not job.motion.has_begun()
    and @swing.amplitude(@hook, @rope()) > job.max_swing_before_leg(@rig())
}

fn Crane.move_hook(edit self) {
  claim if old @job is some(before) {
    @job is some(job) and job.halt == before.halt and job.destination() == before.destination()
  }

  claim if (old self).is_braking() and @job is some(job) {
    job.motion.ticks_left() < (old self).braking_ticks()
      and old @job is some(was)
      and job.motion.end == was.motion.end
  }

  rig = @rig()
  edit job = @job else return
  job.advance(rig)
  @hook = job.motion.at
}

fn Crane.finish_job(edit self) {
  proved require @job is some(job) and job.is_finished()
  claim if (old self).is_braking() { @job is none and @halt is not none }
  claim @is_snagged == old @is_snagged and @hook == old @hook
  claim old @job is some(job) and @hook == job.motion.end
  claim @keeps_errand(old self) and @takes_hold_as_planned(old self)

  errand = @errand
  self = Crane { ..self, halt: @job?.halt, job: none, errand: :idle }
  if @halt is not none { return }
  match errand {
    :idle | :go_to | :raise | :jog(_, _) => {}
    :pick_up(name) => @pick_up(name) catch _ { @halt = :lift_refused }
    :set_down => @set_down()
    :carry(carries) if @load is none => @begin_haul(carries)
    :carry(carries) => {
      @set_down()
      if carries.size > 1 { @begin_fetch(carries[1..]) }
    }
  }
}

// A carry's turn has come, and the map may have changed since it was planned.
fn Crane.begin_fetch(edit self, take carries: Carries) {
  proved require @job is none and @load is none and not @is_snagged
  proved require carries[0].fetch is some(route) and route[0].from == @hook

  fetch = carries[0].fetch else panic("a later carry has no way to its sculpture")
  @halt = carries[0].reason_to_halt(@hall)
  if @halt is none {
    @start(fetch, :carry(carries)) catch _ { @halt = :blocked }
  }
}

// It takes hold only if the whole haul can begin.
fn Crane.begin_haul(edit self, take carries: Carries) {
  proved require @job is none and @load is none and not @is_snagged
  proved require carries[0].grip() == @hook
  claim if @load is none {
    @job is none and @halt is not none
  } else {
    @holds_for((old carries)[0], old @hall) and @errand == :carry(old carries)
  }

  Carry { load, haul, .. } = carries[0]
  @halt = carries[0].reason_to_halt(@hall)
  if @halt is not none { return }

  var loaded = copy self
  {
    _ = loaded.take_hold(load.name)
    loaded.start(haul, :carry(carries))
  } catch _ {
    @halt = :lift_refused
    return
  }

  self = loaded
}

fn Crane.pick_up(edit self, name: Name) {
  proved require @job is none and @load is none and not @is_snagged
  claim if succeeds { @load is some(load) and is_under(old @hall, load, @hook, 0) }

  rise = @take_hold(name)
  @start([rise], :raise) catch _ { panic("a lift was planned that isn't clear") }
}

// Returns the leg that would take the load off the floor. The rules are asked again here, since the
// map may have changed since the command.
fn Crane.take_hold(edit self, name: Name) -> Leg {
  proved require @job is none and @load is none and not @is_snagged

  lift = rigging.plan_lift(@hall, name, @hook, @capacity)
  if lift.grip != @hook { fail Refusal.not_above }
  self = Crane { ..self, hall: lift.hall_after, load: lift.load, swing: Pendulum.at_rest(@hook) }
  lift.rise
}

fn Crane.set_down(edit self) {
  proved require @job is none and not @is_snagged
  proved require @load is some(held) and @hook.z == held.body.height

  load = @load else panic("there's no load to set down")
  self = Crane { ..self, load: none, swing: Pendulum.at_rest(@hook) }
  @hall.add(load.mapped_at(@hook)) catch _ { panic("the load lost its place on the map") }
}
