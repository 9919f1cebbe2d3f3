// The crane and its controller. Nothing here waits or reads a clock.
//
// This file has the crane's state, and below that the claims that every method has to keep, by
// topic. The methods are in the parts, with the terms that those claims use. Every move is a job,
// which begins in `Crane.start` (moving) and ends in `Crane.finish_job` (ticks).
import ./carry { Carries, Carry, Orders, are_done_but, moves_only }
import ./clearance {
  Body, Need, empty_hook, has_room, is_clear_ahead, is_inside, is_safe, need_on, shortest_rope,
}
import ./geometry { Area, Leg, Point }
import ./hall { Hall, Kg, Name, Thing }
import ./job { Halt, Job }
import ./jog { Direction, can_jog, jog_timeout }
import ./jog_lock { JogLock }
import ./motion { Pace, is_within_half_swing }
import ./pendulum { Pendulum, Rig, RopeLength, tick }
import ./refusal { Refusal }
import ./rigging { Load, can_lift, is_set_down, is_taken_off, is_under }

part crane/mapping, crane/moving, crane/stopping, crane/jogging
part crane/loads, crane/lists, crane/snags, crane/ticks

// A force on the hook from something other than its load, in kg. It's negative if it bears the
// load up.
pub type Pull = Int where -1_000_000 <= it <= 1_000_000

// What a job is for.
type Errand =
  | idle  // There's no job.
  | go_to
  | jog(direction: Direction, last_heard: MonotonicTime)
  | pick_up(Name)  // A LIFT, until it takes hold.
  | raise          // The rest of a LIFT.
  | set_down
  | carry(Carries)  // The job fetches the first one's sculpture, or hauls it if it's on the hook.

pub type Crane {
  pub readonly hall: Hall,
  pub readonly capacity: Kg,
  pub readonly now: MonotonicTime,
  pub readonly hook: Point,  // where it would be with no sway
  pub readonly swing: Pendulum,
  pub readonly jog_lock: JogLock,
  pub readonly load: Load? = none,
  pub readonly job: Job? = none,
  pub readonly halt: Halt? = none,        // why the last job was cut short
  pub readonly stop_count: Int = 0,       // how many STOP commands there have been
  pub readonly free_count: Int = 0,       // how many times a snag has been freed
  pub readonly is_snagged: Bool = false,  // from when a snag is suspected until it's reset
  errand: Errand = :idle,
  pull: Pull = 0,  // Part of the simulation. The controller sees only the load cell.
}
  // ## The job
  // There's an errand just while there's a job, and the hook is where that has got to.
  claim (@job is none) == (@errand is :idle)
  claim if @job is some(job) { job.motion.at == @hook }

  // A command moves nothing by itself, and a refused one starts nothing.
  claim every pub method except [advance_to] { @load == old @load and @hook == old @hook }
  claim every pub method except [jog_toward] {
    if fails { identical(self, old self) }
  }

  // A job that ends with no halt has done what it was for.
  claim every pub method except [jog_toward] { @keeps_errand(old self) }

  // The trolley's pushes are timed to the rope as it is now, with the load that's on it.
  claim if @job is some(job) and not job.motion.leg.is_vertical() {
    job.motion.rig.rope == @hall.height - @hook.z + @body().height / 2
      and job.motion.rig.load_height == @body().height
  }

  // The count of STOPs never goes back, and the capacity never changes.
  claim every method {
    @stop_count >= old @stop_count and @capacity == old @capacity
  }

  // ## Room

  // The load has room where it is and everywhere that it's going, unless something was mapped in
  // its way, and then it's braking.
  claim if @job is some(job) and not job.is_obstructed { job.is_clear(@hall, @body()) }
  claim if @job is some(job) and not job.is_obstructed {
    has_room(@hall, @body(), @hook, need_on(job.motion.leg))
  }

  // Whatever is mapped, it stays clear of the hall's walls, its floor and the bridge.
  claim is_inside(@hall, @body(), @hook, :to_hang)
  claim if @job is some(job) { is_inside(@hall, @body(), job.motion.leg.to, :to_hang) }

  // Only mapping a thing can obstruct a job.
  claim every method except [add, remap] {
    if @job is some(job) and job.is_obstructed { old @job is some(was) and was.is_obstructed }
  }

  // The hook moves only to where the load has room, even in a job's last tick, and so never to
  // within 300 mm of people. The exception is braking for something that was mapped in its way.
  claim every method except [advance_to] {
    @hook == old @hook
      or (old @job is some(job) and job.is_obstructed)
      or (has_room(old @hall, (old self).body(), @hook, need_to_go(old @hook, @hook))
        and (old self).is_away_from_people(@hook))
  }

  // ## Braking

  // Braking takes one tick for the hoist, and at most half a swing plus a second for the trolley.
  // Nothing puts its end off.
  claim if @is_braking() { @braking_ticks() <= 810 }
  claim if @is_braking() and @job is some(job) {
    if job.motion.leg.is_vertical() {
      @braking_ticks() == 1
    } else {
      is_within_half_swing(@braking_ticks() - 100, job.motion.rig.rope)
    }
  }
  claim every method {
    if (old self).is_braking() { @brakes_on_time(old self) }
  }

  // A braking crane goes only where it was going to, so the people who weren't warned of stay
  // clear.
  claim every method {
    if (old self).is_braking() { @brakes_in_place(old self) }
  }

  // Only a command to move starts a stopped crane, or the end of a job that was never halted.
  // And nothing resumes a move that was cut short.
  claim every method except [
    follow,
    follow_list,
    jog_toward,
    lift,
    lower,
    start,
    pick_up,
    take_hold,
    set_down,
    begin_fetch,
    begin_haul,
  ] {
    if (old self).is_stopped() { @stays_stopped(old self) }
  }
  claim every method {
    if (old self).is_braking() { @stays_stopped(old self) }
  }

  // ## Jogs

  // A jog is braking unless a command for it has arrived lately.
  claim if @job is some(job) and job.halt is none and @errand is :jog(_, last_heard) {
    @now - last_heard < 500ms
  }

  // Only a JOG that's carried out begins a jog or keeps one going.
  claim every method except [jog_toward, start] {
    if @job is not none and @errand is :jog(_, _) {
      old @job is not none and @errand == old @errand
    }
  }

  // Nor can a jog turn into a move that needs no commands.
  claim every method {
    if old @job is not none and old @errand is :jog(_, _) and @job is not none {
      @errand is :jog(_, _)
    }
  }

  // A jog is at rest within 8.6 s of its last command, even on the longest rope.
  claim if @is_braking() and @errand is :jog(_, last_heard) {
    (@now - last_heard).micros() + @braking_ticks() * 10_000 < 8_600_000
  }

  // A jog never lands the load on anything, whenever that was mapped.
  claim if @job is some(job) and not job.is_obstructed and @errand is :jog(:down, _) {
    has_room(@hall, @body(), job.motion.leg.to, :to_travel)
      and job.motion.leg.is_vertical()
      and job.motion.leg.to.z <= min(@hook.z, job.motion.leg.from.z)
      and job.later_legs.is_empty()
  }

  // A jog up does nothing but rise.
  claim if @job is some(job) and @errand is :jog(:up, _) {
    job.motion.leg.to.z > job.motion.leg.from.z and job.later_legs.is_empty()
  }

  // No jog runs while jogging is locked. Only a STOP or a RESET locks it, and only letting go
  // unlocks it.
  claim if @jog_lock.is_locked and @job is some(job) and @errand is :jog(_, _) {
    job.halt is not none
  }
  claim every method except [stop, reset] {
    @jog_lock.is_locked == (old @jog_lock.is_locked and @jog_lock.is_held())
  }
  claim every method except [jog_toward, hold_jog] { @jog_lock.last_jog == old @jog_lock.last_jog }
  claim every method except [advance_to] { @jog_lock.now == old @jog_lock.now }

  // ## Loads

  claim if @load is some(load) { load.weight <= @capacity }

  // A load keeps its name and its place on the map, so that it can always be set down.
  claim if @load is some(load) {
    not @hall.has_name(load.name) and @hall.things.size < hall.max_things
  }

  // A LOWER ends with the load on the floor, and a LIFT is for an empty hook.
  claim if @job is some(job) and job.halt is none and @errand is :set_down {
    @load is some(load) and job.destination().z == load.body.height
  }
  claim if @job is not none and @errand is :pick_up(_) { @load is none }

  // Nothing drops a load, changes one or loses track of one. That's so of each tick, though enough
  // of them can take a list through several loads.
  claim every method except [add, remap, remove, advance_to] { @accounts_for_load(old self) }

  // ## Lists

  // A list lasts only as long as its job, which is headed for the current carry's sculpture, or
  // with that for its spot.
  claim if @errand is :carry(carries) {
    @job is some(job) and (job.halt is not none or @is_end_for(carries[0], job.destination()))
  }

  // While the hook fetches a sculpture, the haul and the spot are clear too, or else it's braking.
  claim if @errand is :carry(carries) and @load is none and not @is_braking() {
    carries[0].has_way(@hall)
  }

  // ## Snags

  // A snag halts any job.
  claim if @is_snagged and @job is some(job) { job.halt is not none }

  // Only a reset ends a snag, and the hook keeps its height until then.
  claim every method except [reset] {
    if old @is_snagged { @is_snagged and @hook.z == old @hook.z }
  }

  // However a snag ends, a jog that's held has to be let go of before it can move the crane.
  claim every method {
    if old @is_snagged and not @is_snagged and @jog_lock.is_held() { @jog_lock.is_locked }
  }

  // Only the load cell's reading begins a snag, and the controller can't make the pull go away.
  claim every method {
    if @is_snagged {
      old @is_snagged or (old self).reads_as_snag() or @reads_as_snag()
    }
  }
  claim every method except [simulate_pull] { @pull == old @pull }

  // Each time that a snag is freed is counted, and nothing else is.
  claim every method {
    @free_count
      == old @free_count + if (old self).is_caught() and not @reads_as_snag() { 1 } else { 0 }
  }

// The hook starts at the top, in the middle of the hall.
pub fn Crane.new(take hall: Hall, capacity: Kg, now: MonotonicTime) -> Crane {
  hook = Point { x: hall.length / 2, y: hall.width / 2, z: hall.height - shortest_rope }
  Crane { hall, capacity, now, hook, swing: Pendulum.at_rest(hook), jog_lock: JogLock.new(now) }
}

pub fn Crane.body(self) -> Body { @load?.body else empty_hook }

fn Crane.rig(self) -> Rig { clearance.rig(@hall, @body(), @hook) }

pub fn Crane.rope(self) -> RopeLength { @rig().rope }
