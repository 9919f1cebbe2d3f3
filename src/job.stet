// A route that the crane is following, one leg after another.
import ./clearance { Body, Need, is_clear_ahead, is_clear_of, is_safe, need_on }
import ./geometry { Leg, Point }
import ./hall { Hall, Shape }
import ./motion { Motion, Pace }
import ./pendulum { Rig, tick }

// Why a job was cut short.
pub type Halt =
  | stopped
  | jog_timeout
  | blocked
  | snag
  | lift_refused  // The map changed while the hook was on its way to a sculpture.

pub type Job {
  pub readonly motion: Motion,
  pub readonly later_legs: List<Leg>,
  pub readonly halt: Halt? = none,

  // Whether something was mapped in its way after it began. It may have been halted before that.
  pub readonly is_obstructed: Bool = false,
  pace: Pace,
}
  // A job that's halted is stopping, and has nothing more to do.
  claim if @halt is not none { @motion.is_stopping() and @later_legs.size == 0 }
  claim if @is_obstructed { @halt is not none }

  // Otherwise it follows each leg to its end, which is where the next one begins.
  claim if @halt is none { not @motion.is_cut_short() }
  claim if @later_legs.size > 0 { @later_legs[0].from == @motion.leg.to }
  claim every i in 1..@later_legs.size { @later_legs[i].from == @later_legs[i - 1].to }

// Where it ends, unless it's halted.
pub spec fn Job.destination(self) -> Point { (@later_legs.last() else @motion.leg).to }

// Whether the load has room at every point that the job has still to reach.
pub spec fn Job.is_clear(self, hall: Hall, body: Body) -> Bool {
  is_clear_ahead(hall, body, @motion.leg, @motion.at)
    and every leg in @later_legs { is_clear_ahead(hall, body, leg, leg.from) }
}

// The same, as far as this shape goes.
pub spec fn Job.passes(self, shape: Shape, body: Body) -> Bool {
  (every point: Point {
    if @motion.leg.has_ahead(@motion.at, point) {
      is_clear_of(shape, body, point, need_on(@motion.leg), 0)
    }
  })
    and every leg in @later_legs {
      every point: Point {
        if leg.has_ahead(leg.from, point) { is_clear_of(shape, body, point, need_on(leg), 0) }
      }
    }
}

// Fails unless the whole route is clear.
pub fn Job.new(hall: Hall, body: Body, route: [Leg], rig: Rig, pace: Pace) -> Job {
  require route.size > 0, every i in 1..route.size { route[i].from == route[i - 1].to }
  claim if succeeds {
    result.is_clear(hall, body) and result.motion.at == route[0].from and result.motion.rig == rig
  }

  claim if succeeds {
    result.halt is none and result.destination() == route[route.size - 1].to
  }

  claim if every leg in route { is_safe(hall, body, leg, need_on(leg)) } { succeeds }

  clearance.check_route(hall, body, route)
  Job { motion: Motion.new(route[0], rig, pace), later_legs: copy route[1..], pace }
}

// How long a route takes at full pace. Going on to the next leg takes a tick.
pub fn time_for(hall: Hall, body: Body, route: [Leg]) -> Duration {
  var total = tick * (route.size - 1)
  for leg in route {
    total += motion.time_for(leg, clearance.rig(hall, body, leg.from))
  }

  total
}

pub fn Job.is_finished(self) -> Bool {
  claim if result and @halt is none { @motion.at == @destination() }

  @motion.is_finished() and @later_legs.is_empty()
}

pub fn Job.max_swing_before_leg(self, rig: Rig) -> F64 {
  motion.max_swing_before(@motion.leg, rig, @pace)
}

pub fn Job.brake(edit self, reason: Halt) {
  claim @halt is not none

  @motion.brake()
  @later_legs.clear()
  @halt = @halt else reason
}

// Brakes if a shape that has just been mapped is in the way. `need` is for the current leg.
pub fn Job.watch_for(edit self, shape: Shape, body: Body, need: Need) {
  is_clear = clearance.clears(shape, body, @motion.leg, @motion.at, need)
    and @later_legs.all(leg => clearance.clears(shape, body, leg, leg.from, need_on(leg)))
  if not is_clear {
    @brake(:blocked)
    @is_obstructed = true
  }
}

// Moves on by one tick. `rig` is how the load hangs now, which the next leg is timed to.
pub fn Job.advance(edit self, rig: Rig) {
  claim if old @halt is not none { @motion.at.z == old @motion.at.z }
  claim @halt == old @halt and @destination() == (old self).destination()

  // The hook never jumps from one leg to another.
  claim (old @motion.leg).has_ahead(old @motion.at, @motion.at)

  if not @motion.is_finished() {
    @motion.advance()
  } else if not @later_legs.is_empty() {
    @motion = Motion.new(@later_legs.remove(0), rig, @pace)
  }
}
