// The crane and its controller. Nothing here waits or reads a clock.
import ./clearance { Body, empty_hook, has_room, shortest_rope }
import ./geometry { Leg, Point }
import ./hall { Hall, Thing }
import ./job { Halt, Job }
import ./jog { Direction, jog_timeout }
import ./motion { Pace }
import ./pendulum { Pendulum, RopeLength, tick }
import ./refusal { Refusal }

// A leg doesn't begin while the load swings by more than this, in mm. Each leg leaves a few
// millimeters, which could otherwise build up past the allowance.
const settled_sway = 50.0

data Jog { direction: Direction, last_heard: MonotonicTime }

pub type Crane {
  pub readonly hall: Hall,
  pub readonly now: MonotonicTime,
  pub readonly hook: Point,  // where it would be with no sway
  pub readonly swing: Pendulum,
  pub readonly job: Job? = none,
  pub readonly halt: Halt? = none,   // why the last job was cut short
  pub readonly stop_count: Int = 0,  // how many STOP commands there have been
  jog: Jog? = none,                  // set if the job is a jog
}
  claim if @job is some(job) { job.motion.at == @hook }

  // The load has room where it is and everywhere that it's going, unless something was mapped in
  // its way, and then it's braking.
  claim if @job is some(job) and not job.is_obstructed { job.is_clear(@hall, @body()) }
  claim if @job is some(job) and not job.is_obstructed { has_room(@hall, @body(), @hook, 0) }

  // A jog is braking unless a command for it has arrived lately.
  claim if @job is some(job) and job.halt is none and @jog is some(jog) {
    @now - jog.last_heard < jog_timeout
  }

// The hook starts at the top, in the middle of the hall.
pub fn Crane.new(take hall: Hall, now: MonotonicTime) -> Crane {
  hook = Point { x: hall.length / 2, y: hall.width / 2, z: hall.height - shortest_rope }
  Crane { hall, now, hook, swing: Pendulum.at_rest(hook) }
}

pub fn Crane.body(self) -> Body { empty_hook }

pub fn Crane.rope(self) -> RopeLength { clearance.rope_length(@hall, @body(), @hook) }

// ## The map

// The map takes a thing even if it's in the crane's way, since it's there whether it's mapped or
// not.
pub fn Crane.add(edit self, take thing: Thing) {
  body = @body()
  shape = thing.shape
  @hall.add(thing)
  if edit @job is some(job) { job.watch_for(shape, body) }
}

pub fn Crane.remove(edit self, name: Str) { @hall.remove(name) }

// ## Commands

// Follows a route that was planned from `seen`, an earlier copy of this crane.
pub fn Crane.follow(edit self, route: [Leg], seen: Crane) {
  require route.size > 0
  claim if seen.stop_count != old @stop_count { fails }

  if seen.stop_count != @stop_count or route[0].from != @hook or seen.body() != @body() {
    fail Refusal.interrupted
  }

  @start(route, :full)
}

pub fn Crane.jog_toward(edit self, direction: Direction) {
  claim if succeeds { @jog is some(jog) and jog.last_heard == @now }

  is_under_way = @job is some(job) and job.halt is none and @jog?.direction == direction
  if not is_under_way {
    @check_ready()
    @start([jog.longest_leg(@hall, @body(), @hook, direction)], :jog)
  }

  @jog = Jog { direction, last_heard: @now }
}

pub fn Crane.stop(edit self) {
  claim if @job is some(job) { job.halt is not none }
  claim @stop_count > old @stop_count

  @stop_count += 1
  if edit @job is some(job) { job.brake(:stopped) }
}

pub fn Crane.check_ready(self) {
  if @job is not none { fail Refusal.busy }
}

// Every job begins here.
fn Crane.start(edit self, route: [Leg], pace: Pace) {
  require route.size > 0, route[0].from == @hook

  @check_ready()
  job = Job.new(@hall, @body(), route, @rope(), pace)
  self = Crane { ..self, job, halt: none, jog: none }
}

// ## Time

pub fn Crane.advance_to(edit self, time: MonotonicTime) {
  while time - @now >= tick { @advance() }
}

fn Crane.advance(edit self) {
  now = @now + tick
  if @jog is some(jog) and now - jog.last_heard >= jog_timeout and edit @job is some(job) {
    job.brake(:jog_timeout)
  }

  @now = now
  if not @is_settling() { @move_hook() }
  @swing.advance(@hook, @rope())
  if @job is some(job) and job.is_finished() { @finish_job() }
}

// Whether the next leg is waiting for the swing to die down.
pub fn Crane.is_settling(self) -> Bool {
  @job is some(job)
    and job.halt is none
    and not job.motion.has_begun()
    and @swing.amplitude(@hook, @rope()) > settled_sway
}

fn Crane.move_hook(edit self) {
  rope = @rope()
  edit job = @job else return
  job.advance(rope)
  @hook = job.motion.at
}

fn Crane.finish_job(edit self) {
  @halt = @job?.halt
  @job = none
  @jog = none
}
