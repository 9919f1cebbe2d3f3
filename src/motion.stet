// Moves the hook along one leg, in a way that leaves the load hanging still.
//
// The trolley gets each change of speed in two equal pushes, half a swing apart, so the swing from
// the second cancels the swing from the first. This is known as zero-vibration input shaping. It
// holds for any start and stop, so a move that's cut short ends as still as one that arrives.
import ./clearance { swing_allowance }
import ./geometry { Leg, Point }
import ./pendulum { Rig, RopeLength, tick }

// Speeds are in mm/s.
pub table Pace | travel_speed: F64 | hoist_speed: F64 {
  full         | 800.0             | 250.0
  jog          | 200.0             | 100.0
}

// The most that the load's middle lags or leads the trolley between the two pushes, in mm. The rest
// of the swing allowance is left for any swing that the load had before.
const planned_sway = 200.0

// A load that's over this tall may be planned to sway less, and so travel more slowly, down to a
// little over half.
const tall_load = 2_000
const least_planned_sway = 105.0

// Drag, and rounding to ticks and millimeters, can add this much to a leg's sway.
const stray_sway = 8.0

// A leg doesn't begin while the load swings by more than this, in mm. Each leg leaves a few
// millimeters, which could otherwise build up past the allowance.
pub const settled_sway = 50.0

const ticks_per_push = 100

pub type Motion {
  pub readonly leg: Leg,
  pub readonly at: Point,
  pub readonly end: Point,           // where it will come to rest
  pub readonly rig: ProofOnly<Rig>,  // that it's timed to
  push_ticks: Size,                  // how long one push lasts
  delay_ticks: Size,                 // from the start of the first push to the start of the second
  run_ticks: Size,                   // how long the whole leg would take at a steady speed
  stop_tick: Size,                   // when the first push to stop begins
  elapsed: Size = 0,
  progress: Size = 0,  // out of `2 * push_ticks * run_ticks`
}
  claim @leg.passes(@at) and @leg.is_point_at(@at, @progress, 2 * @push_ticks * @run_ticks)
  claim @leg.has_ahead(@at, @end)
    and @leg.is_point_at(@end, 2 * @push_ticks * @stop_tick, 2 * @push_ticks * @run_ticks)
  claim if @leg.is_vertical() { @push_ticks == 1 and @delay_ticks == 0 }
  claim @push_ticks >= 1 and 1 <= @run_ticks <= 1 << 30 and @stop_tick <= @run_ticks
  claim 2 * @progress
    == doubled_progress(@elapsed, @push_ticks, @stop_tick)
      + doubled_progress(@elapsed - @delay_ticks, @push_ticks, @stop_tick)

  // The trolley's pushes last a second, and are half a swing apart.
  claim if not @leg.is_vertical() {
    @push_ticks == 100 and is_half_swing(@delay_ticks, @rig.rope)
  }

// One push never covers more than its half of the leg.
proof fn stays_within_leg(ticks: Int, push_ticks: Int, stop_tick: Int, run_ticks: Int) {
  require push_ticks >= 1, 0 <= stop_tick <= run_ticks
  claim doubled_progress(ticks, push_ticks, stop_tick) <= 2 * push_ticks * run_ticks
}

// Half a swing takes π √(rope / g), and in ticks of 10 ms, π² / g is from 10.060 to 10.061 per mm.
pub spec fn is_within_half_swing(ticks: Int, rope: Int) -> Bool {
  ticks <= 0 or 1_000 * ticks * ticks <= 10_060 * rope
}

// Whether half a swing takes this many ticks, to within one.
spec fn is_half_swing(ticks: Size, rope: Int) -> Bool {
  is_within_half_swing(ticks - 1, rope) and 10_061 * rope <= 1_000 * (ticks + 1) * (ticks + 1)
}

// Twice the sum of one push's speeds, over its first `ticks`.
spec fn doubled_progress(ticks: Int, push_ticks: Int, stop_tick: Int) -> Int {
  doubled_ramp(ticks, stop_tick) - doubled_ramp(ticks - push_ticks, stop_tick)
}

// Twice the sum of the first `ticks` of 1, 2, 3 and so on, which level off at `top`.
spec fn doubled_ramp(ticks: Int, top: Int) -> Int {
  if ticks <= 0 { return 0 }
  if ticks <= top { ticks * (ticks + 1) } else { top * (2 * ticks - top + 1) }
}

pub fn Motion.new(leg: Leg, rig: Rig, pace: Pace) -> Motion {
  claim result.leg == leg and result.at == leg.from and not result.is_cut_short()
  claim result.rig == rig
  claim never panics

  // Hoisting starts no swing, so it needs no shaping and can stop at once.
  (push_ticks, delay_ticks, speed) = if leg.is_vertical() {
    (1, 0, pace.hoist_speed)
  } else {
    (ticks_per_push, half_swing_ticks(rig.rope), travel_speed(rig, pace))
  }

  run_ticks = max(to_ticks(leg.length() / speed), 1)
  Motion {
    leg,
    at: leg.from,
    end: leg.to,
    rig: proof_only(rig),
    push_ticks,
    delay_ticks,
    run_ticks,
    stop_tick: run_ticks,
  }
}

fn half_swing_ticks(rope: RopeLength) -> Size {
  claim is_half_swing(result, rope)
  claim never panics

  to_ticks(pendulum.half_period(rope))
}

// Each push adds half of the speed, and swings the load by that much over the frequency. So the
// longer the rope is, or the further the foot swings, the slower the trolley has to go.
fn travel_speed(rig: Rig, pace: Pace) -> F64 {
  spec usual = min(pace.travel_speed, 400.0 * pendulum.frequency(rig.rope))

  claim 100.0 <= result <= 800.0

  // A load's height costs it no more than half of its speed, and none up to 2 m.
  claim if rig.load_height <= 2_000 { result == usual } else { result >= usual / 2.0 }

  sway = if rig.load_height <= tall_load {
    planned_sway
  } else {
    ((sway_room(rig) - settled_sway) * softening(rig.rope)).clamp(least_planned_sway, planned_sway)
  }

  min(pace.travel_speed, 2.0 * sway * pendulum.frequency(rig.rope))
}

// How far the load's middle may be planned to swing, for its foot to stay within the allowance.
fn sway_room(rig: Rig) -> F64 { F64(swing_allowance) / rig.foot_ratio() - stray_sway }

// A push that's spread over a second swings the load less than a sudden one, by at least this
// factor. It's the start of the series for x / sin x, where x is half of the frequency.
fn softening(rope: RopeLength) -> F64 {
  claim 1.0 <= result <= 1.5

  1.0 + pendulum.gravity / F64(24 * rope)
}

// The most that the load may be swinging when this leg begins, in mm. That's under `settled_sway`
// for a load that can't be slowed enough to leave room for it.
pub fn max_swing_before(leg: Leg, rig: Rig, pace: Pace) -> F64 {
  speed = if leg.is_vertical() { 0.0 } else { travel_speed(rig, pace) }
  own_sway = speed / (2.0 * pendulum.frequency(rig.rope) * softening(rig.rope))
  min(settled_sway, sway_room(rig) - own_sway)
}

fn to_ticks(seconds: F64) -> Size {
  require 0.0 <= seconds <= 1e6
  claim never panics

  (seconds / tick.float_seconds()).round().to_int(0, 1 << 30) else panic("a leg takes too long")
}

// How long a leg takes at full pace.
pub fn time_for(leg: Leg, rig: Rig) -> Duration { tick * Motion.new(leg, rig, :full).last_tick() }

fn Motion.last_tick(self) -> Int { @stop_tick + @delay_ticks + @push_ticks - 1 }

pub fn Motion.is_finished(self) -> Bool {
  claim result == (@ticks_left() <= 0)
  claim if result { @at == @end }
  claim if result and not @is_cut_short() { @at == @leg.to }

  @elapsed >= @last_tick()
}

pub spec fn Motion.ticks_left(self) -> Int {
  @stop_tick + @delay_ticks + @push_ticks - 1 - @elapsed
}

pub spec fn Motion.is_cut_short(self) -> Bool { @stop_tick < @run_ticks }

// Where the trolley is on the floor plan, before that's rounded to whole millimeters.
pub fn Motion.trolley(self) -> (F64, F64) {
  part = F64(@progress) / (2.0 * F64(@push_ticks) * F64(@run_ticks))
  Leg { from, to } = @leg
  (F64(from.x) + F64(to.x - from.x) * part, F64(from.y) + F64(to.y - from.y) * part)
}

pub fn Motion.has_begun(self) -> Bool { @elapsed > 0 }

pub spec fn Motion.is_stopping(self) -> Bool { @stop_tick <= @elapsed }

// Begins to stop, short of the leg's end if need be.
pub fn Motion.brake(edit self) {
  claim never panics
  claim @is_stopping() and @leg == old @leg and @at == old @at
  claim if (old self).is_stopping() {
    @ticks_left() == (old self).ticks_left() and @end == old @end
  }

  if @stop_tick <= @elapsed { return }
  (done, total) = (2 * @push_ticks * @elapsed, 2 * @push_ticks * @run_ticks)
  prove done <= total <= 200 << 30
  end = @leg.point_at(done, total)
  proof stays_within_leg(@elapsed, @push_ticks, @elapsed, @elapsed)
  proof stays_within_leg(@elapsed - @delay_ticks, @push_ticks, @elapsed, @elapsed)
  proof geometry.never_turns_back(@leg, @at, end, @progress, done, total)
  self = Motion { ..self, end, stop_tick: @elapsed }
}

pub fn Motion.advance(edit self) {
  proved require @ticks_left() > 0
  claim never panics

  // The hook never leaves the leg, overshoots it or turns back.
  claim @leg == old @leg and @leg.has_ahead(old @at, @at)
  claim if (old self).is_stopping() { @is_stopping() }
  claim @is_cut_short() == (old self).is_cut_short() and @end == old @end
  claim @ticks_left() == (old self).ticks_left() - 1 and @rig == old @rig

  now = @elapsed + 1
  progress = @progress + @speed_from_push(now) + @speed_from_push(now - @delay_ticks)
  total = 2 * @push_ticks * @run_ticks
  proof stays_within_leg(now, @push_ticks, @stop_tick, @run_ticks)
  proof stays_within_leg(now - @delay_ticks, @push_ticks, @stop_tick, @run_ticks)
  prove 2 * progress
    == doubled_progress(now, @push_ticks, @stop_tick)
      + doubled_progress(now - @delay_ticks, @push_ticks, @stop_tick)
  prove progress <= total <= 200 << 30
  at = @leg.point_at(progress, total)
  proof geometry.never_turns_back(@leg, @at, at, @progress, progress, total)
  proof stays_within_leg(now, @push_ticks, @stop_tick, @stop_tick)
  proof stays_within_leg(now - @delay_ticks, @push_ticks, @stop_tick, @stop_tick)
  proof geometry.never_turns_back(@leg, at, @end, progress, 2 * @push_ticks * @stop_tick, total)
  self = Motion { ..self, at, elapsed: now, progress }
}

// One push's share of the speed, some ticks after it began. It rises to `push_ticks`, and falls
// back to 0 from `stop_tick` on.
fn Motion.speed_from_push(self, ticks: Int) -> Size {
  ticks.clamp(0, @stop_tick) - (ticks - @push_ticks).clamp(0, @stop_tick)
}
