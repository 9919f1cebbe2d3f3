import ./geometry { Mm }
import ./pendulum { Pendulum }

fn along_x(distance: Mm) -> Leg {
  Leg { from: Point { x: 0, y: 0, z: 0 }, to: Point { x: distance, y: 0, z: 0 } }
}

fn bare(rope: RopeLength) -> Rig { Rig { rope, load_height: 0 } }

// A mass on a taut rope, with no damping and no assumption that the angle is small. It shares
// nothing with the server's pendulum, so a wrong period can't hide by being in both.
type ExactLoad { rope: F64, x: F64 = 0.0, z: F64, speed_x: F64 = 0.0, speed_z: F64 = 0.0 }

// Follows the trolley for 10 ms, and returns the sway.
fn ExactLoad.follow(edit self, from: F64, to: F64) -> F64 {
  for step in 1..=10 {
    trolley = from + (to - from) * F64(step) / 10.0
    free_x = @x + @speed_x * 0.001 - trolley
    free_z = @z + (@speed_z - 9.81) * 0.001
    pull = @rope / free_x.hypot(free_z)
    @speed_x = (trolley + free_x * pull - @x) / 0.001
    @speed_z = (free_z * pull - @z) / 0.001
    @x = trolley + free_x * pull
    @z = free_z * pull
  }

  (@x - to).abs()
}

// Runs the motion, and returns the largest sway during it and in the 15 s after it.
fn sway_of(take motion: Motion, rope: RopeLength, brake_at: Int? = none) -> (F64, F64) {
  var load = ExactLoad { rope: F64(rope), z: -F64(rope) }, during = 0.0, after = 0.0
  while not motion.is_finished() {
    if motion.elapsed == brake_at { motion.brake() }
    from = motion.trolley().0
    motion.advance()
    during = max(during, load.follow(from, motion.trolley().0))
  }

  end = motion.trolley().0
  for _ in 0..1_500 { after = max(after, load.follow(end, end)) }
  (during, after)
}

type Distance = Int where 1 <= it <= 20_000
type BrakeTick = Int where 0 <= it <= 1_000

test "a move sways within its plan and ends still, even if it's cut short" (
  distance: Distance,
  rope: RopeLength,
  pace: Pace,
  brake_at: BrakeTick?,
) {
  (during, after) = sway_of(Motion.new(along_x(distance), bare(rope), pace), rope, brake_at)
  expect during < 205.0
  expect after < 5.0
}

// The tallest load that hangs from this much rope, up to `limit`.
fn tallest(rope: RopeLength, limit: Mm) -> Rig {
  Rig { rope, load_height: min(2 * min(rope - 1_000, 50_000 - rope) + 1, limit) }
}

test "a move leaves the foot room for the swing that it may begin with" (
  distance: Distance,
  rope: RopeLength,
  height: Mm,
  pace: Pace,
  brake_at: BrakeTick?,
) {
  rig = tallest(rope, height)
  (during, after) = sway_of(Motion.new(along_x(distance), rig, pace), rope, brake_at)
  before = max_swing_before(along_x(distance), rig, pace)
  expect (before + during) * F64(rope + rig.load_height / 2) / F64(rope) <= 300.0
  expect before > 30.0 and after < 5.0
}

test "no load up to 2 m tall is slowed for its height, and no other by more than half" {
  pace = each(Pace.all)
  for rope in 1_000..=50_000 {
    usual = min(pace.travel_speed, 400.0 * (9_810.0 / F64(rope)).sqrt())
    expect travel_speed(bare(rope), pace) == usual
    expect travel_speed(tallest(rope, 2_000), pace) == usual
    expect travel_speed(tallest(rope, 100_000), pace) >= usual / 2.0
  }
}

test "a move that's timed for another rope leaves the load swinging" {
  expect sway_of(Motion.new(along_x(3_000), bare(2_000), :full), 8_000).1 > 300.0
}

test "the server's pendulum agrees with the exact one" {
  rope: RopeLength = each(1_000, 6_000, 50_000)
  var motion = Motion.new(along_x(4_000), bare(rope), :full), load = Pendulum.at_rest(motion.at)
  var exact = ExactLoad { rope: F64(rope), z: -F64(rope) }
  while not motion.is_finished() {
    from = motion.trolley().0
    motion.advance()
    load.advance(motion.trolley(), rope)
    expect (exact.follow(from, motion.trolley().0) - load.sway(motion.at).0.abs()).abs() < 10.0
  }
}

test "a motion ends exactly at the end of its leg, when it said that it would" (
  from: Point,
  x: Mm,
  y: Mm,
  is_level: Bool,
  rope: RopeLength,
) {
  to = if is_level { Point { ..from, x, y } } else { Point { ..from, z: x } }
  var motion = Motion.new(Leg { from, to }, bare(rope), :full), time = 0s
  promised = time_for(motion.leg, bare(rope))
  while not motion.is_finished() {
    motion.advance()
    time += tick
    (trolley_x, trolley_y) = motion.trolley()
    expect max((trolley_x - F64(motion.at.x)).abs(), (trolley_y - F64(motion.at.y)).abs()) < 1.001
  }

  expect motion.at == to
  expect time == promised
}

test "a hoist stops at once" {
  leg = Leg { from: Point { x: 0, y: 0, z: 0 }, to: Point { x: 0, y: 0, z: 1_000 } }
  var motion = Motion.new(leg, bare(5_000), :full)
  for _ in 0..100 { motion.advance() }
  motion.brake()
  expect motion.is_finished() and motion.at.z == 250
}
