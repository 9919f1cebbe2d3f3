// The simulated swing of whatever hangs from the trolley: a point mass on a rope, at small angles.
import math { pi }
import ./geometry { Mm, Point }

pub const tick = 10ms  // The simulation and the controller both advance by this much at a time.

pub const gravity = 9_810.0  // mm/s²
const damping_ratio = 0.002

// From the trolley to the load's center of mass, in mm.
pub type RopeLength = Int where 1_000 <= it <= 50_000

// How a load hangs. The rope is measured to its middle, so its top and its foot are half of its
// height from there.
pub data Rig { rope: RopeLength, load_height: Mm }
  where rope - load_height / 2 >= 1_000 and rope + load_height / 2 <= 50_000

// The load hangs in line with the rope, so its foot swings this many times as far as its middle.
pub fn Rig.foot_ratio(self) -> F64 {
  claim 1.0 <= result <= 2.0

  1.0 + F64(@load_height) / F64(2 * @rope)
}

// In radians a second.
pub fn frequency(rope: RopeLength) -> F64 { (gravity / F64(rope)).sqrt() }

// How long the load takes to swing from one side to the other, in seconds.
pub fn half_period(rope: RopeLength) -> F64 { pi / frequency(rope) }

// The load's place on the floor plan and its speed, in mm and mm/s.
pub type Pendulum { x: F64, y: F64, speed_x: F64 = 0.0, speed_y: F64 = 0.0 }

pub fn Pendulum.at_rest(under: Point) -> Pendulum { Pendulum { x: F64(under.x), y: F64(under.y) } }

// The trolley's place mustn't be rounded. At some speeds the error would come and go in time with
// the swing, and build it up by several centimeters.
pub fn Pendulum.advance(edit self, trolley: (F64, F64), rope: RopeLength) {
  seconds = tick.float_seconds()
  stiffness = gravity / F64(rope)
  drag = 2.0 * damping_ratio * frequency(rope)
  (sway_x, sway_y) = (@x - trolley.0, @y - trolley.1)

  // The speed has to change before the place does, or the swing would gain energy at every tick.
  @speed_x -= (stiffness * sway_x + drag * @speed_x) * seconds
  @speed_y -= (stiffness * sway_y + drag * @speed_y) * seconds
  @x += @speed_x * seconds
  @y += @speed_y * seconds
}

// How far the load is from hanging straight down, along x and y.
pub fn Pendulum.sway(self, trolley: Point) -> (F64, F64) {
  (@x - F64(trolley.x), @y - F64(trolley.y))
}

// The furthest that the load could swing if the trolley stayed where it is.
pub fn Pendulum.amplitude(self, trolley: Point, rope: RopeLength) -> F64 {
  (sway_x, sway_y) = @sway(trolley)
  sway_x.hypot(sway_y).hypot(@speed_x.hypot(@speed_y) / frequency(rope))
}
