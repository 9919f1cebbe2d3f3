// Jogging moves the hook in one direction, for as long as the commands keep coming.
import ./clearance { Body, Need, has_room, is_safe, need_on }
import ./geometry { Leg, Mm, Point }
import ./hall { Hall }
import ./refusal { Refusal }

pub const jog_timeout = 500ms

pub table Direction | word: Str | x: Int | y: Int | z: Int {
  plus_x            | "+x"      | 1      | 0      | 0
  minus_x           | "-x"      | -1     | 0      | 0
  plus_y            | "+y"      | 0      | 1      | 0
  minus_y           | "-y"      | 0      | -1     | 0
  up                | "+z"      | 0      | 0      | 1
  down              | "-z"      | 0      | 0      | -1
}

// Whether `to` is this many millimeters on from `from`, in this direction.
pub spec fn Direction.leads(self, from: Point, to: Point, distance: Int) -> Bool {
  (to.x - from.x, to.y - from.y, to.z - from.z) == match self {
    :plus_x => (distance, 0, 0)
    :minus_x => (-distance, 0, 0)
    :plus_y => (0, distance, 0)
    :minus_y => (0, -distance, 0)
    :up => (0, 0, distance)
    :down => (0, 0, -distance)
  }
}

// Whether the load has room here and a millimeter on, with 200 mm below it unless it's rising.
pub spec fn can_jog(hall: Hall, body: Body, from: Point, direction: Direction) -> Bool {
  need: Need = if direction is :up { :to_rise } else { :to_travel }
  has_room(hall, body, from, need) and any to: Point {
    direction.leads(from, to, 1) and has_room(hall, body, to, need)
  }
}

// A jog down keeps its headroom, unlike any other way down, so it never lands the load.
pub fn Direction.need(self) -> Need {
  if self is :up { :to_rise } else { :to_travel }
}

// Returns the longest leg in this direction that's clear. A jog follows that, so it stops in time
// even if its commands don't. Fails if the hook can't move at all.
pub fn longest_leg(hall: Hall, body: Body, from: Point, direction: Direction) -> Leg {
  claim succeeds == can_jog(hall, body, from, direction)
  claim if succeeds {
    result.from == from and is_safe(hall, body, result, need_on(result))
  }

  claim if succeeds {
    any distance in 1..=geometry.max_mm { direction.leads(from, result.to, distance) }
  }

  // A jog never sets a load down on anything.
  claim if succeeds and direction is :down { has_room(hall, body, result.to, :to_travel) }

  var longest = clear_leg(hall, body, from, direction, 1)
  var reached = 1, too_far = geometry.max_mm
  while too_far - reached > 1 {
    invariant direction.leads(from, longest.to, reached)

    distance = (reached + too_far) / 2
    longest = clear_leg(hall, body, from, direction, distance) catch _ {
      too_far = distance
      continue
    }

    reached = distance
  }

  longest
}

fn clear_leg(hall: Hall, body: Body, from: Point, direction: Direction, distance: Int) -> Leg {
  claim if succeeds {
    result.from == from
      and direction.leads(from, result.to, distance)
      and is_safe(hall, body, result, direction.need())
  }

  to = Point {
    x: Mm.of(from.x + direction.x * distance) else fail Refusal.out_of_reach,
    y: Mm.of(from.y + direction.y * distance) else fail Refusal.out_of_reach,
    z: Mm.of(from.z + direction.z * distance) else fail Refusal.out_of_reach,
  }

  leg = Leg { from, to }
  clearance.check_leg(hall, body, leg, direction.need())
  leg
}
