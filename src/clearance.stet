// The rule for where a load may go, which is written twice on purpose. `has_room` and the other
// spec functions state it, for claims. `check_leg` and the others below them apply it, and are
// proved to agree. Both are told what the load needs the room for.
import ./geometry { Leg, Mm, Point }
import ./hall { Hall, Radius, Shape }
import ./pendulum { Rig }
import ./refusal { Refusal }

pub const swing_allowance = 300  // kept free on each side of the load
pub const headroom = 200         // kept free under a load while it travels
pub const shortest_rope = 1_000

// The space that a load takes up below the hook. A hanging load can turn, so it has one radius.
pub data Body { radius: Radius, height: Mm, is_load: Bool = true }

pub const empty_hook = Body { radius: 0, height: 0, is_load: false }

// How far the hook has to stay from the side of anything.
pub fn Body.reach(self) -> Mm { @radius + swing_allowance }

// The load's center of mass is taken to be halfway up it.
pub fn rig(hall: Hall, body: Body, hook: Point) -> Rig {
  Rig { rope: hall.height - hook.z + body.height / 2, load_height: body.height }
}

// Whatever it's for, a load needs its swing allowance free all around.
pub type Need =
  | to_travel  // It needs headroom below it too.
  | to_hang    // It needs no headroom, or nothing could be picked up or set down.
  | to_rise    // The same, except that sculptures don't count for the empty hook.

pub fn need_on(leg: Leg) -> Need {
  claim (result is :to_travel) == not leg.is_vertical()
  claim (result is :to_rise) == (leg.to.z > leg.from.z)

  if not leg.is_vertical() {
    :to_travel
  } else if leg.to.z > leg.from.z {
    :to_rise
  } else {
    :to_hang
  }
}

// ## The rule, as claims state it

// Whether a load that hangs from `hook` has the room that it needs.
pub spec fn has_room(hall: Hall, body: Body, hook: Point, need: Need) -> Bool {
  is_inside(hall, body, hook, need)
    and every thing in hall.things { is_clear_of(thing.shape, body, hook, need, 0) }
}

// The half of that which is about the hall's walls, its floor and the bridge.
pub spec fn is_inside(hall: Hall, body: Body, hook: Point, need: Need) -> Bool {
  reach = body.radius + swing_allowance
  reach <= hook.x <= hall.length - reach
    and reach <= hook.y <= hall.width - reach
    and body.height + required_gap(need) <= hook.z <= hall.height - shortest_rope
}

// The other half, for one thing on the map, with `spare` more beside it.
pub spec fn is_clear_of(shape: Shape, body: Body, hook: Point, need: Need, spare: Int) -> Bool {
  reach = body.radius + swing_allowance + spare
  may_pass_over = hook.z - body.height - required_gap(need)
  match shape {
    :obstacle(area, height) => area.is_away_from(hook, reach) or height <= may_pass_over
    :occupied(area) => area.is_away_from(hook, reach)
    :sculpture(other) => {
      max((hook.x - other.x).abs(), (hook.y - other.y).abs()) >= other.radius + reach
        or other.height <= may_pass_over
        or (need is :to_rise and not body.is_load)
    }
  }
}

spec fn required_gap(need: Need) -> Int {
  if need is :to_travel { 200 } else { 0 }
}

// Whether the load has room at every point that's left of the leg, when the hook is `at`. Whatever
// is accepted has to be this.
pub spec fn is_clear_ahead(hall: Hall, body: Body, leg: Leg, at: Point) -> Bool {
  every point: Point {
    if leg.has_ahead(at, point) { has_room(hall, body, point, need_on(leg)) }
  }
}

// Whether the load has room all along the leg, with 1 mm to spare if it slants. Whatever is this
// has to be accepted.
pub spec fn is_safe(hall: Hall, body: Body, leg: Leg, need: Need) -> Bool {
  every point: Point {
    if leg.passes(point) {
      is_inside(hall, body, point, need)
        and every thing in hall.things { is_clear_of(thing.shape, body, point, need, leg.spare()) }
    }
  }
}

// ## The rule, as the code applies it

// Fails unless the load has the room that each leg needs.
pub fn check_route(hall: Hall, body: Body, route: [Leg]) fails Refusal {
  claim if succeeds {
    every leg in route { is_clear_ahead(hall, body, leg, leg.from) }
  }

  claim if every leg in route { is_safe(hall, body, leg, need_on(leg)) } { succeeds }

  for leg in route { check_leg(hall, body, leg, need_on(leg)) }
}

pub fn check_point(hall: Hall, body: Body, hook: Point, need: Need) fails Refusal {
  check_leg(hall, body, Leg { from: hook, to: hook }, need)
}

pub fn check_leg(hall: Hall, body: Body, leg: Leg, need: Need) fails Refusal {
  claim if succeeds {
    every point: Point {
      if leg.passes(point) { has_room(hall, body, point, need) }
    }
  }

  claim if is_safe(hall, body, leg, need) { succeeds }

  if not (is_in_reach(hall, body, leg.from, need) and is_in_reach(hall, body, leg.to, need)) {
    fail Refusal.out_of_reach
  }

  blocker = hall.things.first_where(thing => not clears(thing.shape, body, leg, leg.from, need))
  if blocker is some(thing) { fail Refusal.blocked(thing.name) }
}

pub fn is_in_reach(hall: Hall, body: Body, hook: Point, need: Need) -> Bool {
  claim result == is_inside(hall, body, hook, need)

  min(hook.x, hall.length - hook.x) >= body.reach()
    and min(hook.y, hall.width - hook.y) >= body.reach()
    and hook.z - body.height >= need.gap()
    and hall.height - hook.z >= shortest_rope
}

// Whether the shape leaves the load room on the rest of the leg, from `at` on.
pub fn clears(shape: Shape, body: Body, leg: Leg, at: Point, need: Need) -> Bool {
  claim if shape is :sculpture(_) and not body.is_load and need is :to_rise { result }
  claim if result {
    every point: Point {
      if leg.has_ahead(at, point) { is_clear_of(shape, body, point, need, 0) }
    }
  }

  claim if not result and at == leg.from {
    any point: Point {
      leg.passes(point) and not is_clear_of(shape, body, point, need, leg.spare())
    }
  }

  // The empty hook rests on a sculpture that it has just set down, so correcting that can put the
  // hook inside it. Straight up is always the way out.
  if need is :to_rise and not body.is_load and shape is :sculpture(_) { return true }

  underside = min(at.z, leg.to.z) - body.height
  (shape.top() is some(top) and underside >= top + need.gap())
    or leg.misses(at, shape.footprint(), body.reach())
}

fn Need.gap(self) -> Mm {
  if self is :to_travel { headroom } else { 0 }
}
