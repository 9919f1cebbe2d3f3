// The rule for where a load may go.
import ./geometry { Leg, Mm, Point }
import ./hall { Hall, Radius, Shape }
import ./pendulum { Rig }
import ./refusal { Refusal }

pub const swing_allowance = 300  // kept free on each side of the load
pub const headroom = 200         // kept free under a load while it travels
pub const shortest_rope = 1_000

// The space that a load takes up below the hook. A hanging load can turn, so it has one radius.
pub data Body { radius: Radius, height: Mm, is_load: Bool = true }

pub const empty_hook = Body { radius: 0, height: 0, is_load: false }

// How far the hook has to stay from the side of anything.
pub fn Body.reach(self) -> Mm { @radius + swing_allowance }

pub fn Body.with_headroom(self) -> Body { Body { ..self, height: @height + headroom } }

// The load's center of mass is taken to be halfway up it.
pub fn rig(hall: Hall, body: Body, hook: Point) -> Rig {
  Rig { rope: hall.height - hook.z + body.height / 2, load_height: body.height }
}

// Whether a load that hangs from `hook` has its swing allowance free all around, and `gap` below.
pub spec fn has_room(hall: Hall, body: Body, hook: Point, gap: Int) -> Bool {
  is_inside(hall, body, hook, gap)
    and every thing in hall.things { is_clear_of(thing.shape, body, hook, gap, 0) }
}

pub spec fn is_inside(hall: Hall, body: Body, hook: Point, gap: Int) -> Bool {
  reach = body.radius + swing_allowance
  reach <= hook.x <= hall.length - reach
    and reach <= hook.y <= hall.width - reach
    and body.height + gap <= hook.z <= hall.height - shortest_rope
}

pub spec fn is_clear_of(shape: Shape, body: Body, hook: Point, gap: Int, spare: Int) -> Bool {
  reach = body.radius + swing_allowance + spare
  match shape {
    :obstacle(area, height) =>
      area.is_away_from(hook, reach) or hook.z - body.height >= height + gap
    :occupied(area) => area.is_away_from(hook, reach)
    :sculpture(other) => {
      max((hook.x - other.x).abs(), (hook.y - other.y).abs()) >= other.radius + reach
        or hook.z - body.height >= other.height + gap
    }
  }
}

// Like `has_room`, except that sculptures don't count for an empty hook that's going straight up.
pub spec fn has_room_to_rise(hall: Hall, body: Body, hook: Point) -> Bool {
  is_inside(hall, body, hook, 0) and every thing in hall.things {
    (thing.shape is :sculpture(_) and not body.is_load)
      or is_clear_of(thing.shape, body, hook, 0, 0)
  }
}

// Whether the load has the room that this leg needs, at one point of it.
pub spec fn has_room_on(hall: Hall, body: Body, leg: Leg, point: Point) -> Bool {
  is_inside(hall, body, point, gap_on(leg))
    and every thing in hall.things { is_clear_on(thing.shape, body, leg, point) }
}

pub spec fn is_clear_on(shape: Shape, body: Body, leg: Leg, point: Point) -> Bool {
  may_rise_past(shape, body, leg) or is_clear_of(shape, body, point, gap_on(leg), 0)
}

// Whether the load has room at every point that's left of the leg, when the hook is `at`.
pub spec fn is_clear_ahead(hall: Hall, body: Body, leg: Leg, at: Point) -> Bool {
  every point: Point {
    if leg.has_ahead(at, point) { has_room_on(hall, body, leg, point) }
  }
}

// Whether the load has room all along the leg, with 1 mm to spare beside each thing if it slants.
pub spec fn is_safe(hall: Hall, body: Body, leg: Leg) -> Bool {
  every point: Point {
    if leg.passes(point) {
      is_inside(hall, body, point, gap_on(leg)) and every thing in hall.things {
        may_rise_past(thing.shape, body, leg)
          or is_clear_of(thing.shape, body, point, gap_on(leg), leg.spare())
      }
    }
  }
}

// A vertical leg needs no headroom, or nothing could be picked up or set down.
pub fn gap_on(leg: Leg) -> Mm {
  claim result == if leg.is_vertical() { 0 } else { 200 }

  if leg.is_vertical() { 0 } else { headroom }
}

// The empty hook rests on a sculpture that it has just set down, so correcting that can put the
// hook inside it. Straight up is always the way out.
pub fn may_rise_past(shape: Shape, body: Body, leg: Leg) -> Bool {
  shape is :sculpture(_) and not body.is_load and leg.to.z > leg.from.z
}

// Fails unless the load has room on the rest of the leg, from `at` on.
pub fn check_ahead(hall: Hall, body: Body, leg: Leg, at: Point) fails Refusal {
  claim if succeeds { is_clear_ahead(hall, body, leg, at) }
  claim if at == leg.from and is_safe(hall, body, leg) { succeeds }

  gap = gap_on(leg)
  if not (is_in_reach(hall, body, at, gap) and is_in_reach(hall, body, leg.to, gap)) {
    fail Refusal.out_of_reach
  }

  if hall.things.first_where(thing => not clears(thing.shape, body, leg, at)) is some(blocker) {
    fail Refusal.blocked(blocker.name)
  }
}

pub fn is_in_reach(hall: Hall, body: Body, hook: Point, gap: Mm) -> Bool {
  claim result == is_inside(hall, body, hook, gap)

  min(hook.x, hall.length - hook.x) >= body.reach()
    and min(hook.y, hall.width - hook.y) >= body.reach()
    and hook.z - body.height >= gap
    and hall.height - hook.z >= shortest_rope
}

// Whether the load passes over or beside the shape on the rest of the leg, from `at` on, or may
// rise past it.
pub fn clears(shape: Shape, body: Body, leg: Leg, at: Point) -> Bool {
  claim if may_rise_past(shape, body, leg) { result }
  claim if result {
    every point: Point {
      if leg.has_ahead(at, point) { is_clear_on(shape, body, leg, point) }
    }
  }

  claim if not result and at == leg.from {
    any point: Point {
      leg.passes(point) and not is_clear_of(shape, body, point, gap_on(leg), leg.spare())
    }
  }

  underside = min(at.z, leg.to.z) - body.height
  may_rise_past(shape, body, leg)
    or (shape.top() is some(top) and underside >= top + gap_on(leg))
    or leg.misses(at, shape.footprint(), body.reach())
}
