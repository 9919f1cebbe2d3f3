// Places in the hall, in whole millimeters. The origin is a corner of the floor, and z points up.

pub const max_mm = 1_000_000

pub type Mm = Int where 0 <= it <= max_mm

// A rectangle on the floor plan.
pub data Area { min_x: Mm, min_y: Mm, max_x: Mm, max_y: Mm } where min_x <= max_x and min_y <= max_y

pub fn Area.between_corners(x1: Mm, y1: Mm, x2: Mm, y2: Mm) -> Area {
  Area { min_x: min(x1, x2), min_y: min(y1, y2), max_x: max(x1, x2), max_y: max(y1, y2) }
}

pub data Point { x: Mm, y: Mm, z: Mm }

// Along x or y, whichever is further.
pub fn Area.distance_to(self, point: Point) -> Int {
  max(max(@min_x - point.x, point.x - @max_x), max(@min_y - point.y, point.y - @max_y))
}

// Whether this point is in the box that has `a` and `b` at opposite corners.
pub spec fn Point.is_between(self, a: Point, b: Point) -> Bool {
  min(a.x, b.x) <= @x <= max(a.x, b.x)
    and min(a.y, b.y) <= @y <= max(a.y, b.y)
    and min(a.z, b.z) <= @z <= max(a.z, b.z)
}

// A straight move of the hook. The crane never hoists while it travels, since it times its
// accelerations to one length of rope.
pub data Leg { from: Point, to: Point } where from.z == to.z or (from.x == to.x and from.y == to.y)

pub fn Leg.is_vertical(self) -> Bool { @from.x == @to.x and @from.y == @to.y }

// A slanting leg is only followed to the nearest millimeter, so it needs that much more room.
pub spec fn Leg.spare(self) -> Int {
  if @from.x == @to.x or @from.y == @to.y { 0 } else { 1 }
}

// Whether `point` is on the leg, give or take the rounding to whole millimeters.
pub spec fn Leg.passes(self, point: Point) -> Bool {
  rounding = (@to.x - @from.x).abs() + (@to.y - @from.y).abs()
  point.is_between(@from, @to) and -rounding <= @offset(point) <= rounding
}

// How far `point` is to the left of the leg's line, times the leg's length.
pub spec fn Leg.offset(self, point: Point) -> Int {
  (@to.x - @from.x) * (point.y - @from.y) - (@to.y - @from.y) * (point.x - @from.x)
}

// Whether `point` is on the part of the leg that's left when the hook is `at`.
pub spec fn Leg.has_ahead(self, at: Point, point: Point) -> Bool {
  @passes(point) and point.is_between(at, @to)
}

// Whether `point` is at least `margin` outside the area, along one axis or the other.
pub spec fn Area.is_away_from(self, point: Point, margin: Int) -> Bool {
  point.x + margin <= @min_x
    or point.x - margin >= @max_x
    or point.y + margin <= @min_y
    or point.y - margin >= @max_y
}

// Whether the leg between two of its points, at its lowest, comes too near the area to keep
// `margin` and its spare from it.
pub spec fn Leg.comes_within(self, at: Point, end: Point, area: Area, margin: Int) -> Bool {
  any point: Point {
    @passes(point)
      and point.is_between(at, end)
      and point.z == min(at.z, end.z)
      and not area.is_away_from(point, margin + @spare())
  }
}

// Whether the rest of the leg, from `at` on, stays `margin` outside the area when seen from above.
pub fn Leg.misses(self, at: Point, area: Area, margin: Mm) -> Bool {
  claim if result {
    every point: Point {
      if @has_ahead(at, point) { area.is_away_from(point, margin) }
    }
  }

  claim if not result and at == @from and margin > 0 { @comes_within(@from, @to, area, margin) }

  @misses_between(at, @to, area, margin)
}

// The same, for a hook that may stop short of the leg's end.
pub fn Leg.misses_between(self, at: Point, end: Point, area: Area, margin: Mm) -> Bool {
  spec is_stretch = @passes(at) and @has_ahead(at, end)

  claim if result {
    every point: Point {
      if @passes(point) and point.is_between(at, end) { area.is_away_from(point, margin) }
    }
  }

  claim if not result and is_stretch and margin > 0 { @comes_within(at, end, area, margin) }

  min_x = area.min_x - margin
  max_x = area.max_x + margin
  min_y = area.min_y - margin
  max_y = area.max_y + margin
  if max(at.x, end.x) <= min_x or min(at.x, end.x) >= max_x { return true }
  if max(at.y, end.y) <= min_y or min(at.y, end.y) >= max_y { return true }
  proof {
    if is_stretch { meets_area(self, at, end, area, margin) }
  }

  if @is_vertical() { return false }

  // A slanting leg also misses if all four corners are on one side of its line, and further from
  // it than rounding can take the hook.
  dx = @to.x - @from.x
  dy = @to.y - @from.y
  (least_y, most_y) = product_range(dx, min_y - @from.y, max_y - @from.y)
  (least_x, most_x) = product_range(dy, min_x - @from.x, max_x - @from.x)
  prove every point: Point {
    if not area.is_away_from(point, margin) { least_y - most_x < @offset(point) < most_y - least_x }
  }

  rounding = dx.abs() + dy.abs()
  least_y - most_x >= rounding or most_y - least_x <= -rounding
}

// Returns the least and the most that `factor * n` can be, for an n from `low` to `high`.
fn product_range(factor: Int, low: Int, high: Int) -> (Int, Int) {
  claim every n: Int {
    if low <= n <= high { result.0 <= factor * n <= result.1 }
  }

  claim every n: Int {
    if low < n < high and factor != 0 { result.0 < factor * n < result.1 }
  }

  if factor >= 0 { (factor * low, factor * high) } else { (factor * high, factor * low) }
}

// In mm.
pub fn Leg.length(self) -> F64 {
  claim 0.0 <= result <= 2e6

  (dx, dy, dz) = (@to.x - @from.x, @to.y - @from.y, @to.z - @from.z)
  F64(dx * dx + dy * dy + dz * dz).sqrt()
}

// The point that's `done / total` of the way along.
pub fn Leg.point_at(self, done: Int, total: Int) -> Point {
  require 0 <= done <= total, total > 0
  claim @passes(result) and @is_point_at(result, done, total)

  proof stays_near_line(@to.x - @from.x, @to.y - @from.y, done, total)
  Point {
    x: part_way(@from.x, @to.x, done, total),
    y: part_way(@from.y, @to.y, done, total),
    z: part_way(@from.z, @to.z, done, total),
  }
}

fn part_way(from: Mm, to: Mm, done: Int, total: Int) -> Mm {
  require 0 <= done <= total, total > 0
  claim result == from + share(to - from, done, total)
  claim min(from, to) <= result <= max(from, to)

  from + (to - from) * done / total
}

spec fn share(distance: Int, done: Int, total: Int) -> Int {
  if total > 0 { distance * done / total } else { 0 }
}

pub spec fn Leg.is_point_at(self, point: Point, done: Int, total: Int) -> Bool {
  point.x == @from.x + share(@to.x - @from.x, done, total)
    and point.y == @from.y + share(@to.y - @from.y, done, total)
    and point.z == @from.z + share(@to.z - @from.z, done, total)
}

// A stretch of a leg comes near an area if its box does, and the area's corners aren't all well to
// one side.
proof fn meets_area(leg: Leg, at: Point, end: Point, area: Area, margin: Mm) {
  spec dx = leg.to.x - leg.from.x
  spec dy = leg.to.y - leg.from.y
  spec min_x = area.min_x - margin
  spec max_x = area.max_x + margin
  spec min_y = area.min_y - margin
  spec max_y = area.max_y + margin

  require leg.passes(at), leg.has_ahead(at, end)
  require max(at.x, end.x) > min_x, min(at.x, end.x) < max_x
  require max(at.y, end.y) > min_y, min(at.y, end.y) < max_y

  // The corners that are furthest to the leg's right, and to its left.
  spec right_x = if dy >= 0 { max_x } else { min_x }
  spec right_y = if dx >= 0 { min_y } else { max_y }
  spec left_x = if dy >= 0 { min_x } else { max_x }
  spec left_y = if dx >= 0 { max_y } else { min_y }
  spec straddles = dx * (right_y - leg.from.y) - dy * (right_x - leg.from.x) < dx.abs() + dy.abs()
    and dy * (left_x - leg.from.x) - dx * (left_y - leg.from.y) < dx.abs() + dy.abs()
  claim if margin > 0 and (leg.spare() == 0 or straddles) {
    leg.comes_within(at, end, area, margin)
  }

  if leg.spare() == 0 {
    prove leg.passes(clip(at, end, area.min_x, area.min_y))
  } else if straddles {
    (right, left) = (clip(at, end, right_x, right_y), clip(at, end, left_x, left_y))
    stays_right(dx, dy, (at.x, at.y), (end.x, end.y), (right_x, right_y), (right.x, right.y))
    stays_right(dy, dx, (at.y, at.x), (end.y, end.x), (left_y, left_x), (left.y, left.x))
    crosses(leg, right, left)
  }
}

// The lowest point of the box between `a` and `b` that's nearest to `x` and `y`.
spec fn clip(a: Point, b: Point, x: Int, y: Int) -> Point {
  Point {
    x: max(min(a.x, b.x), min(x, max(a.x, b.x))),
    y: max(min(a.y, b.y), min(y, max(a.y, b.y))),
    z: min(a.z, b.z),
  }
}

// A point that's moved in to one of the two edges of a stretch's box that are on its right is no
// further to the left than it was, or than one of the stretch's ends.
proof fn stays_right(
  dx: Int,
  dy: Int,
  a: (Int, Int),
  b: (Int, Int),
  was: (Int, Int),
  now: (Int, Int),
) {
  require if dx > 0 { a.0 <= now.0 <= b.0 } else { b.0 <= now.0 <= a.0 }
  require if dy > 0 { a.1 <= now.1 <= b.1 } else { b.1 <= now.1 <= a.1 }
  require dx != 0, dy != 0
  require now.0 == was.0 or now.0 == if dy > 0 { max(a.0, b.0) } else { min(a.0, b.0) }
  require now.1 == was.1 or now.1 == if dx > 0 { min(a.1, b.1) } else { max(a.1, b.1) }
  claim dx * now.1 - dy * now.0
    <= max(dx * was.1 - dy * was.0, max(dx * a.1 - dy * a.0, dx * b.1 - dy * b.0))
}

// A walk from one side of a leg to the other, a millimeter at a time, steps on the leg.
proof fn crosses(leg: Leg, a: Point, b: Point) {
  spec rounding = (leg.to.x - leg.from.x).abs() + (leg.to.y - leg.from.y).abs()

  require a.is_between(leg.from, leg.to), b.is_between(leg.from, leg.to), a.z == b.z
  require leg.offset(a) <= rounding, leg.offset(b) >= -rounding
  decreases (a.x - b.x).abs() + (a.y - b.y).abs()

  claim any point: Point { leg.passes(point) and point.is_between(a, b) }

  if leg.passes(a) { return }
  if a.x != b.x {
    crosses(leg, Point { ..a, x: a.x + (b.x - a.x).sign() }, b)
  } else {
    crosses(leg, Point { ..a, y: a.y + (b.y - a.y).sign() }, b)
  }
}

// Rounding moves each coordinate by less than 1 mm.
proof fn stays_near_line(dx: Int, dy: Int, done: Int, total: Int) {
  require total > 0

  spec offset = dx * share(dy, done, total) - dy * share(dx, done, total)
  claim -(dx.abs() + dy.abs()) <= offset <= dx.abs() + dy.abs()

  lost_x = dx * done - share(dx, done, total) * total
  lost_y = dy * done - share(dy, done, total) * total
  prove -total < lost_x < total and -total < lost_y < total

  // The exact point is on the line, so only what rounding lost is left in the offset.
  prove offset * total == dy * lost_x - dx * lost_y
}

// A point that's further along a leg lies between the earlier point and the leg's end.
pub proof fn never_turns_back(
  leg: Leg,
  early: Point,
  late: Point,
  done: Int,
  more: Int,
  total: Int,
) {
  require 0 <= done <= more <= total
  require leg.is_point_at(early, done, total), leg.is_point_at(late, more, total)
  claim late.is_between(early, leg.to)

  share_grows(leg.to.x - leg.from.x, done, more, total)
  share_grows(leg.to.y - leg.from.y, done, more, total)
  share_grows(leg.to.z - leg.from.z, done, more, total)
}

proof fn share_grows(distance: Int, done: Int, more: Int, total: Int) {
  require 0 <= done <= more <= total
  claim if distance >= 0 {
    share(distance, done, total) <= share(distance, more, total) <= distance
  } else {
    share(distance, done, total) >= share(distance, more, total) >= distance
  }
}
