import ./geometry { Area }
import ./hall { Thing }

const crate = Body { radius: 500, height: 1_000 }
const booth = Area { min_x: 4_000, min_y: 4_000, max_x: 6_000, max_y: 6_000 }

// Returns what stops the crate from making this move, in a hall that holds just `shape`.
fn refusal_for(shape: Shape, from: (Mm, Mm, Mm), to: (Mm, Mm, Mm)) -> Refusal? {
  var hall = Hall.new(10_000, 10_000, 8_000)
  hall.add(Thing { name: "booth", shape })
  leg = Leg {
    from: Point { x: from.0, y: from.1, z: from.2 },
    to: Point { x: to.0, y: to.1, z: to.2 },
  }

  check_route(hall, crate, [leg]) catch refusal { return refusal }
  none
}

const walls = Shape.obstacle(booth, 2_500)
const blocked = Refusal.blocked("booth")

test "a load passes over an obstacle only with its headroom" {
  expect refusal_for(walls, (1_000, 5_000, 3_700), (9_000, 5_000, 3_700)) is none
  expect refusal_for(walls, (1_000, 5_000, 3_699), (9_000, 5_000, 3_699)) == blocked
}

test "a load passes beside an obstacle only with its swing allowance" {
  expect refusal_for(walls, (1_000, 3_200, 1_200), (9_000, 3_200, 1_200)) is none
  expect refusal_for(walls, (1_000, 3_201, 1_200), (9_000, 3_201, 1_200)) == blocked
}

test "a slanting leg may not cut a corner" {
  expect refusal_for(walls, (1_000, 5_398, 1_200), (5_398, 1_000, 1_200)) is none
  expect refusal_for(walls, (1_000, 5_401, 1_200), (5_401, 1_000, 1_200)) == blocked
}

test "no height is enough over an occupied area" {
  expect refusal_for(:occupied(booth), (1_000, 5_000, 7_000), (9_000, 5_000, 7_000)) == blocked
  expect refusal_for(:occupied(booth), (5_000, 5_000, 6_000), (5_000, 5_000, 7_000)) == blocked
}

test "a load may be lowered as far as what's under it" {
  expect refusal_for(walls, (5_000, 5_000, 7_000), (5_000, 5_000, 3_500)) is none
  expect refusal_for(walls, (5_000, 5_000, 7_000), (5_000, 5_000, 3_499)) == blocked
  expect refusal_for(walls, (1_000, 1_000, 7_000), (1_000, 1_000, 1_000)) is none
}

test "a load stays off the hall's walls, its floor and the bridge" {
  expect refusal_for(walls, (800, 800, 1_200), (9_200, 800, 1_200)) is none
  expect refusal_for(walls, (800, 800, 1_200), (9_201, 800, 1_200)) == :out_of_reach
  expect refusal_for(walls, (800, 799, 1_200), (9_200, 800, 1_200)) == :out_of_reach
  expect refusal_for(walls, (800, 800, 1_199), (9_200, 800, 1_199)) == :out_of_reach
  expect refusal_for(walls, (800, 800, 1_200), (800, 800, 7_001)) == :out_of_reach
}

test "what's behind the load doesn't block it" {
  leg = Leg {
    from: Point { x: 1_000, y: 1_000, z: 1_200 },
    to: Point { x: 9_000, y: 9_000, z: 1_200 },
  }

  expect not clears(walls, crate, leg, Point { x: 6_799, y: 6_799, z: 1_200 }, :to_travel)
  expect clears(walls, crate, leg, Point { x: 6_800, y: 6_800, z: 1_200 }, :to_travel)
}

type Coordinate = Int where 800 <= it <= 9_200

// The claims say that nothing unsafe is accepted, and this that nothing is refused without cause.
test "a leg is refused only if it comes within 3 mm of the allowance" (
  x1: Coordinate,
  y1: Coordinate,
  x2: Coordinate,
  y2: Coordinate,
) {
  comes_near = List.filled_by(10_001, i => i).any(i => {
    x = x1 + (x2 - x1) * i / 10_000
    y = y1 + (y2 - y1) * i / 10_000
    (x - 5_000).abs() < 1_803 and (y - 5_000).abs() < 1_803
  })

  expect comes_near or refusal_for(walls, (x1, y1, 1_200), (x2, y2, 1_200)) is none
}
