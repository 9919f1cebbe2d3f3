import sim
import ./geometry { Area }
import ./hall { Thing }

const crate = Body { radius: 500, height: 1_000 }
const start = Point { x: 2_000, y: 10_000, z: 1_200 }

// The hook can rise to 8 m.
fn hall_with(shapes: [Shape]) -> Hall {
  var hall = Hall.new(20_000, 20_000, 9_000)
  for i, shape in shapes { hall.add(Thing { name: "thing-{i}", shape }) }
  hall
}

fn cross(shapes: [Shape]) -> Plan { plan(hall_with(shapes), crate, start, 18_000, 10_000) }

fn wall(from_y: Mm, to_y: Mm, height: Mm) -> Shape {
  :obstacle(Area.between_corners(10_000, from_y, 10_100, to_y), height)
}

const straight: List<(Mm, Mm)> = [(18_000, 10_000)]

test "an empty hall is crossed in one leg, just off the floor" {
  expect cross([]) == Plan { from: start, height: 1_200, stops: straight }
}

test "the load goes over a long wall, no higher than it has to" {
  expect cross([wall(0, 20_000, 2_500)]) == Plan { from: start, height: 3_700, stops: straight }
  expect cross([wall(0, 20_000, 6_800)]).height == 8_000
}

test "the load goes over the long wall but around a pillar, as that's quicker" {
  pillar = Shape.obstacle(Area.between_corners(6_000, 9_900, 6_200, 10_100), 6_500)
  route = cross([wall(0, 20_000, 2_500), pillar])
  expect route.height == 3_700 and route.stops.size == 3
}

test "the load goes around a wall that's too tall, and around people" {
  shape = each(wall(0, 15_000, 6_801), Shape.occupied(wall(0, 15_000, 0).footprint()))
  stops: List<(Mm, Mm)> = [(9_199, 15_801), (10_901, 15_801), (18_000, 10_000)]
  expect cross([shape]) == Plan { from: start, height: 1_200, stops }
}

test "a doorway has to fit the load and its allowance" {
  expect cross([wall(0, 3_000, 9_000), wall(4_602, 20_000, 9_000)]).stops.size == 3
  expect cross([wall(0, 3_000, 9_000), wall(4_599, 20_000, 9_000)]) fails :no_route
}

test "a load that was jogged right up to a wall can still go around it" {
  hall = hall_with([wall(5_000, 15_000, 9_000)])
  expect plan(hall, crate, Point { ..start, x: 9_200 }, 10_900, 10_000).stops.size == 3
}

test "a refusal names what covers either end" {
  hall = hall_with([wall(0, 20_000, 6_801)])
  expect plan(hall, crate, start, 10_000, 10_000) fails :blocked("thing-0")
  expect plan(hall, crate, Point { ..start, x: 9_500 }, 2_000, 2_000) fails :blocked("thing-0")
  expect plan(hall, crate, start, 799, 10_000) fails :out_of_reach
}

test "a route to where the hook already is has no stops" {
  expect plan(hall_with([]), crate, start, start.x, start.y).stops.is_empty()
}

// Whether the crate can get across in steps of half a meter, if it keeps 802 mm from the areas.
fn has_way_on_grid(areas: [Area]) -> Bool {
  var seen = Set<(Int, Int)>(), waiting: List<(Int, Int)> = [(2_000, 10_000)]
  while waiting.pop() is some((x, y)) {
    is_near = areas.any(
      area => area.min_x - 802 < x < area.max_x + 802 and area.min_y - 802 < y < area.max_y + 802
    )
    if is_near or min(x, y) < 802 or max(x, y) > 19_198 or not seen.add((x, y)) { continue }
    waiting.extend([(x + 500, y), (x - 500, y), (x, y + 500), (x, y - 500)])
  }

  seen.has((18_000, 10_000))
}

// Whether the shape is inside the crate's allowance before it has moved, so that it may not rise.
fn crowds_start(shape: Shape) -> Bool {
  area = shape.footprint()
  (shape.top() else 9_000) > 200
    and area.min_x - 800 < start.x < area.max_x + 800
    and area.min_y - 800 < start.y < area.max_y + 800
}

fn random_shape() -> Shape {
  (x, y) = (Sim.below(19_000), Sim.below(19_000))
  (long, short) = (Sim.below(12_000), Sim.below(500))
  area = if Sim.below(2) == 0 {
    Area.between_corners(x, y, x + long, y + short)
  } else {
    Area.between_corners(x, y, x + short, y + long)
  }

  if Sim.below(4) == 0 { :occupied(area) } else { :obstacle(area, Sim.below(10_000)) }
}

type ShapeCount = Int where 0 <= it <= 24

test "each plan is clear, and there is one whenever a flood fill finds a way" (count: ShapeCount) {
  shapes = List.filled_by(count, _ => random_shape())
  route = cross(shapes) catch _ {
    impassable = shapes.filter(shape => (shape.top() else 9_000) > 6_800)
    expect shapes.any(crowds_start)
      or not has_way_on_grid(impassable.map(shape => shape.footprint()))
    return
  }

  clearance.check_route(hall_with(shapes), crate, route.legs())
  expect route.stops.last() == (18_000, 10_000)
}

// A coordinate that's within 2 mm of letting the crate just fit between two areas, or by a wall.
fn tight_spot() -> Mm { 1_602 * Sim.below(13) + Sim.below(3) }

// Whether the crate can get across with 1 mm to spare, along the lines that bound where it may be.
fn has_way_along_edges(areas: [Area]) -> Bool {
  xs = (areas.flat_map(area => [area.min_x - 801, area.max_x + 801]) + [2_000, 18_000]).sorted()
  ys = (areas.flat_map(area => [area.min_y - 801, area.max_y + 801]) + [10_000]).sorted()
  var seen = Set<(Int, Int)>()
  var waiting: List<(Int, Int)> = [
    (xs.find(2_000) else panic("no x"), ys.find(10_000) else panic("no y")),
  ]
  while waiting.pop() is some((i, j)) {
    if not seen.add((i, j)) { continue }
    if (xs[i], ys[j]) == (18_000, 10_000) { return true }
    for (next_i, next_j) in [(i + 1, j), (i - 1, j), (i, j + 1), (i, j - 1)] {
      (x, y) = (xs.get(next_i) else continue, ys.get(next_j) else continue)
      is_blocked = areas.any(
        area => max(x, xs[i]) > area.min_x - 801
          and min(x, xs[i]) < area.max_x + 801
          and max(y, ys[j]) > area.min_y - 801
          and min(y, ys[j]) < area.max_y + 801
      )
      if not is_blocked and 800 <= min(x, y) and max(x, y) <= 19_200 {
        waiting.push((next_i, next_j))
      }
    }
  }

  false
}

test "there is a route whenever the gaps leave 1 mm to spare" (count: ShapeCount) {
  areas = List.filled_by(count, _ => {
    (x, y) = (tight_spot(), tight_spot())
    if Sim.below(2) == 0 {
      Area.between_corners(x, y, x, tight_spot())
    } else {
      Area.between_corners(x, y, tight_spot(), y)
    }
  })

  shapes = areas.map(area => Shape.occupied(area))
  route = cross(shapes) catch _ {
    expect not has_way_along_edges(areas)
    return
  }

  clearance.check_route(hall_with(shapes), crate, route.legs())
  expect route.stops.last() == (18_000, 10_000)
}
