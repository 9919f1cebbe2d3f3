// Finds a way around areas, at one height. It's an A* search over their corners.
import graph
import ./clearance { Body }
import ./geometry { Area, Leg, Mm, Point }
import ./hall { Hall }
import ./motion
import ./pendulum { Rig }

// A place to turn. For a corner, `slant` is 1 if it points along x = y or straight against that,
// and otherwise -1. It's 0 for the two ends of the route.
data Turn { point: Point, slant: Int }

const start = 0
const goal = 1

// Returns a quick way that stays clear of all the areas, as its points from `from` to `to`. Returns
// none if there's no way, or none that could take less than `limit`.
pub fn find(
  hall: Hall,
  body: Body,
  take areas: List<Area>,
  from: Point,
  to: Point,
  limit: Duration,
) -> List<Point>? {
  require from.z == to.z

  rig = clearance.rig(hall, body, from)
  turns = [Turn { point: from, slant: 0 }, Turn { point: to, slant: 0 }]
    + corners(hall, body, areas, from.z)
  time_left = turns.map(turn => travel_ms(turn.point, to, rig))

  var search = graph.Search.new(turns.size)
  search.start([graph.Step { to: start, cost: 0 }])
  while search.next() is some((at, time_so_far)) {
    if at == goal {
      return (try search.paths.path(goal)).nodes.map(node => turns[node].point)
    }

    // What's near is likeliest to be in the way, so it's tested first.
    here = turns[at]
    areas.sort_by_int(area => area.distance_to(here.point))
    for next, there in turns {
      // Whether a leg is clear costs the most to find out, so that's asked last.
      if not wraps_around(here, there) { continue }
      best = search.paths.cost(next) else limit.ms() - time_left[next]
      if time_so_far >= best { continue }
      time = travel_ms(here.point, there.point, rig)
      if time_so_far + time >= best { continue }
      if misses_all(edit areas, Leg { from: here.point, to: there.point }, body.reach()) {
        _ = search.relax(graph.Step { to: next, cost: time, heuristic: time_left[next] })
      }
    }
  }

  none
}

fn travel_ms(from: Point, to: Point, rig: Rig) -> u32 {
  if from == to { 0 } else { u32(motion.time_for(Leg { from, to }, rig).ms()) }
}

// Returns the places just outside the corners of the areas, where the load has room to turn.
fn corners(hall: Hall, body: Body, areas: [Area], z: Mm) -> List<Turn> {
  berth = body.reach() + 1  // A slanting leg needs 1 mm more, for rounding.
  var turns = List<Turn>()
  for area in areas {
    for (x, side_x) in [(area.min_x - berth, -1), (area.max_x + berth, 1)] {
      for (y, side_y) in [(area.min_y - berth, -1), (area.max_y + berth, 1)] {
        point = Point { x: Mm.of(x) else continue, y: Mm.of(y) else continue, z }
        staying = Leg { from: point, to: point }
        if clearance.is_in_reach(hall, body, point, :to_travel)
            and areas.all(other => staying.misses(point, other, body.reach())) {
          turns.push(Turn { point, slant: side_x * side_y })
        }
      }
    }
  }

  turns
}

// A taut route only brushes a corner, so a leg that points into one is no use. That doesn't hold
// for the route's ends, which may be nearer to an area than its corners' turns are.
fn wraps_around(a: Turn, b: Turn) -> Bool {
  slope = (b.point.x - a.point.x) * (b.point.y - a.point.y)
  a.slant == 0 or b.slant == 0 or (slope * a.slant <= 0 and slope * b.slant <= 0)
}

// An area that's in the way moves to the front, since it's likely to block the next leg too.
fn misses_all(edit areas: List<Area>, leg: Leg, margin: Mm) -> Bool {
  at = areas.find_where(area => not leg.misses(leg.from, area, margin)) else return true
  areas.swap(0, at)
  false
}
