// Chooses a lifting height and a route. It only proposes: the crane checks each route for itself.
import ./clearance { Body, headroom, shortest_rope }
import ./detour
import ./geometry { Leg, Mm, Point }
import ./hall { Hall, Shape }
import ./motion
import ./refusal { Refusal }

const max_heights_tried = 8

// The hook rises to `height`, and then travels through each of the `stops`.
pub data Plan { from: Point, height: Mm, stops: List<(Mm, Mm)> }

pub fn Plan.legs(self) -> List<Leg> {
  claim result.size > 0 and result[0].from == @from
  claim every i in 1..result.size { result[i].from == result[i - 1].to }

  var at = Point { ..@from, z: @height }
  var legs: List<Leg> = [Leg { from: @from, to: at }]
  for (x, y) in @stops {
    invariant legs.size > 0 and legs[legs.size - 1].to == at

    to = Point { ..at, x, y }
    legs.push(Leg { from: at, to })
    at = to
  }

  legs
}

pub fn Plan.duration(self, hall: Hall, body: Body) -> Duration {
  var total = 0s
  for leg in @legs() {
    total += motion.time_for(leg, clearance.rig(hall, body, leg.from))
  }

  total
}

// The first try goes over all that it can, so it finds a route if there is one. Each later try has
// to stay below the one before, by going around the tallest thing that it crossed. The quickest
// wins.
pub fn plan(hall: Hall, body: Body, from: Point, x: Mm, y: Mm) -> Plan {
  claim if succeeds { result.from == from }

  top: Mm = hall.height - shortest_rope
  check_ends(hall, body, from, Point { x, y, z: top })
  var latest =
    plan_below(hall, body, from, Point { x, y, z: top }, forever) else fail Refusal.no_route
  var best = latest
  for _ in 1..max_heights_tried {
    if latest.height == lowest_height(body, from) { break }
    to = Point { x, y, z: latest.height - 1 }
    latest = plan_below(hall, body, from, to, cost(best, hall, body)) else break
    if cost(latest, hall, body) < cost(best, hall, body) { best = latest }
  }

  best
}

// Fails with the name of whatever covers either end, which tells a planner more than `no_route`.
fn check_ends(hall: Hall, body: Body, from: Point, to: Point) {
  if is_hemmed_in(hall, body, from) { check_way_out(hall, body, from, Point { ..from, z: to.z }) }
  clearance.check_point(hall, body, to, :to_travel)
}

fn is_hemmed_in(hall: Hall, body: Body, hook: Point) -> Bool {
  staying = Leg { from: hook, to: hook }
  not clearance.is_in_reach(hall, body, hook, :to_hang)
    or hall.things.any(thing => not clearance.clears(thing.shape, body, staying, hook, :to_hang))
}

// The empty hook may rise out of a sculpture, but has to get high enough to travel over it.
// Whatever else hems the hook in blocks the rise too.
fn check_way_out(hall: Hall, body: Body, from: Point, top: Point) {
  clearance.check_route(hall, body, [Leg { from, to: top }])
  clearance.check_point(hall, body, top, :to_travel)
}

// The hoist counts twice, since the load will have to come down again.
fn cost(plan: Plan, hall: Hall, body: Body) -> Duration {
  rig = clearance.rig(hall, body, plan.from)
  plan.duration(hall, body) + motion.time_for(plan.legs()[0], rig)
}

// Plans a route that goes no higher than `to`, and no higher than it has to.
fn plan_below(hall: Hall, body: Body, from: Point, to: Point, limit: Duration) -> Plan? {
  claim if result is some(plan) { plan.from == from }

  too_tall = hall.things
    .filter(thing => not (height_over(thing.shape, body) is some(height) and height <= to.z))
    .map(thing => thing.shape.footprint())
  points = try detour.find(hall, body, too_tall, Point { ..from, z: to.z }, to, limit)

  var height = lowest_height(body, from)
  for i in 1..points.size {
    leg = Leg { from: points[i - 1], to: points[i] }
    for thing in hall.things {
      if leg.misses(leg.from, thing.shape.footprint(), body.reach()) { continue }
      height = max(height, height_over(thing.shape, body) else panic("a detour crosses people"))
    }
  }

  stops = points[1..].filter(point => point != points[0]).map(point => (point.x, point.y))
  Plan { from, height, stops }
}

// A route never lowers the hook.
fn lowest_height(body: Body, from: Point) -> Int { max(from.z, body.height + headroom) }

// How high the hook has to be to carry the load over the shape, if it may at all.
fn height_over(shape: Shape, body: Body) -> Int? { (try shape.top()) + headroom + body.height }
