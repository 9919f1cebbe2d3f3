// Puts a list of sculptures in order, and plans each carry. Like the planner, it only proposes.
import ./carry { Carry, Order, Orders }
import ./clearance { Body, empty_hook, shortest_rope }
import ./crane { Crane }
import ./geometry { Leg, Mm, Point }
import ./hall { Hall, Kg }
import ./planner { Plan }
import ./refusal { LoadRefusal, Refusal }
import ./rigging { Load }

// Plans one GOTO, or gives up because the whole list has been called off.
type Router = fn(Hall, Body, Point, Mm, Mm) -> Plan fails Refusal | NoAnswer

// `travel` is the part of the carry that a GOTO with the load would make.
pub data Proposal { carry: Carry, travel: Plan }

// The map and the hook, as the carries so far will leave them.
data Scene { hall: Hall, hook: Point, capacity: Kg }

pub fn plan(crane: Crane, orders: Orders, find_route: Router) -> List<Proposal> {
  var left = carry.still_to_do(orders, crane.hall, crane.load, crane.capacity)
  var scene = Scene { hall: crane.hall, hook: crane.hook, capacity: crane.capacity }
  var proposals = List<Proposal>()
  while not left.is_empty() {
    next = if proposals.is_empty() and crane.load is some(load) {
      order = left.first_where(order => order.name == load.name) else panic("it isn't listed")
      scene.plan_haul(load, order, find_route) catch Refusal(refusal) {
        fail LoadRefusal { name: load.name, refusal }
      }
    } else {
      scene.plan_next(left, find_route)
    }

    left.retain(order => order.name != next.carry.load.name)
    next.carry.rehearse(edit scene.hall)
    scene.hook = next.carry.spot()
    proposals.push(next)
  }

  proposals
}

// Plans the first of them that can be carried. If none can, it fails for the first.
fn Scene.plan_next(self, left: [Order], find_route: Router) -> Proposal {
  var first_refusal: Refusal? = none
  for i, order in left {
    if not @is_worth_planning(order) { continue }
    return @plan_carry(order, find_route) catch Refusal(refusal) {
      if i == 0 { first_refusal = refusal }
      continue
    }
  }

  // If it was skipped, an earlier step than the one that ruled it out may be refused too.
  name = left[0].name
  if first_refusal is some(refusal) { fail LoadRefusal { name, refusal } }
  @plan_carry(left[0], find_route) catch Refusal(refusal) { fail LoadRefusal { name, refusal } }
}

// A list can take 210 tries, and a route can take seconds. Most tries that fail are for a spot that
// hasn't been cleared yet, and this rules those out with no search.
fn Scene.is_worth_planning(self, order: Order) -> Bool {
  {
    found = rigging.find_sculpture(@hall, order.name, @capacity)
    top = Point { x: found.x, y: found.y, z: @hall.height - shortest_rope }
    lift = rigging.plan_lift(@hall, order.name, top, @capacity)
    spot = Point { x: order.x, y: order.y, z: found.height }
    clearance.check_point(lift.hall_after, lift.load.body, spot, :to_hang)
  } catch Refusal(_) {
    return false
  }

  true
}

// A GOTO to the sculpture's center and a LIFT, and then the haul.
fn Scene.plan_carry(self, order: Order, find_route: Router) -> Proposal {
  found = rigging.find_sculpture(@hall, order.name, @capacity)
  arrival = find_route(@hall, empty_hook, @hook, found.x, found.y)
  above = Point { x: found.x, y: found.y, z: arrival.height }
  lift = rigging.plan_lift(@hall, order.name, above, @capacity)
  lifted = Scene { ..self, hall: lift.hall_after, hook: lift.rise.to }
  Proposal { carry: onward, travel } = lifted.plan_haul(lift.load, order, find_route)
  fetch = moving_legs(arrival) + [Leg { from: above, to: lift.grip }]
  Proposal { carry: Carry { load: lift.load, fetch, haul: [lift.rise] + onward.haul }, travel }
}

// A GOTO to the spot and a LOWER, for a load that's on the hook.
fn Scene.plan_haul(self, load: Load, order: Order, find_route: Router) -> Proposal {
  travel = find_route(@hall, load.body, @hook, order.x, order.y)
  above = Point { x: order.x, y: order.y, z: travel.height }
  descent = Leg { from: above, to: Point { ..above, z: load.body.height } }
  clearance.check_route(@hall, load.body, [descent])
  Proposal { carry: Carry { load, fetch: none, haul: moving_legs(travel) + [descent] }, travel }
}

// A plan's first leg is its rise, even if it has none, and that would be a pause in the list.
fn moving_legs(route: Plan) -> List<Leg> { route.legs().filter(leg => leg.from != leg.to) }
