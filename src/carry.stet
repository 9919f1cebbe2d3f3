// A list of sculptures to move, and the rules for carrying each of them.
import ./clearance { Body, empty_hook, is_clear_of, need_on }
import ./geometry { Leg, Mm, Point }
import ./hall { Hall, Kg, Name, Shape, Thing }
import ./job { Halt }
import ./refusal { LoadRefusal, Refusal }
import ./rigging { Load }

pub const max_orders = 20

// A sculpture, and the spot that its center has to end up on.
pub data Order { name: Name, x: Mm, y: Mm }

pub type Orders = List<Order>
  where 1 <= it.size <= max_orders and every j in 0..it.size {
    every i in 0..j { it[i].name != it[j].name }
  }

pub type Route = List<Leg>
  where it.size > 0 and every i in 1..it.size { it[i].from == it[i - 1].to }

pub data Carry {
  load: Load,
  fetch: Route?,  // takes the empty hook down to the sculpture, unless that's on the hook already
  haul: Route,    // takes the load from there to the floor at its spot
}
  where haul[haul.size - 1].to.z == load.body.height
    and (if fetch is some(route) { route[route.size - 1].to == haul[0].from } else { true })

// Each is for a different sculpture, and begins where the one before it ends, with an empty hook.
pub type Carries = List<Carry>
  where it.size > 0
    and every i in 1..it.size {
      it[i].fetch is some(fetch) and fetch[0].from == it[i - 1].spot()
    }
    and every j in 0..it.size {
      every i in 0..j { it[i].load.name != it[j].load.name }
    }

// Where the hook takes hold, or has hold already.
pub fn Carry.grip(self) -> Point { @haul[0].from }

// Where the hook lets go.
pub fn Carry.spot(self) -> Point { @haul[@haul.size - 1].to }

// Whether the load has room all along its haul and on its spot, as far as this shape goes.
pub spec fn Carry.passes(self, shape: Shape) -> Bool {
  every leg in @haul {
    every point: Point {
      if leg.has_ahead(leg.from, point) { is_clear_of(shape, @load.body, point, need_on(leg), 0) }
    }
  }
}

pub spec fn Carry.has_way(self, hall: Hall) -> Bool {
  every thing in hall.things { thing.name == @load.name or @passes(thing.shape) }
}

// Whether the map has the sculpture on its spot, with its size and weight.
pub spec fn Carry.is_done(self, hall: Hall) -> Bool {
  any thing in hall.things { @load.stands_at(thing, @spot()) }
}

// Whether the map has a sculpture of this name with its center on the spot.
pub spec fn Order.is_done(self, hall: Hall) -> Bool {
  any thing in hall.things {
    thing.name == @name and thing.shape is :sculpture(found) and found.x == @x and found.y == @y
  }
}

pub spec fn Carry.does(self, order: Order) -> Bool {
  @load.name == order.name and @spot().x == order.x and @spot().y == order.y
}

// Whether the carries do all of the orders that aren't done yet, and nothing else.
pub spec fn are_for(carries: [Carry], orders: [Order], hall: Hall) -> Bool {
  (every order in orders {
    order.is_done(hall) or any carry in carries { carry.does(order) }
  })
    and every carry in carries {
      any order in orders { carry.does(order) }
    }
}

pub fn Carry.begins_at(self, hook: Point, held: Load?) -> Bool {
  route = @fetch else return held == @load and hook == @grip()
  held is none and hook == route[0].from
}

pub fn Carry.duration(self, hall: Hall) -> Duration {
  fetching = if @fetch is some(route) { job.time_for(hall, empty_hook, route) } else { 0s }
  fetching + job.time_for(hall, @load.body, @haul)
}

// Whether this is the sculpture, with the place, size and weight that the carry was planned for.
pub fn Carry.is_for(self, thing: Thing) -> Bool {
  claim result == @load.stands_at(thing, @grip())

  thing.name == @load.name
    and thing.shape is :sculpture(found)
    and Point { x: found.x, y: found.y, z: found.height } == @grip()
    and Body { radius: found.radius, height: found.height } == @load.body
    and found.weight == @load.weight
}

// Whether the thing would be in the load's way, or on its spot.
pub fn Carry.is_blocked_by(self, thing: Thing) -> Bool {
  claim result or thing.name == @load.name or @passes(thing.shape)

  thing.name != @load.name
    and not @haul.all(leg => clearance.clears(thing.shape, @load.body, leg, leg.from, need_on(leg)))
}

// Why the sculpture may not be lifted and hauled on this map, if it may not.
pub fn Carry.reason_to_halt(self, hall: Hall) -> Halt? {
  if not hall.things.any(thing => @is_for(thing)) { return :lift_refused }
  if hall.things.any(thing => @is_blocked_by(thing)) { :blocked } else { none }
}

// The same, for one thing that's mapped while the hook is on its way to the sculpture.
pub fn Carry.halt_for(self, thing: Thing) -> Halt? {
  if thing.name == @load.name and not @is_for(thing) { return :lift_refused }
  if @is_blocked_by(thing) { :blocked } else { none }
}

// Changes a copy of the map, as the carry will change the real one.
pub fn Carry.rehearse(self, edit hall: Hall) {
  if @fetch is not none { hall.remove(@load.name) }
  hall.add(@load.mapped_at(@spot()))
}

// Leaves out the sculptures that are on their spots. Fails if the load on the hook isn't listed, or
// for the first of the others that's no sculpture that the crane could lift.
pub fn still_to_do(orders: [Order], hall: Hall, load: Load?, capacity: Kg) -> List<Order> {
  claim if succeeds {
    every order in orders { order.is_done(hall) or result.has(order) }
  }

  claim if succeeds {
    every order in result { orders.has(order) }
  }

  if load is some(held) and not orders.any(order => order.name == held.name) { fail Refusal.loaded }

  left = orders.filter(order => not order.is_met(hall))
  for order in left {
    if load?.name == order.name { continue }
    _ = rigging.find_sculpture(hall, order.name, capacity) catch refusal {
      fail LoadRefusal { name: order.name, refusal }
    }
  }

  left
}

fn Order.is_met(self, hall: Hall) -> Bool {
  claim result == @is_done(hall)

  hall.find(@name)?.shape is some(:sculpture(found)) and (found.x, found.y) == (@x, @y)
}

// The map may have changed while a list was planned. This fails unless the carries still do just
// the orders that are `left`, and each will be clear at its turn.
pub fn check_against_map(left: [Order], carries: [Carry], hall: Hall) {
  claim if succeeds {
    every order in left {
      any carry in carries { carry.does(order) }
    }
  }

  claim if succeeds {
    every carry in carries {
      any order in left { carry.does(order) }
    }
  }

  claim if succeeds and carries.size > 0 { carries[0].has_way(hall) }

  is_current = left.all(order => carries.any(carry => carry.order() == order))
    and carries.all(carry => left.has(carry.order()))
    and carries.all(carry => carry.fetch is none or hall.things.any(thing => carry.is_for(thing)))
  if not is_current { fail Refusal.interrupted }

  var later = copy hall
  for i, carry in carries {
    // Only the first carry is checked against the map as it is now.
    invariant if i == 0 { later == hall } else { carries[0].has_way(hall) }

    carry.check_way(later) catch refusal { fail LoadRefusal { name: carry.load.name, refusal } }
    carry.rehearse(edit later)
  }
}

fn Carry.order(self) -> Order { Order { name: @load.name, x: @spot().x, y: @spot().y } }

fn Carry.check_way(self, hall: Hall) {
  claim if succeeds { @has_way(hall) }

  if @fetch is some(route) { clearance.check_route(hall, empty_hook, route) }
  if hall.things.first_where(thing => @is_blocked_by(thing)) is some(blocker) {
    fail Refusal.blocked(blocker.name)
  }
}

// Whether `left` is the end of the list, and each carry before that has its sculpture on its spot.
pub spec fn are_done_but(left: [Carry], carries: [Carry], hall: Hall) -> Bool {
  done = carries.size - left.size
  done >= 0 and left == carries[done..] and every i in 0..done { carries[i].is_done(hall) }
}

// Whether the two maps are the same, apart from the sculptures of these carries.
pub spec fn moves_only(carries: [Carry], before: Hall, after: Hall) -> Bool {
  every thing: Thing {
    after.things.has(thing) == before.things.has(thing)
      or any carry in carries { carry.load.name == thing.name }
  }
}
