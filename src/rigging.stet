// The rules for picking a sculpture up.
import ./clearance { Body, empty_hook, headroom, is_clear_of, is_inside, is_safe, need_on }
import ./geometry { Leg, Point }
import ./hall { Hall, Kg, Name, Sculpture, Thing }
import ./refusal { Refusal }

// How far off a sculpture's center the hook may be, in mm. The crane closes that gap before it
// lowers the hook, so the sculpture is never pulled sideways.
pub const aim_tolerance = 100

// A sculpture that's on the hook, and so off the map.
pub data Load { name: Name, body: Body, weight: Kg } where body.is_load

pub data Lift {
  load: Load,
  grip: Point,  // where the hook takes hold
  hall_after: Hall,
  rise: Leg,  // takes the load off the floor
}

pub spec fn Load.is_mapped_as(self, thing: Thing) -> Bool {
  thing.name == @name
    and thing.shape is :sculpture(sculpture)
    and sculpture.weight == @weight
    and sculpture.radius == @body.radius
    and sculpture.height == @body.height
}

// Whether the thing is this load, standing with the middle of its top at that point.
pub spec fn Load.stands_at(self, thing: Thing, top: Point) -> Bool {
  @is_mapped_as(thing)
    and thing.shape is :sculpture(sculpture)
    and (sculpture.x, sculpture.y, sculpture.height) == (top.x, top.y, top.z)
}

// Whether the map has this load as a sculpture, with its top under the hook, and its center within
// `tolerance`.
pub spec fn is_under(hall: Hall, load: Load, hook: Point, tolerance: Int) -> Bool {
  any thing in hall.things {
    load.is_mapped_as(thing)
      and thing.shape is :sculpture(sculpture)
      and sculpture.height <= hook.z
      and (hook.x - sculpture.x) * (hook.x - sculpture.x)
          + (hook.y - sculpture.y) * (hook.y - sculpture.y)
        <= tolerance * tolerance
  }
}

// Whether the load was a sculpture of that size and weight on the `earlier` map, which has lost
// nothing else.
pub spec fn is_taken_off(hall: Hall, load: Load, earlier: Hall) -> Bool {
  hall.is_without(load.name, earlier) and any thing in earlier.things { load.is_mapped_as(thing) }
}

// Whether the load stands on the floor under the hook, and is the last thing on the map, which
// otherwise has just what it had `earlier`.
pub spec fn is_set_down(hall: Hall, load: Load, hook: Point, earlier: Hall) -> Bool {
  hook.z == load.body.height
    and hall.things.last() is some(thing)
    and hall.things == earlier.things + [thing]
    and load.is_mapped_as(thing)
    and thing.shape is :sculpture(sculpture)
    and (sculpture.x, sculpture.y) == (hook.x, hook.y)
}

// Whether the map has a sculpture of this name that's light enough and under the hook, and there's
// room for the hook to center itself and come down, and for the sculpture to rise.
pub spec fn can_lift(hall: Hall, name: Str, hook: Point, capacity: Kg) -> Bool {
  any thing in hall.things {
    thing.name == name
      and thing.shape is :sculpture(sculpture)
      and sculpture.weight <= capacity
      and sculpture.height <= hook.z
      and (hook.x - sculpture.x) * (hook.x - sculpture.x)
          + (hook.y - sculpture.y) * (hook.y - sculpture.y)
        <= 100 * 100
      and is_free_to_lift(hall, name, sculpture, hook)
  }
}

spec fn is_free_to_lift(hall: Hall, name: Str, sculpture: Sculpture, hook: Point) -> Bool {
  body = Body { radius: sculpture.radius, height: sculpture.height }
  grip = Point { x: sculpture.x, y: sculpture.y, z: sculpture.height }
  centering = Leg { from: hook, to: Point { ..grip, z: hook.z } }
  is_safe(hall, empty_hook, centering, need_on(centering))
    and is_inside(hall, body, grip, :to_hang)
    and grip.z + 200 <= hall.height - clearance.shortest_rope
    and every other in hall.things {
      other.name == name or is_clear_of(other.shape, body, grip, :to_hang, 0)
    }
}

// Fails unless the named sculpture may be lifted, with the hook where it is.
pub fn plan_lift(hall: Hall, name: Name, hook: Point, capacity: Kg) -> Lift {
  claim if succeeds {
    result.load.weight <= capacity and result.rise.from == result.grip
  }

  claim if succeeds {
    result.load.name == name and is_under(hall, result.load, hook, aim_tolerance)
  }

  claim if succeeds { is_under(hall, result.load, result.grip, 0) }
  claim if succeeds { is_taken_off(result.hall_after, result.load, hall) }

  claim if succeeds {
    is_safe(result.hall_after, result.load.body, result.rise, need_on(result.rise))
  }

  claim if can_lift(hall, name, hook, capacity) {
    succeeds and every leg in result.approach(hook) { is_safe(hall, empty_hook, leg, need_on(leg)) }
  }

  sculpture = find_sculpture(hall, name, capacity)
  if not is_above(hook, sculpture) { fail Refusal.not_above }

  body = Body { radius: sculpture.radius, height: sculpture.height }
  grip = Point { x: sculpture.x, y: sculpture.y, z: sculpture.height }
  rise = Leg { from: grip, to: Point { ..grip, z: grip.z + headroom } }
  var hall_after = copy hall
  hall_after.remove(name)
  clearance.check_route(hall_after, body, [rise])
  Lift { load: Load { name, body, weight: sculpture.weight }, grip, hall_after, rise }
}

// Fails unless the map has a sculpture of this name that's light enough.
pub fn find_sculpture(hall: Hall, name: Str, capacity: Kg) -> Sculpture {
  thing = hall.find(name) else fail Refusal.unknown_name
  :sculpture(sculpture) = thing.shape else fail Refusal.not_a_sculpture
  if sculpture.weight > capacity { fail Refusal.too_heavy }
  sculpture
}

fn is_above(hook: Point, sculpture: Sculpture) -> Bool {
  (dx, dy) = (hook.x - sculpture.x, hook.y - sculpture.y)
  dx * dx + dy * dy <= aim_tolerance * aim_tolerance and hook.z >= sculpture.height
}

// Centers the hook over the sculpture, and then lowers it.
pub fn Lift.approach(self, hook: Point) -> List<Leg> {
  centered = Point { ..@grip, z: hook.z }
  [Leg { from: hook, to: centered }, Leg { from: centered, to: @grip }]
}

// What goes on the map when the load is set down under the hook.
pub fn Load.mapped_at(self, hook: Point) -> Thing {
  Body { radius, height, .. } = @body
  sculpture = Sculpture { x: hook.x, y: hook.y, radius, height, weight: @weight }
  Thing { name: @name, shape: :sculpture(sculpture) }
}
