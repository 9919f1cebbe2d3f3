// The reply to a poll.
import ./crane { Crane }
import ./hall { Thing }

pub fn describe(crane: Crane) -> Text {
  (sway_x, sway_y) = crane.swing.sway(crane.hook)
  (clearance, nearest) = find_nearest(crane)
  halt = crane.job?.halt else crane.halt
  var fields: List<Text> = [
    "state={activity(crane)}",
    "x={crane.hook.x} y={crane.hook.y} z={crane.hook.z}",
    "sway_x={whole_mm(sway_x)} sway_y={whole_mm(sway_y)}",
    "clearance={whole_mm(clearance)} nearest={nearest}",
    "load={crane.load?.name else "(none)"} kg={crane.tension()}",
    "halt={halt?.name else "none"}",
  ]

  if crane.carries().first() is some(current) {
    fields.push("carry={current.load.name} left={crane.carries().size - 1}")
  }

  fields.join(" ")
}

fn whole_mm(mm: F64) -> Int {
  mm.round().to_int() else panic("the simulation has diverged")
}

fn activity(crane: Crane) -> Text {
  job = crane.job else return if crane.is_snagged { "snagged" } else { "idle" }
  if job.halt is not none { return "braking" }
  if crane.is_settling() { return "settling" }
  if job.motion.leg.is_vertical() { "hoisting" } else { "traveling" }
}

// The space that the load takes up at this moment, with its sway.
data Extent { min_x: F64, min_y: F64, max_x: F64, max_y: F64, underside: F64 }

fn extent_of(crane: Crane) -> Extent {
  (sway_x, sway_y) = crane.swing.sway(crane.hook)
  x = F64(crane.hook.x) + sway_x
  y = F64(crane.hook.y) + sway_y
  radius = F64(crane.body().radius)
  Extent {
    min_x: x - radius,
    min_y: y - radius,
    max_x: x + radius,
    max_y: y + radius,
    underside: F64(crane.hook.z - crane.body().height),
  }
}

// An occupied area reaches all the way up.
fn Extent.distance_to(self, thing: Thing) -> F64 {
  area = thing.shape.footprint()
  x = max(F64(area.min_x) - @max_x, @min_x - F64(area.max_x))
  y = max(F64(area.min_y) - @max_y, @min_y - F64(area.max_y))
  z = if thing.shape.top() is some(top) { @underside - F64(top) } else { 0.0 }
  max(x, 0.0).hypot(max(y, 0.0)).hypot(max(z, 0.0))
}

// Returns the distance from the load to whatever is nearest, and its name. No name on the map has
// parentheses.
fn find_nearest(crane: Crane) -> (F64, Text) {
  hall = crane.hall
  load = extent_of(crane)
  to_wall = min(
    min(load.min_x, F64(hall.length) - load.max_x),
    min(load.min_y, F64(hall.width) - load.max_y),
  )

  if hall.things.min_by(thing => load.distance_to(thing)) is some(thing)
      and load.distance_to(thing) <= min(to_wall, load.underside) {
    return (load.distance_to(thing), thing.name)
  }

  if to_wall < load.underside { (to_wall, "(wall)") } else { (load.underside, "(floor)") }
}
