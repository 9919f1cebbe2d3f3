// The small hall, and the things in it, that the crane's and the sequencer's tests share.
import ./crane { Crane }
import ./geometry { Area, Mm }
import ./hall { Hall, Kg, Name, Sculpture, Thing }

// The hook starts at (10000, 5000, 7000).
pub fn new_crane() -> Crane {
  Crane.new(Hall.new(20_000, 10_000, 8_000), 1_000, Clock.monotonic())
}

pub fn crane_with(things: [Thing]) -> Crane {
  var crane = new_crane()
  for thing in things { crane.add(thing) }
  crane
}

pub fn across_hall(x1: Mm, x2: Mm) -> Area { Area.between_corners(x1, 0, x2, 10_000) }

pub fn statue(name: Name, x: Mm, height: Mm = 1_500, weight: Kg = 900) -> Thing {
  Thing { name, shape: :sculpture(Sculpture { x, y: 5_000, radius: 500, height, weight }) }
}

pub fn wall_at(x: Mm, height: Mm) -> Thing {
  Thing { name: "wall", shape: :obstacle(across_hall(x, x + 100), height) }
}

pub fn crew_at(x: Mm, y: Mm = 5_000) -> Thing {
  Thing { name: "crew", shape: :occupied(Area.between_corners(x, y, x, y)) }
}
