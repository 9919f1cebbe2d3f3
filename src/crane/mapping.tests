import ../carry { Order }
import ../fixtures { across_hall, crew_at, new_crane, statue, wall_at }
import ../hall { Sculpture, Shape }

// ## Things in the way

test "an area that's mapped ahead brakes the crane, and one that's behind it doesn't" {
  var crane = new_crane()
  crane.hold(:plus_x, 10s)
  crane.add(Thing { name: "behind", shape: :occupied(across_hall(9_000, 11_000)) })
  expect crane.job is some(job) and job.halt is none
  crane.add(Thing { name: "ahead", shape: :occupied(across_hall(14_000, 15_000)) })
  crane.run_to_end()
  expect crane.halt == :blocked and crane.hook.x == 12_000
}

test "an area that's mapped on a later leg brakes the crane" {
  var crane = new_crane()
  crane.add(Thing {
    name: "crew",
    shape: :occupied(Area.between_corners(14_000, 0, 15_000, 8_000)),
  })

  crane.follow(crane.route_to(18_000, 1_000), copy crane)
  crane.wait(2s)
  crane.add(Thing {
    name: "cart",
    shape: :occupied(Area.between_corners(17_900, 900, 18_000, 1_000)),
  })

  crane.run_to_end()
  expect crane.halt == :blocked and crane.hook.x < 12_000
}

test "a wall that's remapped into the way brakes the crane, unless that's refused" {
  var crane = new_crane()
  crane.add(wall_at(15_000, 6_800))
  crane.go_to(18_000, 5_000)
  crane.wait(2s)
  crane.remap(wall_at(16_000, 6_800))
  expect crane.remap(Thing { ..crew_at(16_000), name: "wall" }) fails :wrong_kind
  expect crane.remap(crew_at(16_000)) fails :unknown_name
  expect crane.job is some(job) and job.halt is none

  crane.remap(wall_at(16_000, 6_801))
  crane.run_to_end()
  expect crane.halt == :blocked and crane.hook.x < 12_000
}

// ## People who are too close

test "people are too close by the last millimeter of braking, and not by what's behind the hook" {
  var crane = loaded_crane()
  crane.go_to(18_000, 5_000)
  crane.wait(each(0s, 10ms, 500ms, 2s, 9s))
  crane.stop()
  crane.wait(each(0s, 1s, 1m))
  var at_rest = copy crane
  at_rest.run_to_end()

  (behind, ahead) = (crane.hook.x - 800, at_rest.hook.x + 800)
  expect crane.is_too_close_to(across_hall(ahead - 1, 20_000))
  expect not crane.is_too_close_to(across_hall(ahead, 20_000))
  expect crane.is_too_close_to(across_hall(0, behind + 1))
  expect not crane.is_too_close_to(across_hall(0, behind))
}

test "people are too close if the braking hook cuts their corner, though both its ends are clear" {
  var crane = new_crane()
  crane.go_to(14_000, 9_000)
  crane.wait(3s)
  (x, y) = (crane.hook.x + 500, crane.hook.y - 100)
  (shift, is_too_close) = each((-1, true), (3, false))
  area = Area.between_corners(x + shift, 0, 20_000, y)
  crane.stop()
  expect crane.is_too_close_to(area) == is_too_close
  crane.run_to_end()
  expect not crane.is_too_close_to(area)
}

// ## Names and kinds

test "a load keeps its name and its place on a full map" {
  var crane = loaded_crane()
  corner = Shape.occupied(Area.between_corners(0, 0, 1, 1))
  expect crane.add(Thing { name: "bull", shape: corner }) fails :name_taken
  for i in 0..1_999 { crane.add(Thing { name: "crew-{i}", shape: corner }) }
  expect crane.add(Thing { name: "more", shape: corner }) fails :map_full
  crane.lower()
  crane.run_to_end()
  expect crane.hall.find("bull")?.shape == :sculpture(under_hook)
}

test "a thing is remapped where it is on the map, and only as its own kind" {
  things: List<Thing> = [wall_at(1_000, 500), crew_at(3_000), statue("a", 5_000)]
  changes: List<Thing> = [wall_at(2_000, 900), crew_at(4_000), statue("a", 6_000)]
  var crane = new_crane(), expected = copy things
  for thing in things { crane.add(thing) }

  (named, shaped) = (each(0..3), each(0..3))
  change = Thing { name: things[named].name, shape: changes[shaped].shape }
  expect crane.remap(Thing { ..change, name: "ghost" }) fails :unknown_name
  if named == shaped {
    crane.remap(change)
    expected[named] = change
  } else {
    expect crane.remap(change) fails :wrong_kind
  }

  expect crane.hall.things == expected
}

test "the load on the hook isn't remapped, until it has been set down" {
  var crane = loaded_crane()
  heavier = Thing { name: "bull", shape: :sculpture(Sculpture { ..under_hook, weight: 1_001 }) }

  expect crane.remap(heavier) fails :loaded
  expect crane.remap(Thing { ..crew_at(1_000), name: "bull" }) fails :wrong_kind
  crane.lower()
  crane.run_to_end()
  expect crane.hall.find("bull")?.shape == :sculpture(under_hook)
  crane.remap(heavier)
  expect crane.lift("bull") fails :too_heavy
}

// ## Sculptures around the hook

type Reachable = Int where 0 <= it <= 6_800

type Nearby = Int where -900 <= it <= 900

data Neighbor { x: Nearby, y: Nearby, height: Reachable }

type Neighbors = List<Neighbor> where 1 <= it.size <= 3

fn Neighbor.mapped_as(self, name: Name) -> Thing {
  sculpture = Sculpture { ..under_hook, x: 10_000 + @x, y: 5_000 + @y, height: @height }
  Thing { name, shape: :sculpture(sculpture) }
}

type WayOut = jog | go_to | carry

test "the empty hook gets out from among any sculptures, and touches none once it travels" (
  z: Reachable,
  neighbors: Neighbors,
  way_out: WayOut,
) {
  var crane = new_crane()
  crane.hoist_to(z)
  crane.run_to_end()
  crane.add(statue("a", 2_000))
  for i, neighbor in neighbors { crane.add(neighbor.mapped_as("near-{i}")) }
  match way_out {
    :jog => crane.jog_now(:up)
    :go_to => crane.go_to(18_000, 5_000)
    :carry => crane.carry_now([Order { name: "a", x: 4_000, y: 5_000 }])
  }

  while crane.job is not none {
    if way_out is :jog { crane.jog_now(:up) }
    for thing in copy crane.hall.things { crane.remap(thing) }
    crane.wait(100ms)
    is_rising = crane.hook.x == 10_000 and crane.hook.y == 5_000
    expect is_rising or not crane.hall.things.any(thing => crane.is_touching(thing.shape))
  }

  expect crane.halt is none and (way_out is not :jog or crane.hook.z == 7_000)
}

// The smallest load takes up no more room than the empty hook.
test "a sculpture still blocks and brakes a load that's rising, however small" {
  var crane = crane_with_bull(each(under_hook, Sculpture { ..under_hook, radius: 0, height: 0 }))
  crane.lift("bull")
  crane.run_to_end()
  crane.jog_now(:up)
  crane.add(statue("a", 10_000))
  crane.run_to_end()
  expect crane.halt == :blocked and crane.jog_now(:up) fails :blocked("a")
  expect crane.route_to(18_000, 5_000) fails :blocked("a")
}

test "a sculpture in the way of the travel after a rise brakes the hook, which can rise again" {
  var crane = new_crane()
  crane.hoist_to(1_000)
  crane.run_to_end()
  crane.add(statue("a", 10_000))
  crane.go_to(18_000, 5_000)
  crane.wait(1s)
  crane.remap(Neighbor { x: 0, y: 0, height: 1_501 }.mapped_as("a"))
  crane.run_to_end()
  expect crane.halt == :blocked and crane.hook.x == 10_000
  crane.jog_now(:up)
}
