import ../carry { Order }
import ../fixtures { across_hall, crane_with, crew_at, statue }
import ../hall { Sculpture, Shape }
import ../refusal { LoadRefusal }

fn crane_with_pair() -> Crane { crane_with([statue("a", 6_000), statue("b", 12_000)]) }

// b has to go first.
const the_shift: Orders = [
  Order { name: "a", x: 12_000, y: 5_000 },
  Order { name: "b", x: 16_000, y: 5_000 },
]

fn Crane.has_shifted(self) -> Bool {
  @halt is none and @load is none and @hall.things == [statue("b", 16_000), statue("a", 12_000)]
}

test "a list is one move, which takes just as long as was planned" {
  var crane = crane_with_pair()
  var end = crane.now
  for carry in crane.carries_for(the_shift) { end += carry.duration(crane.hall) }
  crane.carry_now(the_shift)
  crane.run_to_end()
  expect crane.has_shifted() and crane.now == end and crane.carries().is_empty()
}

// ## Halts

// Returns the crane at every 37th tick of the shift, and in the ticks around each change of load.
fn moments_of_shift() -> List<Crane> {
  var crane = crane_with_pair(), moments = List<Crane>(), ticks = 0
  crane.carry_now(the_shift)
  while crane.job is not none {
    before = copy crane
    crane.wait(tick)
    if ticks % 37 == 0 or crane.load != before.load { moments.push(before) }
    if crane.load != before.load and crane.job is not none { moments.push(crane) }
    ticks += 1
  }

  moments
}

test "a list that's cut short at any moment stays so, and the same list then finishes the job" {
  is_snag = each(true, false)
  for moment in moments_of_shift() {
    var crane = copy moment
    crane.interrupt(if is_snag { :snag } else { :stop })
    crane.wait(2m)
    expect crane.job is none and crane.halt == if is_snag { Halt.snag } else { Halt.stopped }
    expect crane.load == moment.load and crane.hall.things == moment.hall.things
    expect crane.hook.z == moment.hook.z and crane.carries().is_empty()

    crane.carry_now(the_shift)
    crane.run_to_end()
    expect crane.has_shifted()
  }
}

test "a list can be planned again wherever it's stopped, even on a slant that brushes a corner" {
  var crane = crane_with_pair()
  crew = Area.between_corners(8_000, each(2_000, 4_999), 9_000, each(5_001, 7_777))
  crane.add(Thing { name: "crew", shape: :occupied(crew) })
  crane.hoist_to(1_000)
  crane.run_to_end()
  crane.carry_now(the_shift)
  while crane.job is not none {
    var stopped = copy crane
    stopped.stop()
    stopped.run_to_end()
    expect stopped.carry_now(the_shift) succeeds
    crane.wait(30ms)
  }

  expect crane.halt is none and crane.hook == Point { x: 12_000, y: 5_000, z: 1_500 }
}

test "a pull that's too much for the empty hook ends a list between two carries" {
  var crane = crane_with_pair()
  crane.carry_now(the_shift)
  while crane.load is none { crane.wait(tick) }
  crane.simulate_pull(30)
  crane.run_to_end()
  expect crane.halt == :snag and crane.hook == Point { x: 16_000, y: 5_000, z: 1_500 }
}

// ## Changes to the map while a list runs

test "a later carry that isn't clear at its turn ends the list right there" {
  var crane = crane_with_pair()
  crane.carry_now(the_shift)
  while crane.hook.x < 14_000 { crane.wait(tick) }
  crane.add(each(crew_at(5_201), crew_at(9_000, 5_799), crew_at(12_799)))
  crane.run_to_end()
  expect crane.halt == :blocked and crane.hook == Point { x: 16_000, y: 5_000, z: 1_500 }
  expect crane.load is none and crane.hall.things.has(statue("b", 16_000))
}

test "a later carry whose empty hook can't get to its sculpture ends the list right there" {
  var crane = crane_with_pair()
  crane.carry_now(the_shift)
  while crane.hook.x < 15_500 { crane.wait(tick) }
  crane.add(crew_at(13_500))
  crane.run_to_end()
  expect crane.halt == :blocked and crane.hook == Point { x: 16_000, y: 5_000, z: 1_500 }
}

// The same sculpture, but for one thing.
fn altered(thing: Thing) -> Thing {
  :sculpture(was) = thing.shape else panic("it isn't a sculpture")
  shape: Shape = each(
    :sculpture(Sculpture { ..was, x: was.x + 1 }),
    :sculpture(Sculpture { ..was, y: was.y - 1 }),
    :sculpture(Sculpture { ..was, radius: was.radius - 1 }),
    :sculpture(Sculpture { ..was, height: was.height - 1 }),
    :sculpture(Sculpture { ..was, height: was.height + 1_000 }),
    :sculpture(Sculpture { ..was, weight: was.weight - 1 }),
    :obstacle(was.footprint(), was.height),
  )
  Thing { ..thing, shape }
}

test "a later sculpture that has changed isn't lifted, and the carries before it finish" {
  var crane = crane_with_pair()
  crane.carry_now(the_shift)
  crane.remove("a")
  if each(true, false) { crane.add(altered(statue("a", 6_000))) }
  crane.run_to_end()
  expect crane.halt == :lift_refused and crane.hook == Point { x: 16_000, y: 5_000, z: 1_500 }
  expect crane.load is none and crane.hall.things.has(statue("b", 16_000))
}

test "what's mapped in the way of the current haul brakes the crane before the hook gets there" {
  var crane = crane_with_pair()
  crane.carry_now(the_shift)
  crane.wait(10s)
  hook = crane.hook

  // Beside the sculpture, along its route, and on its spot, where it could travel but not land.
  plinth = Thing { name: "plinth", shape: :obstacle(across_hall(16_799, 17_000), 1) }
  crane.add(each(crew_at(11_201), crew_at(14_000, 5_799), plinth))
  crane.wait(tick)
  expect crane.job is none and crane.halt == :blocked and crane.hook == hook
}

test "what's mapped just clear of a list, or behind the load, doesn't stop it" {
  var crane = crane_with_pair()
  crane.carry_now(the_shift)
  crane.add(crew_at(14_000, 5_800))
  while crane.load?.name != "a" or crane.hook.x < 8_000 { crane.wait(tick) }
  crane.remove("crew")
  crane.add(crew_at(6_000))
  crane.remove("crew")
  crane.run_to_end()
  expect crane.has_shifted()
}

test "the sculpture that's being fetched isn't lifted if it has changed or gone" {
  var crane = crane_with_pair()
  crane.carry_now(the_shift)
  crane.wait(each(0s, 10s))
  crane.remove("b")
  if each(true, false) { crane.add(altered(statue("b", 12_000))) }
  crane.wait(30s)
  expect crane.job is none and crane.halt == :lift_refused and crane.load is none
}

test "a sculpture that's mapped again just as it was is carried" {
  var crane = crane_with_pair()
  crane.carry_now(the_shift)
  for thing in copy crane.hall.things {
    crane.remove(thing.name)
    crane.wait(5s)
    crane.add(thing)
  }

  crane.run_to_end()
  expect crane.has_shifted()
}

test "a list doesn't lift a sculpture that's remapped, be it the current one or a later one" {
  var crane = crane_with_pair()
  crane.carry_now(the_shift)
  crane.wait(10s)
  hook = crane.hook
  (thing, end) =
    each((statue("b", 12_000), hook), (statue("a", 6_000), Point { x: 16_000, y: 5_000, z: 1_500 }))
  changed = altered(thing)
  if changed.shape is :sculpture(_) {
    crane.remap(changed)
    crane.run_to_end()
    expect crane.halt == :lift_refused and crane.load is none and crane.hook == end
  } else {
    expect crane.remap(changed) fails :wrong_kind
    crane.run_to_end()
    expect crane.has_shifted()
  }
}

test "what's remapped onto the current carry's spot brakes the crane before it takes hold" {
  var crane = crane_with_pair()
  crane.add(crew_at(1_000))
  crane.carry_now(the_shift)
  crane.wait(10s)
  hook = crane.hook
  crane.remap(each(crew_at(16_000), statue("a", 16_000)))
  crane.wait(tick)
  expect crane.job is none and crane.halt == :blocked and crane.hook == hook
}

test "a list needn't notice that a sculpture that it's done with is remapped" {
  var crane = crane_with_pair()
  crane.carry_now(the_shift)
  while crane.load?.name != "a" { crane.wait(tick) }
  crane.remap(statue("b", 18_000))
  crane.run_to_end()
  expect crane.halt is none and crane.hall.things == [statue("b", 18_000), statue("a", 12_000)]
}

test "remapping things as they are stops nothing, at any tick of a list that brushes a corner" {
  var crane = crane_with_pair()
  crane.add(Thing {
    name: "crew",
    shape: :occupied(Area.between_corners(8_000, 2_000, 9_000, 7_777)),
  })

  crane.carry_now(the_shift)
  while crane.job is not none {
    for thing in copy crane.hall.things { crane.remap(thing) }
    crane.wait(tick)
  }

  expect crane.halt is none and the_shift.all(order => crane.has_placed(order))
}

// ## Changes while a list is planned

test "a list is refused if the crane was stopped or moved while it was planned" {
  seen = crane_with_pair()
  carries = seen.carries_for(the_shift)

  var stopped = copy seen
  stopped.stop()
  expect stopped.follow_list(the_shift, carries, seen) fails Refusal.interrupted

  var moved = copy seen
  moved.jog_now(:down)
  expect moved.follow_list(the_shift, carries, seen) fails Refusal.busy
  moved.run_to_end()
  expect moved.follow_list(the_shift, carries, seen) fails Refusal.interrupted
}

test "a list is refused if any of its carries was blocked while it was planned" {
  seen = crane_with_pair()
  var crane = copy seen
  (x, name) = each((9_800, "b"), (16_000, "b"), (6_000, "a"))
  crane.add(crew_at(x))
  expect crane.follow_list(the_shift, seen.carries_for(the_shift), seen) fails LoadRefusal {
    name,
    refusal: :blocked("crew"),
  }

  expect crane.job is none
}

test "a list is refused if one of its sculptures was changed while it was planned" {
  seen = crane_with_pair()
  orders: Orders = [Order { name: "a", x: each(6_000, 3_000), y: 5_000 }, the_shift[1]]
  carries = seen.carries_for(orders)
  var crane = copy seen
  crane.remove("a")
  expect crane.follow_list(orders, carries, seen) fails LoadRefusal {
    name: "a",
    refusal: :unknown_name,
  }

  crane.add(statue("a", each(6_001, 3_000)))
  expect crane.follow_list(orders, carries, seen) fails Refusal.interrupted
}
