import ./carry { Order, Orders }
import ./fixtures { across_hall, crane_with, crew_at, new_crane, statue, wall_at }
import ./geometry { Area, Mm }
import ./hall { BridgeHeight, Sculpture, Shape }
import ./motion { settled_sway }
import ./planner { Plan }
import ./refusal { LoadRefusal }
import ./sequencer

fn Crane.wait(edit self, time: Duration) { @advance_to(@now + time) }

fn Crane.run_to_end(edit self) {
  while @job is not none { @wait(tick) }
}

fn Crane.jog_now(edit self, direction: Direction) { @jog_toward(direction, @now) }

fn Crane.reset_now(edit self) { @reset(@free_count) }

// Sends a jog command every 200 ms, until the time is up or one is refused.
fn Crane.hold(edit self, direction: Direction, time: Duration) {
  end = @now + time
  while @now < end {
    @jog_now(direction)
    @wait(200ms)
  }
}

fn Crane.route_to(self, x: Mm, y: Mm) -> List<Leg> {
  planner.plan(@hall, @body(), @hook, x, y).legs()
}

test "a jog goes on while its commands arrive, and brakes half a second after the last" {
  var crane = new_crane()
  crane.hold(:plus_x, 10s)
  crane.wait(290ms)
  expect crane.job is some(job) and job.halt is none
  crane.wait(10ms)
  expect crane.job?.halt == :jog_timeout
  expect crane.jog_now(:plus_x) fails :busy

  crane.wait(2s)
  expect crane.job is none and crane.halt == :jog_timeout
  expect crane.hook == Point { x: 12_058, y: 5_000, z: 7_000 }
}

test "a JOG in another direction is refused, and doesn't keep a jog going" {
  var crane = new_crane()
  crane.jog_now(:plus_x)
  crane.wait(400ms)
  expect crane.jog_now(:plus_y) fails :busy
  crane.wait(100ms)
  expect crane.job?.halt == :jog_timeout
}

test "only a JOG that's carried out keeps a jog going, and not one that's waiting" {
  var crane = crane_with_bull(Sculpture { ..under_hook, x: 2_000 })
  crane.jog_now(:plus_x)
  crane.wait(400ms)
  crane.hold_jog()
  crane.remove("bull")
  crane.add(Thing { name: "bull", shape: :sculpture(under_hook) })
  crane.simulate_pull(1)
  crane.reset_now()
  expect crane.lift("bull") fails :busy
  expect crane.lower() fails :busy
  expect crane.follow(crane.route_to(18_000, 5_000), copy crane) fails :busy
  crane.wait(100ms)
  expect crane.job?.halt == :jog_timeout
}

test "an older JOG doesn't cut short a jog that a newer one keeps going" {
  var crane = new_crane()
  sent = crane.now
  crane.wait(490ms)
  crane.jog_now(:down)
  crane.jog_toward(:down, sent)
  crane.wait(10ms)
  expect crane.jog_toward(:down, sent) fails :too_late
  crane.wait(480ms)
  expect crane.job is some(job) and job.halt is none
}

test "letting go of a jog takes a full 500 ms, wherever in a tick it begins" {
  var crane = new_crane()
  jogged_at = crane.now + 1ms * each(0..10)
  crane.advance_to(jogged_at)
  crane.jog_now(:down)
  crane.stop()

  var let_go = copy crane
  let_go.advance_to(jogged_at + 500ms)
  let_go.jog_now(:down)

  crane.advance_to(jogged_at + 500ms - 1us)
  expect crane.jog_now(:down) fails :stopped
}

// Half a swing is π √(rope / g): 1 s, 2.84 s and 7.09 s.
test "the trolley is at rest half a swing and a second after a STOP, however many follow" {
  (rope, time) = each((1_000, 1.99s), (8_000, 3.83s), (49_800, 8.07s))
  var crane = Crane.new(Hall.new(20_000, 10_000, 50_000), 1_000, Clock.monotonic())
  crane.follow([Leg { from: crane.hook, to: Point { ..crane.hook, z: 50_000 - rope } }], copy crane)
  crane.run_to_end()
  crane.hold(:plus_x, 10s)

  stopped_at = crane.now
  while crane.job is not none {
    crane.stop()
    crane.wait(tick)
  }

  expect crane.now - stopped_at == time
}

test "a jog that's held stops at the allowance, and can back away" {
  var crane = new_crane()
  crane.add(Thing { name: "crew", shape: :occupied(across_hall(12_000, 13_000)) })
  expect crane.hold(:plus_x, 1m) fails :blocked("crew")
  expect crane.hook.x == 11_700 and crane.halt is none
  expect crane.hold(:minus_x, 2m) fails :out_of_reach
  expect crane.hook.x == 300
}

test "a jog down keeps its headroom, and a jog up stops under the bridge" {
  var crane = new_crane()
  crane.add(Thing { name: "booth", shape: :obstacle(across_hall(9_000, 11_000), 2_500) })
  expect crane.hold(:down, 1m) fails :blocked("booth")
  expect crane.hook.z == 2_700
  expect crane.hold(:up, 1m) fails :out_of_reach
  expect crane.hook.z == 7_000
}

test "a jog down keeps its headroom over something that's mapped after it began" {
  var crane = loaded_crane()
  crane.hold(:up, 10s)
  crane.run_to_end()
  crane.jog_now(:down)
  crane.add(Thing { name: "plinth", shape: :obstacle(across_hall(9_000, 11_000), 200) })
  for _ in 0..100 {
    crane.jog_now(:down) catch _ {}
    crane.wait(200ms)
  }

  expect crane.hook.z - crane.body().height == 400
}

test "an area that's mapped ahead brakes the crane, and one that's behind it doesn't" {
  var crane = new_crane()
  crane.hold(:plus_x, 10s)
  crane.add(Thing { name: "behind", shape: :occupied(across_hall(9_000, 11_000)) })
  expect crane.job is some(job) and job.halt is none
  crane.add(Thing { name: "ahead", shape: :occupied(across_hall(14_000, 15_000)) })
  crane.run_to_end()
  expect crane.halt == :blocked and crane.hook.x == 12_000
}

test "people are too close by the last millimeter of braking, and not by what's behind the hook" {
  var crane = loaded_crane()
  crane.go_to(18_000, 5_000)
  crane.wait(each(0s, 10ms, 500ms, 2s, 9s))
  crane.stop()
  crane.wait(each(0s, 1s, 1m))
  var at_rest = copy crane
  at_rest.run_to_end()

  (behind, ahead) = (crane.hook.x - 800, at_rest.hook.x + 800)
  expect crane.is_too_close_to(across_hall(ahead - 1, 20_000))
  expect not crane.is_too_close_to(across_hall(ahead, 20_000))
  expect crane.is_too_close_to(across_hall(0, behind + 1))
  expect not crane.is_too_close_to(across_hall(0, behind))
}

test "people are too close if the braking hook cuts their corner, though both its ends are clear" {
  var crane = new_crane()
  crane.go_to(14_000, 9_000)
  crane.wait(3s)
  (x, y) = (crane.hook.x + 500, crane.hook.y - 100)
  (shift, is_too_close) = each((-1, true), (3, false))
  area = Area.between_corners(x + shift, 0, 20_000, y)
  crane.stop()
  expect crane.is_too_close_to(area) == is_too_close
  crane.run_to_end()
  expect not crane.is_too_close_to(area)
}

test "a crane that's over an occupied area doesn't move until the area is removed" {
  var crane = new_crane()
  direction = each(Direction.all.filter(direction => direction is not :up))
  crane.add(Thing { name: "crew", shape: :occupied(across_hall(9_000, 11_000)) })
  expect crane.jog_now(direction) fails :blocked("crew")
  crane.remove("crew")
  crane.jog_now(direction)
}

test "a leg waits for a large swing to die down" {
  var crane = new_crane()
  crane.swing = Pendulum.at_rest(Point { ..crane.hook, x: 10_100 })
  crane.hold(:plus_x, 100s)
  expect crane.is_settling() and crane.hook.x == 10_000
  crane.hold(:plus_x, 20s)
  expect crane.hook.x > 10_000
}

test "a route is refused if things changed while it was planned" {
  seen = new_crane()
  route = seen.route_to(18_000, 5_000)

  var stopped = copy seen
  stopped.stop()
  expect stopped.follow(route, seen) fails :interrupted

  var moved = copy seen
  moved.jog_now(:down)
  expect moved.follow(route, seen) fails :busy
  moved.run_to_end()
  expect moved.follow(route, seen) fails :interrupted

  var mapped = copy seen
  mapped.add(Thing { name: "crew", shape: :occupied(across_hall(14_000, 15_000)) })
  expect mapped.follow(route, seen) fails :blocked("crew")
}

test "an area that's mapped on a later leg brakes the crane" {
  var crane = new_crane()
  crane.add(Thing {
    name: "crew",
    shape: :occupied(Area.between_corners(14_000, 0, 15_000, 8_000)),
  })

  crane.follow(crane.route_to(18_000, 1_000), copy crane)
  crane.wait(2s)
  crane.add(Thing {
    name: "cart",
    shape: :occupied(Area.between_corners(17_900, 900, 18_000, 1_000)),
  })

  crane.run_to_end()
  expect crane.halt == :blocked and crane.hook.x < 12_000
}

const under_hook = Sculpture { x: 10_000, y: 5_000, radius: 500, height: 2_000, weight: 1_000 }

fn crane_with_bull(bull: Sculpture) -> Crane {
  crane_with([Thing { name: "bull", shape: :sculpture(bull) }])
}

fn loaded_crane() -> Crane {
  var crane = crane_with_bull(under_hook)
  crane.lift("bull")
  crane.run_to_end()
  crane
}

fn refusal_to_lift(bull: Sculpture) -> Refusal? {
  var crane = crane_with_bull(bull)
  crane.lift("bull") catch refusal { return refusal }
  none
}

test "a lift is refused if the load is too heavy, too tall or not under the hook" {
  expect refusal_to_lift(under_hook) is none
  expect refusal_to_lift(Sculpture { ..under_hook, weight: 1_001 }) == :too_heavy
  expect refusal_to_lift(Sculpture { ..under_hook, x: 10_060, y: 5_081 }) == :not_above
  expect refusal_to_lift(Sculpture { ..under_hook, height: 7_001 }) == :not_above
  expect refusal_to_lift(Sculpture { ..under_hook, height: 6_801 }) == :out_of_reach
}

test "a hook that's a little off is centered before it lifts" {
  var crane = crane_with_bull(Sculpture { ..under_hook, x: 10_060, y: 5_080 })
  crane.lift("bull")
  crane.run_to_end()
  expect crane.load?.name == "bull" and crane.hook == Point { x: 10_060, y: 5_080, z: 2_200 }
  expect crane.hall.things.is_empty()
}

test "only a sculpture is lifted, and only one at a time" {
  var crane = new_crane()
  crane.add(Thing { name: "booth", shape: :obstacle(across_hall(9_000, 11_000), 2_500) })
  expect crane.lift("booth") fails :not_a_sculpture
  expect crane.lift("bull") fails :unknown_name
  expect crane.lower() fails :not_loaded
  crane = loaded_crane()
  expect crane.lift("bull") fails :loaded
}

test "a sculpture isn't lifted with people in its allowance, even if they come late" {
  var crane = crane_with_bull(under_hook)
  crane.lift("bull")
  crane.add(Thing { name: "crew", shape: :occupied(across_hall(10_799, 11_000)) })
  crane.run_to_end()
  expect crane.load is none and crane.halt == :lift_refused
  expect crane.lift("bull") fails :blocked("crew")
}

test "a sculpture that's changed on the map while the hook comes down isn't lifted" {
  var crane = crane_with_bull(under_hook)
  crane.lift("bull")
  crane.remove("bull")
  changed = each(Sculpture { ..under_hook, weight: 1_001 }, Sculpture { ..under_hook, x: 10_050 })
  crane.add(Thing { name: "bull", shape: :sculpture(changed) })
  crane.run_to_end()
  expect crane.load is none and crane.halt == :lift_refused
}

test "a load isn't set down on a booth, or let go of in the air" {
  var crane = loaded_crane()
  crane.add(Thing { name: "plinth", shape: :obstacle(across_hall(9_000, 11_000), 100) })
  expect crane.lower() fails :blocked("plinth")
  crane.remove("plinth")
  crane.lower()
  crane.wait(400ms)
  crane.stop()
  crane.run_to_end()
  expect crane.load is not none and crane.hook.z == 2_100
}

type Interruption = stop | snag | people

// Cuts the job short, and then takes away the cause.
fn Crane.interrupt(edit self, interruption: Interruption) {
  match interruption {
    :stop => @stop()
    :snag => {
      @simulate_pull(-200)
      @wait(tick)
      @simulate_pull(0)
      @reset_now()
    }
    :people => {
      @add(Thing { name: "crew", shape: :occupied(across_hall(9_000, 11_000)) })
      @remove("crew")
    }
  }
}

test "a LIFT or LOWER that's cut short in its last tick neither takes hold nor lets go" {
  var crane = loaded_crane()
  if each(true, false) {
    crane = crane_with_bull(Sculpture { ..under_hook, height: 6_000 })
    crane.lift("bull")
  } else {
    crane.lower()
  }

  var ahead = copy crane
  loop {
    ahead.wait(tick)
    if ahead.load != crane.load { break }
    crane.wait(tick)
  }

  before = copy crane
  crane.interrupt(each(Interruption.all))
  crane.wait(1m)
  expect crane.job is none and crane.halt is not none
  expect crane.hook == before.hook and crane.load == before.load
  expect crane.hall.things == before.hall.things
}

test "a LIFT that's stopped with the hook already on the sculpture doesn't take hold" {
  var crane = loaded_crane()
  crane.lower()
  crane.run_to_end()
  crane.lift("bull")
  crane.wait(tick * each(0..3))
  crane.stop()
  crane.wait(1m)
  expect crane.load is none and crane.hook.z == 2_000 and crane.halt == :stopped
}

test "a load keeps its name and its place on a full map" {
  var crane = loaded_crane()
  corner = Shape.occupied(Area.between_corners(0, 0, 1, 1))
  expect crane.add(Thing { name: "bull", shape: corner }) fails :name_taken
  for i in 0..1_999 { crane.add(Thing { name: "crew-{i}", shape: corner }) }
  expect crane.add(Thing { name: "more", shape: corner }) fails :map_full
  crane.lower()
  crane.run_to_end()
  expect crane.hall.find("bull")?.shape == :sculpture(under_hook)
}

test "a pull of over 5 kg and 5% of the load, either way, stops the hoist where it is" {
  var crane = crane_with_bull(Sculpture { ..under_hook, weight: 600 })
  crane.lift("bull")
  crane.run_to_end()
  crane.jog_now(:up)
  sign = each(1, -1)
  crane.simulate_pull(35 * sign)
  crane.wait(100ms)
  expect not crane.is_snagged and crane.hook.z == 2_210

  crane.simulate_pull(36 * sign)
  crane.wait(tick)
  expect crane.is_snagged and crane.job is none and crane.hook.z == 2_210
  expect crane.lower() fails :snagged
}

test "any pull that overloads the crane is a snag" {
  var crane = loaded_crane()
  crane.simulate_pull(1)
  crane.wait(tick)
  expect crane.is_snagged
}

test "a pull that's too much for the new weight is a snag once a load is lifted or let go of" {
  var crane = crane_with_bull(under_hook)
  crane.simulate_pull(3)
  crane.lift("bull")
  crane.run_to_end()
  expect crane.is_snagged and crane.load is not none and crane.hook.z == 2_000

  crane.simulate_pull(-30)
  crane.reset_now()
  crane.lower()
  crane.wait(1s)
  expect crane.is_snagged and crane.load is none
  expect crane.reset_now() fails :snagged
}

test "a snag while traveling brakes the trolley, and a reset doesn't resume the route" {
  var crane = loaded_crane()
  crane.follow(crane.route_to(18_000, 5_000), copy crane)
  crane.wait(2s)
  crane.simulate_pull(-500)
  crane.wait(tick)
  crane.simulate_pull(0)
  crane.reset_now()
  crane.wait(1m)
  expect crane.halt == :snag and crane.hook.x < 11_000
}

// ## Lists

fn crane_with_pair() -> Crane { crane_with([statue("a", 6_000), statue("b", 12_000)]) }

// b has to go first.
const the_shift: Orders = [
  Order { name: "a", x: 12_000, y: 5_000 },
  Order { name: "b", x: 16_000, y: 5_000 },
]

fn Crane.carries_for(self, orders: Orders) -> List<Carry> {
  sequencer.plan(self, orders, planner.plan).map(proposal => proposal.carry)
}

fn Crane.carry_now(edit self, orders: Orders) {
  @follow_list(orders, @carries_for(orders), copy self)
}

fn Crane.has_shifted(self) -> Bool {
  @halt is none and @load is none and @hall.things == [statue("b", 16_000), statue("a", 12_000)]
}

test "a list is one move, which takes just as long as was planned" {
  var crane = crane_with_pair()
  var end = crane.now
  for carry in crane.carries_for(the_shift) { end += carry.duration(crane.hall) }
  crane.carry_now(the_shift)
  crane.run_to_end()
  expect crane.has_shifted() and crane.now == end and crane.carries().is_empty()
}

// Returns the crane at every 37th tick of the shift, and in the ticks around each change of load.
fn moments_of_shift() -> List<Crane> {
  var crane = crane_with_pair(), moments = List<Crane>(), ticks = 0
  crane.carry_now(the_shift)
  while crane.job is not none {
    before = copy crane
    crane.wait(tick)
    if ticks % 37 == 0 or crane.load != before.load { moments.push(before) }
    if crane.load != before.load and crane.job is not none { moments.push(crane) }
    ticks += 1
  }

  moments
}

test "a list that's cut short at any moment stays so, and the same list then finishes the job" {
  is_snag = each(true, false)
  for moment in moments_of_shift() {
    var crane = copy moment
    crane.interrupt(if is_snag { :snag } else { :stop })
    crane.wait(2m)
    expect crane.job is none and crane.halt == if is_snag { Halt.snag } else { Halt.stopped }
    expect crane.load == moment.load and crane.hall.things == moment.hall.things
    expect crane.hook.z == moment.hook.z and crane.carries().is_empty()

    crane.carry_now(the_shift)
    crane.run_to_end()
    expect crane.has_shifted()
  }
}

test "a list can be planned again wherever it's stopped, even on a slant that brushes a corner" {
  var crane = crane_with_pair()
  crew = Area.between_corners(8_000, each(2_000, 4_999), 9_000, each(5_001, 7_777))
  crane.add(Thing { name: "crew", shape: :occupied(crew) })
  crane.hoist_to(1_000)
  crane.run_to_end()
  crane.carry_now(the_shift)
  while crane.job is not none {
    var stopped = copy crane
    stopped.stop()
    stopped.run_to_end()
    expect stopped.carry_now(the_shift) succeeds
    crane.wait(30ms)
  }

  expect crane.halt is none and crane.hook == Point { x: 12_000, y: 5_000, z: 1_500 }
}

test "a pull that's too much for the empty hook ends a list between two carries" {
  var crane = crane_with_pair()
  crane.carry_now(the_shift)
  while crane.load is none { crane.wait(tick) }
  crane.simulate_pull(30)
  crane.run_to_end()
  expect crane.halt == :snag and crane.hook == Point { x: 16_000, y: 5_000, z: 1_500 }
}

test "a later carry that isn't clear at its turn ends the list right there" {
  var crane = crane_with_pair()
  crane.carry_now(the_shift)
  while crane.hook.x < 14_000 { crane.wait(tick) }
  crane.add(each(crew_at(5_201), crew_at(9_000, 5_799), crew_at(12_799)))
  crane.run_to_end()
  expect crane.halt == :blocked and crane.hook == Point { x: 16_000, y: 5_000, z: 1_500 }
  expect crane.load is none and crane.hall.things.has(statue("b", 16_000))
}

test "a later carry whose empty hook can't get to its sculpture ends the list right there" {
  var crane = crane_with_pair()
  crane.carry_now(the_shift)
  while crane.hook.x < 15_500 { crane.wait(tick) }
  crane.add(crew_at(13_500))
  crane.run_to_end()
  expect crane.halt == :blocked and crane.hook == Point { x: 16_000, y: 5_000, z: 1_500 }
}

// The same sculpture, but for one thing.
fn altered(thing: Thing) -> Thing {
  :sculpture(was) = thing.shape else panic("it isn't a sculpture")
  shape: Shape = each(
    :sculpture(Sculpture { ..was, x: was.x + 1 }),
    :sculpture(Sculpture { ..was, y: was.y - 1 }),
    :sculpture(Sculpture { ..was, radius: was.radius - 1 }),
    :sculpture(Sculpture { ..was, height: was.height - 1 }),
    :sculpture(Sculpture { ..was, height: was.height + 1_000 }),
    :sculpture(Sculpture { ..was, weight: was.weight - 1 }),
    :obstacle(was.footprint(), was.height),
  )
  Thing { ..thing, shape }
}

test "a later sculpture that has changed isn't lifted, and the carries before it finish" {
  var crane = crane_with_pair()
  crane.carry_now(the_shift)
  crane.remove("a")
  if each(true, false) { crane.add(altered(statue("a", 6_000))) }
  crane.run_to_end()
  expect crane.halt == :lift_refused and crane.hook == Point { x: 16_000, y: 5_000, z: 1_500 }
  expect crane.load is none and crane.hall.things.has(statue("b", 16_000))
}

test "what's mapped in the way of the current haul brakes the crane before the hook gets there" {
  var crane = crane_with_pair()
  crane.carry_now(the_shift)
  crane.wait(10s)
  hook = crane.hook

  // Beside the sculpture, along its route, and on its spot, where it could travel but not land.
  plinth = Thing { name: "plinth", shape: :obstacle(across_hall(16_799, 17_000), 1) }
  crane.add(each(crew_at(11_201), crew_at(14_000, 5_799), plinth))
  crane.wait(tick)
  expect crane.job is none and crane.halt == :blocked and crane.hook == hook
}

test "what's mapped just clear of a list, or behind the load, doesn't stop it" {
  var crane = crane_with_pair()
  crane.carry_now(the_shift)
  crane.add(crew_at(14_000, 5_800))
  while crane.load?.name != "a" or crane.hook.x < 8_000 { crane.wait(tick) }
  crane.remove("crew")
  crane.add(crew_at(6_000))
  crane.remove("crew")
  crane.run_to_end()
  expect crane.has_shifted()
}

test "the sculpture that's being fetched isn't lifted if it has changed or gone" {
  var crane = crane_with_pair()
  crane.carry_now(the_shift)
  crane.wait(each(0s, 10s))
  crane.remove("b")
  if each(true, false) { crane.add(altered(statue("b", 12_000))) }
  crane.wait(30s)
  expect crane.job is none and crane.halt == :lift_refused and crane.load is none
}

test "a sculpture that's mapped again just as it was is carried" {
  var crane = crane_with_pair()
  crane.carry_now(the_shift)
  for thing in copy crane.hall.things {
    crane.remove(thing.name)
    crane.wait(5s)
    crane.add(thing)
  }

  crane.run_to_end()
  expect crane.has_shifted()
}

test "a list is refused if the crane was stopped or moved while it was planned" {
  seen = crane_with_pair()
  carries = seen.carries_for(the_shift)

  var stopped = copy seen
  stopped.stop()
  expect stopped.follow_list(the_shift, carries, seen) fails Refusal.interrupted

  var moved = copy seen
  moved.jog_now(:down)
  expect moved.follow_list(the_shift, carries, seen) fails Refusal.busy
  moved.run_to_end()
  expect moved.follow_list(the_shift, carries, seen) fails Refusal.interrupted
}

test "a list is refused if any of its carries was blocked while it was planned" {
  seen = crane_with_pair()
  var crane = copy seen
  (x, name) = each((9_800, "b"), (16_000, "b"), (6_000, "a"))
  crane.add(crew_at(x))
  expect crane.follow_list(the_shift, seen.carries_for(the_shift), seen) fails LoadRefusal {
    name,
    refusal: :blocked("crew"),
  }

  expect crane.job is none
}

test "a list is refused if one of its sculptures was changed while it was planned" {
  seen = crane_with_pair()
  orders: Orders = [Order { name: "a", x: each(6_000, 3_000), y: 5_000 }, the_shift[1]]
  carries = seen.carries_for(orders)
  var crane = copy seen
  crane.remove("a")
  expect crane.follow_list(orders, carries, seen) fails LoadRefusal {
    name: "a",
    refusal: :unknown_name,
  }

  crane.add(statue("a", each(6_001, 3_000)))
  expect crane.follow_list(orders, carries, seen) fails Refusal.interrupted
}

// ## Remapping

test "a thing is remapped where it is on the map, and only as its own kind" {
  things: List<Thing> = [wall_at(1_000, 500), crew_at(3_000), statue("a", 5_000)]
  changes: List<Thing> = [wall_at(2_000, 900), crew_at(4_000), statue("a", 6_000)]
  var crane = new_crane(), expected = copy things
  for thing in things { crane.add(thing) }

  (named, shaped) = (each(0..3), each(0..3))
  change = Thing { name: things[named].name, shape: changes[shaped].shape }
  expect crane.remap(Thing { ..change, name: "ghost" }) fails :unknown_name
  if named == shaped {
    crane.remap(change)
    expected[named] = change
  } else {
    expect crane.remap(change) fails :wrong_kind
  }

  expect crane.hall.things == expected
}

test "a wall that's remapped into the way brakes the crane, unless that's refused" {
  var crane = new_crane()
  crane.add(wall_at(15_000, 6_800))
  crane.go_to(18_000, 5_000)
  crane.wait(2s)
  crane.remap(wall_at(16_000, 6_800))
  expect crane.remap(Thing { ..crew_at(16_000), name: "wall" }) fails :wrong_kind
  expect crane.remap(crew_at(16_000)) fails :unknown_name
  expect crane.job is some(job) and job.halt is none

  crane.remap(wall_at(16_000, 6_801))
  crane.run_to_end()
  expect crane.halt == :blocked and crane.hook.x < 12_000
}

test "a jog down keeps its headroom over something that's remapped after it began" {
  var crane = new_crane()
  crane.add(wall_at(10_000, 6_000))
  crane.jog_now(:down)
  crane.remap(wall_at(10_000, 6_000))
  expect crane.job is some(job) and job.halt is none
  crane.remap(wall_at(10_000, 6_001))
  expect crane.job?.halt == :blocked
}

test "a LIFT goes by what its sculpture is remapped as while the hook comes down" {
  var crane = crane_with_bull(under_hook)
  crane.lift("bull")
  crane.wait(1s)
  (changed, halt) = each<(Sculpture, Halt?)>(
    (under_hook, none),
    (Sculpture { ..under_hook, radius: 700, weight: 400 }, none),
    (Sculpture { ..under_hook, weight: 1_001 }, :lift_refused),
    (Sculpture { ..under_hook, x: 10_050 }, :lift_refused),
    (Sculpture { ..under_hook, height: 1_999 }, :lift_refused),
    (Sculpture { ..under_hook, height: 2_001 }, :blocked),
  )
  crane.remap(Thing { name: "bull", shape: :sculpture(changed) })
  crane.run_to_end()
  expect crane.halt == halt and (crane.load is none) == (halt is not none)
  expect crane.measures_of("bull") == (changed.radius, changed.height, changed.weight)
}

test "the load on the hook isn't remapped, until it has been set down" {
  var crane = loaded_crane()
  heavier = Thing { name: "bull", shape: :sculpture(Sculpture { ..under_hook, weight: 1_001 }) }
  expect crane.remap(heavier) fails :loaded
  expect crane.remap(Thing { ..crew_at(1_000), name: "bull" }) fails :wrong_kind
  crane.lower()
  crane.run_to_end()
  expect crane.hall.find("bull")?.shape == :sculpture(under_hook)
  crane.remap(heavier)
  expect crane.lift("bull") fails :too_heavy
}

test "a list doesn't lift a sculpture that's remapped, be it the current one or a later one" {
  var crane = crane_with_pair()
  crane.carry_now(the_shift)
  crane.wait(10s)
  hook = crane.hook
  (thing, end) =
    each((statue("b", 12_000), hook), (statue("a", 6_000), Point { x: 16_000, y: 5_000, z: 1_500 }))
  changed = altered(thing)
  if changed.shape is :sculpture(_) {
    crane.remap(changed)
    crane.run_to_end()
    expect crane.halt == :lift_refused and crane.load is none and crane.hook == end
  } else {
    expect crane.remap(changed) fails :wrong_kind
    crane.run_to_end()
    expect crane.has_shifted()
  }
}

test "what's remapped onto the current carry's spot brakes the crane before it takes hold" {
  var crane = crane_with_pair()
  crane.add(crew_at(1_000))
  crane.carry_now(the_shift)
  crane.wait(10s)
  hook = crane.hook
  crane.remap(each(crew_at(16_000), statue("a", 16_000)))
  crane.wait(tick)
  expect crane.job is none and crane.halt == :blocked and crane.hook == hook
}

test "a list needn't notice that a sculpture that it's done with is remapped" {
  var crane = crane_with_pair()
  crane.carry_now(the_shift)
  while crane.load?.name != "a" { crane.wait(tick) }
  crane.remap(statue("b", 18_000))
  crane.run_to_end()
  expect crane.halt is none and crane.hall.things == [statue("b", 18_000), statue("a", 12_000)]
}

test "remapping things as they are stops nothing, at any tick of a list that brushes a corner" {
  var crane = crane_with_pair()
  crane.add(Thing {
    name: "crew",
    shape: :occupied(Area.between_corners(8_000, 2_000, 9_000, 7_777)),
  })

  crane.carry_now(the_shift)
  while crane.job is not none {
    for thing in copy crane.hall.things { crane.remap(thing) }
    crane.wait(tick)
  }

  expect crane.halt is none and the_shift.all(order => crane.has_placed(order))
}

// ## Sculptures around the hook

type Nearby = Int where -900 <= it <= 900
type Reachable = Int where 0 <= it <= 6_800

data Neighbor { x: Nearby, y: Nearby, height: Reachable }

type Neighbors = List<Neighbor> where 1 <= it.size <= 3

fn Neighbor.mapped_as(self, name: Name) -> Thing {
  sculpture = Sculpture { ..under_hook, x: 10_000 + @x, y: 5_000 + @y, height: @height }
  Thing { name, shape: :sculpture(sculpture) }
}

type WayOut = jog | go_to | carry

test "the empty hook gets out from among any sculptures, and touches none once it travels" (
  z: Reachable,
  neighbors: Neighbors,
  way_out: WayOut,
) {
  var crane = new_crane()
  crane.hoist_to(z)
  crane.run_to_end()
  crane.add(statue("a", 2_000))
  for i, neighbor in neighbors { crane.add(neighbor.mapped_as("near-{i}")) }
  match way_out {
    :jog => crane.jog_now(:up)
    :go_to => crane.go_to(18_000, 5_000)
    :carry => crane.carry_now([Order { name: "a", x: 4_000, y: 5_000 }])
  }

  while crane.job is not none {
    if way_out is :jog { crane.jog_now(:up) }
    for thing in copy crane.hall.things { crane.remap(thing) }
    crane.wait(100ms)
    is_rising = crane.hook.x == 10_000 and crane.hook.y == 5_000
    expect is_rising or not crane.hall.things.any(thing => crane.is_touching(thing.shape))
  }

  expect crane.halt is none and (way_out is not :jog or crane.hook.z == 7_000)
}

// The smallest load takes up no more room than the empty hook.
test "a sculpture still blocks and brakes a load that's rising, however small" {
  var crane = crane_with_bull(each(under_hook, Sculpture { ..under_hook, radius: 0, height: 0 }))
  crane.lift("bull")
  crane.run_to_end()
  crane.jog_now(:up)
  crane.add(statue("a", 10_000))
  crane.run_to_end()
  expect crane.halt == :blocked and crane.jog_now(:up) fails :blocked("a")
  expect crane.route_to(18_000, 5_000) fails :blocked("a")
}

test "a sculpture in the way of the travel after a rise brakes the hook, which can rise again" {
  var crane = new_crane()
  crane.hoist_to(1_000)
  crane.run_to_end()
  crane.add(statue("a", 10_000))
  crane.go_to(18_000, 5_000)
  crane.wait(1s)
  crane.remap(Neighbor { x: 0, y: 0, height: 1_501 }.mapped_as("a"))
  crane.run_to_end()
  expect crane.halt == :blocked and crane.hook.x == 10_000
  crane.jog_now(:up)
}

// ## Whole sessions

// Few places, so that commands often meet. They're 2.5 m apart around the hook's start.
type Place = Int where 0 <= it <= 8

type Courses = Int where 0 <= it <= 40  // A wall is built in courses of 200 mm.

// What another client may do in the middle of any move.
type Interference =
  | build_wall(Place, Courses)
  | occupy(Place)
  | clear(Place)
  | shift(Place, to: Place, height: Courses)
  | stop

type Tenths = Int where 0 <= it <= 40  // of a second

type Exhibit = bull | horse

type Operation =
  | go_to(Place)
  | fetch(Exhibit)
  | lower
  | hold(Direction, Tenths)
  | snag
  | free
  | wait(Tenths)
  | finish

type Step = interfere(Interference) | operate(Operation)

fn spot(place: Place) -> (Mm, Mm) { (7_500 + place % 3 * 2_500, 2_500 + place / 3 * 2_500) }

// The load hangs in line with the rope, so no part of it swings further than its foot.
fn Crane.sway_at_foot(self) -> (F64, F64) {
  (sway_x, sway_y) = @swing.sway(@hook)
  (rope, height) = (F64(@hall.height - @hook.z), F64(@body().height))
  scale = (rope + height) / (rope + height / 2.0)
  (sway_x * scale, sway_y * scale)
}

// Judges by where the load really is, sway and all, and uses none of the clearance module.
fn Crane.is_touching(self, shape: Shape) -> Bool {
  (sway_x, sway_y) = @sway_at_foot()
  (x, y) = (F64(@hook.x) + sway_x, F64(@hook.y) + sway_y)
  radius = F64(@body().radius)
  area = shape.footprint()
  x + radius > F64(area.min_x)
    and x - radius < F64(area.max_x)
    and y + radius > F64(area.min_y)
    and y - radius < F64(area.max_y)
    and @hook.z - @body().height < (shape.top() else 1_000_000)
}

fn Crane.wait_and_watch(edit self, time: Duration) {
  end = @now + time
  while @now < end {
    before = @hook
    @wait(tick)
    (sway_x, sway_y) = @sway_at_foot()
    expect sway_x.hypot(sway_y) < 300.0
    expect Leg { from: Point { ..before, z: @hook.z }, to: @hook }.length() < 10.0
    if @job is some(job) and not job.is_obstructed {
      expect not @hall.things.any(thing => @is_touching(thing.shape))
    }
  }
}

fn Crane.finish_and_watch(edit self) {
  deadline = @now + 5m
  while @job is not none {
    @wait_and_watch(100ms)
    expect @now < deadline
  }
}

fn Crane.go_to(edit self, x: Mm, y: Mm) {
  @check_ready()
  route = @route_to(x, y)
  @follow(route, copy self) catch refusal { panic("a plan was {refusal.words()}") }
}

fn wall_beside(place: Place, height: Courses) -> Shape {
  (x, y) = spot(place)
  :obstacle(Area.between_corners(x + 1_200, y - 1_200, x + 1_300, y + 1_200), height * 200)
}

fn people_on(place: Place) -> Shape {
  (x, y) = spot(place)
  :occupied(Area.between_corners(x - 400, y - 400, x + 400, y + 400))
}

fn Crane.interfere(edit self, interference: Interference) {
  match interference {
    :build_wall(place, height) =>
      @add(Thing { name: "thing-{place}", shape: wall_beside(place, height) })
    :occupy(place) => @add(Thing { name: "thing-{place}", shape: people_on(place) })
    :clear(place) => @remove("thing-{place}")
    :shift(place, to, height) => {
      name = "thing-{place}"
      is_wall = @hall.find(name)?.shape is some(:obstacle(_, _))
      @remap(Thing { name, shape: if is_wall { wall_beside(to, height) } else { people_on(to) } })
    }
    :stop => @stop()
  }
}

fn Crane.operate(edit self, operation: Operation) {
  match operation {
    :go_to(place) => @go_to(spot(place).0, spot(place).1)
    :fetch(exhibit) => {
      if @hall.find(exhibit.name)?.shape is some(:sculpture(found)) { @go_to(found.x, found.y) }
      @finish_and_watch()
      @lift(exhibit.name)
    }
    :lower => @lower()
    :hold(direction, tenths) => for _ in 0..tenths {
      @jog_now(direction)
      @wait_and_watch(100ms)
    }
    :snag => @simulate_pull(200)
    :free => {
      @simulate_pull(0)
      @reset_now()
    }
    :wait(tenths) => @wait_and_watch(100ms * tenths)
    :finish => @finish_and_watch()
  }
}

// The radius, height and weight of a sculpture, on the map or on the hook.
fn Crane.measures_of(self, name: Str) -> (Int, Int, Int) {
  if @load is some(load) and load.name == name {
    return (load.body.radius, load.body.height, load.weight)
  }

  :sculpture(found) =
    (@hall.find(name) else panic("{name} is lost")).shape else panic("{name} isn't a sculpture")
  (found.radius, found.height, found.weight)
}

test "whatever clients send, the load touches nothing, ends still and is never lost" (
  starts_loaded: Bool,
  steps: List<Step>,
) {
  var crane = if starts_loaded { loaded_crane() } else { crane_with_bull(under_hook) }
  horse = Sculpture { x: 7_500, y: 7_500, radius: 800, height: 3_000, weight: 400 }
  crane.add(Thing { name: "horse", shape: :sculpture(horse) })
  for step in steps {
    // Many steps are refused.
    match step {
      :interfere(interference) => crane.interfere(interference) catch _ {}
      :operate(operation) => crane.operate(operation) catch _ {}
    }

    standing = crane.hall.things.count(thing => thing.shape is :sculpture(_))
    expect standing == if crane.load is none { 2 } else { 1 }
    expect crane.measures_of("bull") == (500, 2_000, 1_000)
    expect crane.measures_of("horse") == (800, 3_000, 400)
  }

  crane.finish_and_watch()
  expect crane.swing.amplitude(crane.hook, crane.rope()) < 25.0
}

test "jogs in time with the swing can't build it up" {
  var crane = new_crane()
  pause = each(0..20)
  for round in 0..200 {
    crane.jog_now(if round % 2 == 0 { :plus_x } else { :minus_x })
    crane.finish_and_watch()
    crane.wait_and_watch(100ms * pause)
    expect crane.swing.amplitude(crane.hook, crane.rope()) < settled_sway + 5.0
  }
}

// Without the wait for settling, some of these pauses build the swing up past the limit.
test "moves in time with the swing of a long rope can't build it up" {
  var crane = loaded_crane()
  pause = each(0..27)
  for round in 0..100 {
    crane.go_to(if round % 2 == 0 { 11_250 } else { 10_000 }, 5_000)
    while crane.job is not none { crane.wait_and_watch(tick) }
    crane.wait_and_watch(200ms * pause)
    expect crane.swing.amplitude(crane.hook, crane.rope()) < settled_sway + 5.0
  }
}

// ## Any load in any hall

// Hangs a load from `rope` mm of rope, in the middle of the hall.
fn crane_carrying(hall_height: BridgeHeight, height: Mm, rope: Mm) -> Crane {
  var crane = Crane.new(Hall.new(1_000_000, 1_000_000, hall_height), 1_000, Clock.monotonic())
  totem = Sculpture { x: 500_000, y: 500_000, radius: 500, height, weight: 900 }
  crane.add(Thing { name: "totem", shape: :sculpture(totem) })
  crane.lift("totem")
  crane.run_to_end()
  crane.hoist_to(hall_height - rope)
  crane.run_to_end()
  crane
}

fn Crane.hoist_to(edit self, z: Mm) {
  @follow([Leg { from: @hook, to: Point { ..@hook, z } }], copy self)
}

// Sets the load swinging, by as much as earlier moves could have left.
fn Crane.disturb(edit self, sway: LeftOver) {
  @swing = Pendulum.at_rest(Point { ..@hook, x: @hook.x + sway })
}

type LeftOver = Int where -55 <= it <= 55
type Fifths = Int where 0 <= it <= 40       // of a second
type StopTenths = Int where 0 <= it <= 100  // of a second
type Percent = Int where 0 <= it <= 100
type Offset = Int where -9_000 <= it <= 9_000

type Move = travel(x: Offset, y: Offset) | jog(Direction) | hoist(Percent)

// A move is stopped this long after the hook sets off, unless it has ended by then.
data Trip { left_over: LeftOver, pause: Fifths, move: Move, stop_after: StopTenths? }

fn Crane.make_trip(edit self, trip: Trip) {
  @disturb(trip.left_over)
  @wait_and_watch(200ms * trip.pause)
  lowest = @body().height + 200
  match trip.move {
    :travel(x, y) => @go_to(500_000 + x, 500_000 + y)
    :jog(direction) => @jog_now(direction) catch :out_of_reach {}
    :hoist(percent) => @hoist_to(lowest + (@hall.height - 1_000 - lowest) * percent / 100)
  }

  var time_left = if trip.stop_after is some(tenths) { 100ms * tenths } else { 1h }
  if trip.move is :jog(_) { time_left = min(time_left, 20s) }
  while @job is not none {
    if trip.move is :jog(direction) {
      @jog_now(direction) catch _ {}
    }

    if not @is_settling() { time_left -= tick }
    if time_left < 0s { @stop() }
    @wait_and_watch(tick)
  }

  @wait_and_watch(15s)
}

type Trips = List<Trip> where it.size <= 4

test "no part of any load swings past its allowance, whatever swing it had before" (
  hall_height: BridgeHeight,
  tallness: Percent,
  slack: Percent,
  trips: Trips,
) {
  room = hall_height - 1_200
  height = room * tallness / 100
  var crane = crane_carrying(hall_height, height, 1_000 + (room - height) * slack / 100)
  for trip in trips { crane.make_trip(trip) }
}

// Drawn cases seldom begin a move just as the old swing adds most to the new one.
test "no part of a load swings past its allowance when an old swing is at its worst" {
  (hall_height, height, rope) = each(
    (9_000, 2_000, 1_450),
    (9_000, 2_001, 1_450),
    (9_000, 7_800, 1_000),
    (50_000, 48_800, 1_000),
  )
  start = crane_carrying(hall_height, height, rope)
  move = each(Move.travel(9_000, 0), Move.jog(:plus_x))
  for left_over in [-50, -36, -25, 25, 36, 50] {
    for pause in 0..=25 {
      var crane = copy start
      crane.make_trip(Trip { left_over, pause, move, stop_after: 80 })
    }
  }
}

// Along x, this leg gains one millimeter in each swing on a steady 3 mm a tick.
test "a load keeps its allowance on a long leg whose whole millimeters fall in time with the swing" {
  var crane = crane_carrying(9_000, 7_800, 1_000)
  crane.go_to(920_315, 705_942)
  while crane.job is not none { crane.wait_and_watch(1s) }
}

type Length = Int where 1_000 <= it <= 200_000
type Beats = Int where 1 <= it <= 3

// Anything that's rounded along y comes round once in one, two or three swings, which is how a
// small push builds up the most.
test "a leg of any length leaves the load still, even if it drifts in time with the swing" (
  hall_height: BridgeHeight,
  tallness: Percent,
  length: Length,
  beats: Beats,
) {
  var crane = crane_carrying(hall_height, (hall_height - 1_200) * tallness / 100, 1_000)
  straight = Leg { from: crane.hook, to: Point { ..crane.hook, x: crane.hook.x + length } }
  half_period = pendulum.half_period(crane.rope())
  swings =
    (motion.time_for(straight, crane.rig()).float_seconds() - half_period - 1.0) / half_period / 2.0
  crane.go_to(straight.to.x, straight.to.y + (swings / F64(beats)).round().to_int_clamped(0, 1_000))
  while crane.job is not none { crane.wait_and_watch(1s) }
  expect crane.swing.amplitude(crane.hook, crane.rope()) < 8.0
}

// ## Any list

type Piece = a | b | c | d
data Placing { piece: Piece, place: Place }

// The pieces differ in height, so that each is in the way of some others.
fn piece_at(piece: Piece, place: Place) -> Thing {
  (x, y) = spot(place)
  height = [1_500, 4_000, 500, 3_000][Int(piece)]
  Thing {
    name: piece.name,
    shape: :sculpture(Sculpture { x, y, radius: 600, height, weight: 900 }),
  }
}

type Placings = List<Placing> where 1 <= it.size <= 6

// A piece's first placing is the one that counts.
fn orders_for(placings: Placings) -> Orders {
  var orders = List<Order>()
  for Placing { piece, place } in placings {
    if orders.any(order => order.name == piece.name) { continue }
    orders.push(Order { name: piece.name, x: spot(place).0, y: spot(place).1 })
  }

  orders
}

type Walls = List<(Place, Courses)> where it.size <= 4

fn furnished_crane(walls: Walls, starts_loaded: Bool) -> Crane {
  var crane = new_crane()
  for piece in Piece.all { crane.add(piece_at(piece, [4, 0, 2, 7][Int(piece)])) }
  if starts_loaded { crane.lift("a") }
  crane.run_to_end()
  for (place, height) in walls {
    crane.interfere(:build_wall(place, height)) catch _ {}
  }

  crane
}

// What a planner did before there were lists. Returns how the load traveled.
fn Crane.carry_by_hand(edit self, order: Order) -> Plan {
  if @load is none {
    found = @sculpture_named(order.name)
    @go_to(found.x, found.y)
    @run_to_end()
    @lift(order.name)
    @run_to_end()
  }

  travel = planner.plan(@hall, @body(), @hook, order.x, order.y)
  @follow(travel.legs(), copy self)
  @run_to_end()
  @lower()
  @run_to_end()
  travel
}

fn Crane.sculpture_named(self, name: Str) -> Sculpture {
  some(:sculpture(found)) = @hall.find(name)?.shape else panic("{name} isn't on the map")
  found
}

fn Crane.has_placed(self, order: Order) -> Bool {
  @hall.find(order.name)?.shape is some(:sculpture(found))
    and (found.x, found.y) == (order.x, order.y)
}

// The slow model of a list, which really makes each try on a copy of the crane.
fn Crane.carry_all_by_hand(edit self, orders: Orders) -> List<(Name, Plan)> {
  var left = orders.filter(order => not @has_placed(order)), done = List<(Name, Plan)>()
  while not left.is_empty() {
    var refusals = List<LoadRefusal>()
    candidates = left.filter(order => @load is none or @load?.name == order.name)
    if candidates.is_empty() { fail Refusal.loaded }
    for order in candidates {
      var trial = copy self
      travel = trial.carry_by_hand(order) catch refusal {
        refusals.push(LoadRefusal { name: order.name, refusal })
        continue
      }

      self = trial
      done.push((order.name, travel))
      left.retain(other => other != order)
      break
    }

    if refusals.size == candidates.size { fail refusals[0] }
  }

  if @load is not none { fail Refusal.loaded }
  done
}

test "a list is refused or carried just as its four commands would be, tried in its order" (
  walls: Walls,
  starts_loaded: Bool,
  placings: Placings,
) {
  var crane = furnished_crane(walls, starts_loaded)
  var model = copy crane
  orders = orders_for(placings)
  expected = model.carry_all_by_hand(orders) catch failure {
    match failure {
      Refusal(refusal) => expect crane.carry_now(orders) fails Refusal(found) and found == refusal
      LoadRefusal(refusal) =>
        expect crane.carry_now(orders) fails LoadRefusal(found) and found == refusal
    }

    return
  }

  proposals = sequencer.plan(crane, orders, planner.plan)
  expect proposals.map(proposal => (proposal.carry.load.name, proposal.travel)) == expected
  crane.carry_now(orders)
  while crane.job is not none { crane.wait_and_watch(tick) }
  expect crane.halt is none and crane.hook == model.hook and crane.hall.things == model.hall.things

  // Each of a carry's four commands begins with a tick more or less than its legs do in a list.
  expect (model.now - crane.now).ms().abs() <= 40 * expected.size
}

// What a client may do to a list's own sculptures.
type Tampering = snag_briefly | take_away(Piece) | put(Placing) | remap(Placing)

type Meddling = interfere(Interference) | tamper(Tampering)
type Seconds = Int where 0 <= it <= 40
type Meddlings = List<(Seconds, Meddling)> where it.size <= 8

// Runs the list for a while. Each load that it takes hold of has to be one that was `planned`, with
// nothing on its spot, and nothing but that load may move.
fn Crane.watch_list(edit self, time: Duration, orders: Orders, planned: [Thing]) {
  end = @now + time
  while @now < end and @job is not none {
    before = copy self
    @wait_and_watch(tick)
    moved = (@load else before.load)?.name
    expect @hall.things.filter(thing => thing.name != moved)
      == before.hall.things.filter(thing => thing.name != moved)
    if @load == before.load { continue }

    expect before.job?.halt is none
    order = orders.first_where(order => order.name == moved) else panic("it isn't listed")
    if @load is none {
      expect @has_placed(order)
    } else {
      expect before.hall.find(order.name) is some(thing) and planned.has(thing)
      landing = Point { x: order.x, y: order.y, z: 0 }
      expect @hall.things.all(
        thing => thing.shape.top() == 0 or thing.shape.footprint().distance_to(landing) >= 900
      )
    }
  }
}

test "whatever clients do during a list, it lifts only what it should, and touches nothing" (
  walls: Walls,
  starts_loaded: Bool,
  placings: Placings,
  meddlings: Meddlings,
) {
  var crane = furnished_crane(walls, starts_loaded)
  var untouched = orders_for(placings).map(order => order.name)
  orders = orders_for(placings)
  planned = copy crane.hall.things
  crane.carry_now(orders) catch _ { return }
  for (seconds, meddling) in meddlings {
    crane.watch_list(1s * seconds, orders, planned)
    if crane.job is none { break }
    match meddling {
      :interfere(interference) => crane.interfere(interference) catch _ {}
      :tamper(:snag_briefly) => crane.interrupt(:snag)
      :tamper(:take_away(piece)) => {
        untouched.retain(name => name != piece.name)
        crane.remove(piece.name) catch _ {}
      }
      :tamper(:put(Placing { piece, place })) => crane.add(piece_at(piece, place)) catch _ {}
      :tamper(:remap(Placing { piece, place })) => {
        crane.remap(piece_at(piece, place)) catch _ { continue }
        untouched.retain(name => name != piece.name)
      }
    }
  }

  crane.watch_list(10m, orders, planned)
  expect crane.job is none
  if crane.halt is none {
    expect orders.all(order => crane.has_placed(order) or not untouched.has(order.name))
  }
}
