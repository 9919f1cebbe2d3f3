import ./geometry { Area, Mm }
import ./planner

// The hook starts at (10000, 5000, 7000).
fn new_crane() -> Crane {
  Crane.new(Hall.new(20_000, 10_000, 8_000), Clock.monotonic())
}

fn across_hall(x1: Mm, x2: Mm) -> Area { Area.between_corners(x1, 0, x2, 10_000) }

fn Crane.wait(edit self, time: Duration) { @advance_to(@now + time) }

fn Crane.run_to_end(edit self) {
  while @job is not none { @wait(tick) }
}

// Sends a jog command every 200 ms, until the time is up or one is refused.
fn Crane.hold(edit self, direction: Direction, time: Duration) {
  end = @now + time
  while @now < end {
    @jog_toward(direction)
    @wait(200ms)
  }
}

fn Crane.route_to(self, x: Mm, y: Mm) -> List<Leg> {
  planner.plan(@hall, @body(), @hook, x, y).legs()
}

test "a jog goes on while its commands arrive, and brakes half a second after the last" {
  var crane = new_crane()
  crane.hold(:plus_x, 10s)
  crane.wait(290ms)
  expect crane.job is some(job) and job.halt is none
  crane.wait(10ms)
  expect crane.job?.halt == :jog_timeout
  expect crane.jog_toward(:plus_x) fails :busy

  crane.wait(2s)
  expect crane.job is none and crane.halt == :jog_timeout
  expect crane.hook == Point { x: 12_058, y: 5_000, z: 7_000 }
}

test "a command for another direction is refused, and doesn't keep a jog going" {
  var crane = new_crane()
  crane.jog_toward(:plus_x)
  crane.wait(400ms)
  expect crane.jog_toward(:plus_y) fails :busy
  crane.wait(100ms)
  expect crane.job?.halt == :jog_timeout
}

test "a jog that's held stops at the allowance, and can back away" {
  var crane = new_crane()
  crane.add(Thing { name: "crew", shape: :occupied(across_hall(12_000, 13_000)) })
  expect crane.hold(:plus_x, 1m) fails :blocked("crew")
  expect crane.hook.x == 11_700 and crane.halt is none
  expect crane.hold(:minus_x, 2m) fails :out_of_reach
  expect crane.hook.x == 300
}

test "a jog down keeps its headroom, and a jog up stops under the bridge" {
  var crane = new_crane()
  crane.add(Thing { name: "booth", shape: :obstacle(across_hall(9_000, 11_000), 2_500) })
  expect crane.hold(:down, 1m) fails :blocked("booth")
  expect crane.hook.z == 2_700
  expect crane.hold(:up, 1m) fails :out_of_reach
  expect crane.hook.z == 7_000
}

test "an area that's mapped ahead brakes the crane, and one that's behind it doesn't" {
  var crane = new_crane()
  crane.hold(:plus_x, 10s)
  crane.add(Thing { name: "behind", shape: :occupied(across_hall(9_000, 11_000)) })
  expect crane.job is some(job) and job.halt is none
  crane.add(Thing { name: "ahead", shape: :occupied(across_hall(14_000, 15_000)) })
  crane.run_to_end()
  expect crane.halt == :blocked and crane.hook.x == 12_000
}

test "a crane that's over an occupied area doesn't move until the area is removed" {
  var crane = new_crane()
  direction = each(Direction.all.filter(direction => direction is not :up))
  crane.add(Thing { name: "crew", shape: :occupied(across_hall(9_000, 11_000)) })
  expect crane.jog_toward(direction) fails :blocked("crew")
  crane.remove("crew")
  crane.jog_toward(direction)
}

test "a leg waits for a large swing to die down" {
  var crane = new_crane()
  crane.swing = Pendulum.at_rest(Point { ..crane.hook, x: 10_100 })
  crane.hold(:plus_x, 100s)
  expect crane.is_settling() and crane.hook.x == 10_000
  crane.hold(:plus_x, 20s)
  expect crane.hook.x > 10_000
}

test "a route is refused if things changed while it was planned" {
  seen = new_crane()
  route = seen.route_to(18_000, 5_000)

  var stopped = copy seen
  stopped.stop()
  expect stopped.follow(route, seen) fails :interrupted

  var moved = copy seen
  moved.jog_toward(:down)
  expect moved.follow(route, seen) fails :busy
  moved.run_to_end()
  expect moved.follow(route, seen) fails :interrupted

  var mapped = copy seen
  mapped.add(Thing { name: "crew", shape: :occupied(across_hall(14_000, 15_000)) })
  expect mapped.follow(route, seen) fails :blocked("crew")
}

test "an area that's mapped on a later leg brakes the crane" {
  var crane = new_crane()
  crane.add(Thing {
    name: "crew",
    shape: :occupied(Area.between_corners(14_000, 0, 15_000, 8_000)),
  })

  crane.follow(crane.route_to(18_000, 1_000), copy crane)
  crane.wait(2s)
  crane.add(Thing {
    name: "cart",
    shape: :occupied(Area.between_corners(17_900, 900, 18_000, 1_000)),
  })

  crane.run_to_end()
  expect crane.halt == :blocked and crane.hook.x < 12_000
}
