import ../fixtures { across_hall, new_crane, wall_at }
import ../hall { Sculpture }

// ## Keeping a jog going

test "a jog goes on while its commands arrive, and brakes half a second after the last" {
  var crane = new_crane()
  crane.hold(:plus_x, 10s)
  crane.wait(290ms)
  expect crane.job is some(job) and job.halt is none
  crane.wait(10ms)
  expect crane.job?.halt == :jog_timeout
  expect crane.jog_now(:plus_x) fails :busy

  crane.wait(2s)
  expect crane.job is none and crane.halt == :jog_timeout
  expect crane.hook == Point { x: 12_058, y: 5_000, z: 7_000 }
}

test "a JOG in another direction is refused, and doesn't keep a jog going" {
  var crane = new_crane()
  crane.jog_now(:plus_x)
  crane.wait(400ms)
  expect crane.jog_now(:plus_y) fails :busy
  crane.wait(100ms)
  expect crane.job?.halt == :jog_timeout
}

test "only a JOG that's carried out keeps a jog going, and not one that's waiting" {
  var crane = crane_with_bull(Sculpture { ..under_hook, x: 2_000 })
  crane.jog_now(:plus_x)
  crane.wait(400ms)
  crane.hold_jog()
  crane.remove("bull")
  crane.add(Thing { name: "bull", shape: :sculpture(under_hook) })
  crane.simulate_pull(1)
  crane.reset_now()
  expect crane.lift("bull") fails :busy
  expect crane.lower() fails :busy
  expect crane.follow(crane.route_to(18_000, 5_000), copy crane) fails :busy
  crane.wait(100ms)
  expect crane.job?.halt == :jog_timeout
}

test "an older JOG doesn't cut short a jog that a newer one keeps going" {
  var crane = new_crane()
  sent = crane.now
  crane.wait(490ms)
  crane.jog_now(:down)
  crane.jog_toward(:down, sent)
  crane.wait(10ms)
  expect crane.jog_toward(:down, sent) fails :too_late
  crane.wait(480ms)
  expect crane.job is some(job) and job.halt is none
}

test "letting go of a jog takes a full 500 ms, wherever in a tick it begins" {
  var crane = new_crane()
  jogged_at = crane.now + 1ms * each(0..10)
  crane.advance_to(jogged_at)
  crane.jog_now(:down)
  crane.stop()

  var let_go = copy crane
  let_go.advance_to(jogged_at + 500ms)
  let_go.jog_now(:down)

  crane.advance_to(jogged_at + 500ms - 1us)
  expect crane.jog_now(:down) fails :stopped
}

// ## Room to jog

test "a jog that's held stops at the allowance, and can back away" {
  var crane = new_crane()
  crane.add(Thing { name: "crew", shape: :occupied(across_hall(12_000, 13_000)) })
  expect crane.hold(:plus_x, 1m) fails :blocked("crew")
  expect crane.hook.x == 11_700 and crane.halt is none
  expect crane.hold(:minus_x, 2m) fails :out_of_reach
  expect crane.hook.x == 300
}

test "a jog down keeps its headroom, and a jog up stops under the bridge" {
  var crane = new_crane()
  crane.add(Thing { name: "booth", shape: :obstacle(across_hall(9_000, 11_000), 2_500) })
  expect crane.hold(:down, 1m) fails :blocked("booth")
  expect crane.hook.z == 2_700
  expect crane.hold(:up, 1m) fails :out_of_reach
  expect crane.hook.z == 7_000
}

test "a jog down keeps its headroom over something that's mapped after it began" {
  var crane = loaded_crane()
  crane.hold(:up, 10s)
  crane.run_to_end()
  crane.jog_now(:down)
  crane.add(Thing { name: "plinth", shape: :obstacle(across_hall(9_000, 11_000), 200) })
  for _ in 0..100 {
    crane.jog_now(:down) catch _ {}
    crane.wait(200ms)
  }

  expect crane.hook.z - crane.body().height == 400
}

test "a jog down keeps its headroom over something that's remapped after it began" {
  var crane = new_crane()
  crane.add(wall_at(10_000, 6_000))
  crane.jog_now(:down)
  crane.remap(wall_at(10_000, 6_000))
  expect crane.job is some(job) and job.halt is none
  crane.remap(wall_at(10_000, 6_001))
  expect crane.job?.halt == :blocked
}

test "a crane that's over an occupied area doesn't move until the area is removed" {
  var crane = new_crane()
  direction = each(Direction.all.filter(direction => direction is not :up))
  crane.add(Thing { name: "crew", shape: :occupied(across_hall(9_000, 11_000)) })
  expect crane.jog_now(direction) fails :blocked("crew")
  crane.remove("crew")
  crane.jog_now(direction)
}
