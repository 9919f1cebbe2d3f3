import ../hall { Sculpture }

// Half a swing is π √(rope / g): 1 s, 2.84 s and 7.09 s.
test "the trolley is at rest half a swing and a second after a STOP, however many follow" {
  (rope, time) = each((1_000, 1.99s), (8_000, 3.83s), (49_800, 8.07s))
  var crane = Crane.new(Hall.new(20_000, 10_000, 50_000), 1_000, Clock.monotonic())
  crane.follow([Leg { from: crane.hook, to: Point { ..crane.hook, z: 50_000 - rope } }], copy crane)
  crane.run_to_end()
  crane.hold(:plus_x, 10s)

  stopped_at = crane.now
  while crane.job is not none {
    crane.stop()
    crane.wait(tick)
  }

  expect crane.now - stopped_at == time
}

test "a LIFT or LOWER that's cut short in its last tick neither takes hold nor lets go" {
  var crane = loaded_crane()
  if each(true, false) {
    crane = crane_with_bull(Sculpture { ..under_hook, height: 6_000 })
    crane.lift("bull")
  } else {
    crane.lower()
  }

  var ahead = copy crane
  loop {
    ahead.wait(tick)
    if ahead.load != crane.load { break }
    crane.wait(tick)
  }

  before = copy crane
  crane.interrupt(each(Interruption.all))
  crane.wait(1m)
  expect crane.job is none and crane.halt is not none
  expect crane.hook == before.hook and crane.load == before.load
  expect crane.hall.things == before.hall.things
}

test "a LIFT that's stopped with the hook already on the sculpture doesn't take hold" {
  var crane = loaded_crane()
  crane.lower()
  crane.run_to_end()
  crane.lift("bull")
  crane.wait(tick * each(0..3))
  crane.stop()
  crane.wait(1m)
  expect crane.load is none and crane.hook.z == 2_000 and crane.halt == :stopped
}
