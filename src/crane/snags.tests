import ../hall { Sculpture }

test "a pull of over 5 kg and 5% of the load, either way, stops the hoist where it is" {
  var crane = crane_with_bull(Sculpture { ..under_hook, weight: 600 })
  crane.lift("bull")
  crane.run_to_end()
  crane.jog_now(:up)
  sign = each(1, -1)
  crane.simulate_pull(35 * sign)
  crane.wait(100ms)
  expect not crane.is_snagged and crane.hook.z == 2_210

  crane.simulate_pull(36 * sign)
  crane.wait(tick)
  expect crane.is_snagged and crane.job is none and crane.hook.z == 2_210
  expect crane.lower() fails :snagged
}

test "any pull that overloads the crane is a snag" {
  var crane = loaded_crane()
  crane.simulate_pull(1)
  crane.wait(tick)
  expect crane.is_snagged
}

test "a pull that's too much for the new weight is a snag once a load is lifted or let go of" {
  var crane = crane_with_bull(under_hook)
  crane.simulate_pull(3)
  crane.lift("bull")
  crane.run_to_end()
  expect crane.is_snagged and crane.load is not none and crane.hook.z == 2_000

  crane.simulate_pull(-30)
  crane.reset_now()
  crane.lower()
  crane.wait(1s)
  expect crane.is_snagged and crane.load is none
  expect crane.reset_now() fails :snagged
}

test "a snag while traveling brakes the trolley, and a reset doesn't resume the route" {
  var crane = loaded_crane()
  crane.follow(crane.route_to(18_000, 5_000), copy crane)
  crane.wait(2s)
  crane.simulate_pull(-500)
  crane.wait(tick)
  crane.simulate_pull(0)
  crane.reset_now()
  crane.wait(1m)
  expect crane.halt == :snag and crane.hook.x < 11_000
}
