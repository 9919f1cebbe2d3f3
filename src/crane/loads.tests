import ../fixtures { across_hall, new_crane }
import ../hall { Sculpture }

fn refusal_to_lift(bull: Sculpture) -> Refusal? {
  var crane = crane_with_bull(bull)
  crane.lift("bull") catch refusal { return refusal }
  none
}

test "a lift is refused if the load is too heavy, too tall or not under the hook" {
  expect refusal_to_lift(under_hook) is none
  expect refusal_to_lift(Sculpture { ..under_hook, weight: 1_001 }) == :too_heavy
  expect refusal_to_lift(Sculpture { ..under_hook, x: 10_060, y: 5_081 }) == :not_above
  expect refusal_to_lift(Sculpture { ..under_hook, height: 7_001 }) == :not_above
  expect refusal_to_lift(Sculpture { ..under_hook, height: 6_801 }) == :out_of_reach
}

test "a hook that's a little off is centered before it lifts" {
  var crane = crane_with_bull(Sculpture { ..under_hook, x: 10_060, y: 5_080 })
  crane.lift("bull")
  crane.run_to_end()
  expect crane.load?.name == "bull" and crane.hook == Point { x: 10_060, y: 5_080, z: 2_200 }
  expect crane.hall.things.is_empty()
}

test "only a sculpture is lifted, and only one at a time" {
  var crane = new_crane()
  crane.add(Thing { name: "booth", shape: :obstacle(across_hall(9_000, 11_000), 2_500) })
  expect crane.lift("booth") fails :not_a_sculpture
  expect crane.lift("bull") fails :unknown_name
  expect crane.lower() fails :not_loaded
  crane = loaded_crane()
  expect crane.lift("bull") fails :loaded
}

test "a sculpture isn't lifted with people in its allowance, even if they come late" {
  var crane = crane_with_bull(under_hook)
  crane.lift("bull")
  crane.add(Thing { name: "crew", shape: :occupied(across_hall(10_799, 11_000)) })
  crane.run_to_end()
  expect crane.load is none and crane.halt == :lift_refused
  expect crane.lift("bull") fails :blocked("crew")
}

test "a sculpture that's changed on the map while the hook comes down isn't lifted" {
  var crane = crane_with_bull(under_hook)
  crane.lift("bull")
  crane.remove("bull")
  changed = each(Sculpture { ..under_hook, weight: 1_001 }, Sculpture { ..under_hook, x: 10_050 })
  crane.add(Thing { name: "bull", shape: :sculpture(changed) })
  crane.run_to_end()
  expect crane.load is none and crane.halt == :lift_refused
}

test "a LIFT goes by what its sculpture is remapped as while the hook comes down" {
  var crane = crane_with_bull(under_hook)
  crane.lift("bull")
  crane.wait(1s)
  (changed, halt) = each<(Sculpture, Halt?)>(
    (under_hook, none),
    (Sculpture { ..under_hook, radius: 700, weight: 400 }, none),
    (Sculpture { ..under_hook, weight: 1_001 }, :lift_refused),
    (Sculpture { ..under_hook, x: 10_050 }, :lift_refused),
    (Sculpture { ..under_hook, height: 1_999 }, :lift_refused),
    (Sculpture { ..under_hook, height: 2_001 }, :blocked),
  )
  crane.remap(Thing { name: "bull", shape: :sculpture(changed) })
  crane.run_to_end()
  expect crane.halt == halt and (crane.load is none) == (halt is not none)
  expect crane.measures_of("bull") == (changed.radius, changed.height, changed.weight)
}

test "a load isn't set down on a booth, or let go of in the air" {
  var crane = loaded_crane()
  crane.add(Thing { name: "plinth", shape: :obstacle(across_hall(9_000, 11_000), 100) })
  expect crane.lower() fails :blocked("plinth")
  crane.remove("plinth")
  crane.lower()
  crane.wait(400ms)
  crane.stop()
  crane.run_to_end()
  expect crane.load is not none and crane.hook.z == 2_100
}
