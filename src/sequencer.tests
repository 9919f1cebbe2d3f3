import ./fixtures { crane_with, statue, wall_at }
import ./geometry { Area }
import ./hall { Name, Thing }

fn to(name: Name, x: Mm) -> Order { Order { name, x, y: 5_000 } }

// Returns the names in the order of their carries, or else the refusal.
fn outcome(crane: Crane, orders: Orders) -> Text {
  proposals = plan(crane, orders, planner.plan) catch failure {
    return match failure {
      Refusal(refusal) => refusal.words()
      LoadRefusal(refusal) => refusal.words()
      NoAnswer(_) => panic("nothing calls the planning off")
    }
  }

  proposals.map(proposal => proposal.carry.load.name).join(" ")
}

test "the first one left that can be carried is next, counting again from the top each time" {
  crane =
    crane_with([statue("a", 2_000), statue("b", 4_000), statue("c", 6_000), statue("d", 8_000)])
  orders: Orders = [to("a", 4_000), to("b", 6_000), to("c", 12_000), to("d", 14_000)]
  expect outcome(crane, orders) == "c b a d"
}

test "no other order is tried, even if one would work" {
  // The tall one's spot is in the only doorway.
  side = Thing {
    name: "wall",
    shape: :obstacle(Area.between_corners(6_000, 0, 6_100, 4_000), 8_000),
  }

  crew = Thing { name: "crew", shape: :occupied(Area.between_corners(6_000, 6_000, 6_100, 10_000)) }
  crane = crane_with([side, crew, statue("a", 14_000), statue("tall", 10_000, height: 6_000)])
  expect outcome(crane, [to("a", 2_000), to("tall", 6_000)]) == "a tall"
  expect outcome(crane, [to("tall", 6_000), to("a", 2_000)]) == "no_route load=a"
}

test "a sculpture that's exactly on its spot is dropped unchecked" {
  crane = crane_with([statue("anvil", 2_000, weight: 1_001), statue("a", 6_000)])
  expect outcome(crane, [to("anvil", 2_000), to("a", 6_001)]) == "a"
  expect outcome(crane, [to("anvil", 2_000), to("a", 6_000)]) == ""
  expect outcome(crane, [to("anvil", 2_001)]) == "too_heavy load=anvil"
}

test "the first bad name is refused before any route is" {
  crane = crane_with([statue("a", 2_000), wall_at(6_000, 100)])
  expect outcome(crane, [to("a", 0), to("wall", 6_000), to("ghost", 9_000)])
    == "not_a_sculpture load=wall"
}

test "a refusal is that of the first step, though a later one is quicker to rule out" {
  things = [statue("a", 2_000), statue("b", 14_000), wall_at(6_000, 8_000)]
  expect outcome(crane_with(things), [to("a", 14_000)]) == "no_route load=a"
  expect outcome(crane_with(things), [to("a", 4_000), to("b", 0)]) == "no_route load=a"
  expect outcome(crane_with(things), [to("b", 0), to("a", 4_000)]) == "out_of_reach load=b"
}

test "a sculpture that the hook can't get over is in its own way" {
  crane = crane_with([statue("a", 2_000, height: each(6_801, 7_001, 1_000_000))])
  expect outcome(crane, [to("a", 6_000)]) == "blocked a load=a"
}

test "the load on the hook has to be listed, and goes first or not at all" {
  var crane = crane_with([statue("a", 2_000), statue("held", 10_000)])
  crane.lift("held")
  crane.advance_to(crane.now + 1m)
  expect outcome(crane, [to("ghost", 6_000)]) == "loaded"
  expect outcome(crane, [to("a", 2_000)]) == "loaded"
  expect outcome(crane, [to("a", 6_000), to("held", 10_000)]) == "held a"
  expect outcome(crane, [to("a", 6_000), to("held", 2_000)]) == "blocked a load=held"
}
