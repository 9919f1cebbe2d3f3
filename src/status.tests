import ./geometry { Area }
import ./hall { Hall, Shape }

// The hook is at (10000, 8000, 7000).
fn describe_with(shape: Shape) -> Text {
  var crane = Crane.new(Hall.new(20_000, 16_000, 8_000), 1_000, Clock.monotonic())
  crane.add(Thing { name: "it", shape })
  describe(crane)
}

test "clearance is the distance to the nearest thing, and height doesn't count over people" {
  area = Area.between_corners(10_300, 0, 11_000, 16_000)
  expect describe_with(:obstacle(area, 6_600)).contains("clearance=500 nearest=it")
  expect describe_with(:occupied(area)).contains("clearance=300 nearest=it")
}

test "clearance counts the floor and the hall's walls" {
  far_corner = Area.between_corners(0, 0, 1, 1)
  expect describe_with(:occupied(far_corner)).contains("clearance=7000 nearest=(floor)")
  narrow = Crane.new(Hall.new(20_000, 3_000, 8_000), 1_000, Clock.monotonic())
  expect describe(narrow).contains("clearance=1500 nearest=(wall)")
}
