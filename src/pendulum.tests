const origin = Point { x: 0, y: 0, z: 0 }

test "a load on a 4 m rope swings to the other side in 2 s, and loses little on the way" {
  var load = Pendulum.at_rest(Point { x: 100, y: 0, z: 0 })
  for _ in 0..200 {
    load.advance((0.0, 0.0), 4_000)
    expect 98.0 < load.amplitude(origin, 4_000) < 101.0
  }

  expect -100.0 < load.sway(origin).0 < -99.0
  expect load.sway(origin).1 == 0.0
}
