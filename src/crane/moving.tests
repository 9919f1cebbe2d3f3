import ../fixtures { across_hall, new_crane }
import ../geometry { Mm }
import ../hall { BridgeHeight, Sculpture }
import ../motion { settled_sway }

test "a route is refused if things changed while it was planned" {
  seen = new_crane()
  route = seen.route_to(18_000, 5_000)

  var stopped = copy seen
  stopped.stop()
  expect stopped.follow(route, seen) fails :interrupted

  var moved = copy seen
  moved.jog_now(:down)
  expect moved.follow(route, seen) fails :busy
  moved.run_to_end()
  expect moved.follow(route, seen) fails :interrupted

  var mapped = copy seen
  mapped.add(Thing { name: "crew", shape: :occupied(across_hall(14_000, 15_000)) })
  expect mapped.follow(route, seen) fails :blocked("crew")
}

// ## The swing

test "a leg waits for a large swing to die down" {
  var crane = new_crane()
  crane.swing = Pendulum.at_rest(Point { ..crane.hook, x: 10_100 })
  crane.hold(:plus_x, 100s)
  expect crane.is_settling() and crane.hook.x == 10_000
  crane.hold(:plus_x, 20s)
  expect crane.hook.x > 10_000
}

test "jogs in time with the swing can't build it up" {
  var crane = new_crane()
  pause = each(0..20)
  for round in 0..200 {
    crane.jog_now(if round % 2 == 0 { :plus_x } else { :minus_x })
    crane.finish_and_watch()
    crane.wait_and_watch(100ms * pause)
    expect crane.swing.amplitude(crane.hook, crane.rope()) < settled_sway + 5.0
  }
}

// Without the wait for settling, some of these pauses build the swing up past the limit.
test "moves in time with the swing of a long rope can't build it up" {
  var crane = loaded_crane()
  pause = each(0..27)
  for round in 0..100 {
    crane.go_to(if round % 2 == 0 { 11_250 } else { 10_000 }, 5_000)
    while crane.job is not none { crane.wait_and_watch(tick) }
    crane.wait_and_watch(200ms * pause)
    expect crane.swing.amplitude(crane.hook, crane.rope()) < settled_sway + 5.0
  }
}

// ## Any load in any hall

// Hangs a load from `rope` mm of rope, in the middle of the hall.
fn crane_carrying(hall_height: BridgeHeight, height: Mm, rope: Mm) -> Crane {
  var crane = Crane.new(Hall.new(1_000_000, 1_000_000, hall_height), 1_000, Clock.monotonic())
  totem = Sculpture { x: 500_000, y: 500_000, radius: 500, height, weight: 900 }
  crane.add(Thing { name: "totem", shape: :sculpture(totem) })
  crane.lift("totem")
  crane.run_to_end()
  crane.hoist_to(hall_height - rope)
  crane.run_to_end()
  crane
}

type Percent = Int where 0 <= it <= 100

type LeftOver = Int where -55 <= it <= 55

// Sets the load swinging, by as much as earlier moves could have left.
fn Crane.disturb(edit self, sway: LeftOver) {
  @swing = Pendulum.at_rest(Point { ..@hook, x: @hook.x + sway })
}

type Fifths = Int where 0 <= it <= 40  // of a second

type StopTenths = Int where 0 <= it <= 100  // of a second

type Offset = Int where -9_000 <= it <= 9_000

type Move = travel(x: Offset, y: Offset) | jog(Direction) | hoist(Percent)

// A move is stopped this long after the hook sets off, unless it has ended by then.
data Trip { left_over: LeftOver, pause: Fifths, move: Move, stop_after: StopTenths? }

fn Crane.make_trip(edit self, trip: Trip) {
  @disturb(trip.left_over)
  @wait_and_watch(200ms * trip.pause)
  lowest = @body().height + 200
  match trip.move {
    :travel(x, y) => @go_to(500_000 + x, 500_000 + y)
    :jog(direction) => @jog_now(direction) catch :out_of_reach {}
    :hoist(percent) => @hoist_to(lowest + (@hall.height - 1_000 - lowest) * percent / 100)
  }

  var time_left = if trip.stop_after is some(tenths) { 100ms * tenths } else { 1h }
  if trip.move is :jog(_) { time_left = min(time_left, 20s) }
  while @job is not none {
    if trip.move is :jog(direction) {
      @jog_now(direction) catch _ {}
    }

    if not @is_settling() { time_left -= tick }
    if time_left < 0s { @stop() }
    @wait_and_watch(tick)
  }

  @wait_and_watch(15s)
}

type Trips = List<Trip> where it.size <= 4

test "no part of any load swings past its allowance, whatever swing it had before" (
  hall_height: BridgeHeight,
  tallness: Percent,
  slack: Percent,
  trips: Trips,
) {
  room = hall_height - 1_200
  height = room * tallness / 100
  var crane = crane_carrying(hall_height, height, 1_000 + (room - height) * slack / 100)
  for trip in trips { crane.make_trip(trip) }
}

// Drawn cases seldom begin a move just as the old swing adds most to the new one.
test "no part of a load swings past its allowance when an old swing is at its worst" {
  (hall_height, height, rope) = each(
    (9_000, 2_000, 1_450),
    (9_000, 2_001, 1_450),
    (9_000, 7_800, 1_000),
    (50_000, 48_800, 1_000),
  )
  start = crane_carrying(hall_height, height, rope)
  move = each(Move.travel(9_000, 0), Move.jog(:plus_x))
  for left_over in [-50, -36, -25, 25, 36, 50] {
    for pause in 0..=25 {
      var crane = copy start
      crane.make_trip(Trip { left_over, pause, move, stop_after: 80 })
    }
  }
}

// Along x, this leg gains one millimeter in each swing on a steady 3 mm a tick.
test "a load keeps its allowance on a long leg whose whole millimeters fall in time with the swing" {
  var crane = crane_carrying(9_000, 7_800, 1_000)
  crane.go_to(920_315, 705_942)
  while crane.job is not none { crane.wait_and_watch(1s) }
}

type Length = Int where 1_000 <= it <= 200_000

type Beats = Int where 1 <= it <= 3

// Anything that's rounded along y comes round once in one, two or three swings, which is how a
// small push builds up the most.
test "a leg of any length leaves the load still, even if it drifts in time with the swing" (
  hall_height: BridgeHeight,
  tallness: Percent,
  length: Length,
  beats: Beats,
) {
  var crane = crane_carrying(hall_height, (hall_height - 1_200) * tallness / 100, 1_000)
  straight = Leg { from: crane.hook, to: Point { ..crane.hook, x: crane.hook.x + length } }
  half_period = pendulum.half_period(crane.rope())
  swings =
    (motion.time_for(straight, crane.rig()).float_seconds() - half_period - 1.0) / half_period / 2.0
  crane.go_to(straight.to.x, straight.to.y + (swings / F64(beats)).round().to_int_clamped(0, 1_000))
  while crane.job is not none { crane.wait_and_watch(1s) }
  expect crane.swing.amplitude(crane.hook, crane.rope()) < 8.0
}
