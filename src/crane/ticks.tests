// Drawn sessions, in which the crane is watched at every tick.
import ../carry { Order }
import ../fixtures { new_crane }
import ../geometry { Mm }
import ../hall { Sculpture, Shape }
import ../planner { Plan }
import ../refusal { LoadRefusal }
import ../sequencer

// ## Any commands

// Few places, so that commands often meet. They're 2.5 m apart around the hook's start.
type Place = Int where 0 <= it <= 8

type Courses = Int where 0 <= it <= 40  // A wall is built in courses of 200 mm.

// What another client may do in the middle of any move.
type Interference =
  | build_wall(Place, Courses)
  | occupy(Place)
  | clear(Place)
  | shift(Place, to: Place, height: Courses)
  | stop

type Tenths = Int where 0 <= it <= 40  // of a second

type Exhibit = bull | horse

type Operation =
  | go_to(Place)
  | fetch(Exhibit)
  | lower
  | hold(Direction, Tenths)
  | snag
  | free
  | wait(Tenths)
  | finish

type Step = interfere(Interference) | operate(Operation)

fn spot(place: Place) -> (Mm, Mm) { (7_500 + place % 3 * 2_500, 2_500 + place / 3 * 2_500) }

fn wall_beside(place: Place, height: Courses) -> Shape {
  (x, y) = spot(place)
  :obstacle(Area.between_corners(x + 1_200, y - 1_200, x + 1_300, y + 1_200), height * 200)
}

fn people_on(place: Place) -> Shape {
  (x, y) = spot(place)
  :occupied(Area.between_corners(x - 400, y - 400, x + 400, y + 400))
}

fn Crane.interfere(edit self, interference: Interference) {
  match interference {
    :build_wall(place, height) =>
      @add(Thing { name: "thing-{place}", shape: wall_beside(place, height) })
    :occupy(place) => @add(Thing { name: "thing-{place}", shape: people_on(place) })
    :clear(place) => @remove("thing-{place}")
    :shift(place, to, height) => {
      name = "thing-{place}"
      is_wall = @hall.find(name)?.shape is some(:obstacle(_, _))
      @remap(Thing { name, shape: if is_wall { wall_beside(to, height) } else { people_on(to) } })
    }
    :stop => @stop()
  }
}

fn Crane.operate(edit self, operation: Operation) {
  match operation {
    :go_to(place) => @go_to(spot(place).0, spot(place).1)
    :fetch(exhibit) => {
      if @hall.find(exhibit.name)?.shape is some(:sculpture(found)) { @go_to(found.x, found.y) }
      @finish_and_watch()
      @lift(exhibit.name)
    }
    :lower => @lower()
    :hold(direction, tenths) => for _ in 0..tenths {
      @jog_now(direction)
      @wait_and_watch(100ms)
    }
    :snag => @simulate_pull(200)
    :free => {
      @simulate_pull(0)
      @reset_now()
    }
    :wait(tenths) => @wait_and_watch(100ms * tenths)
    :finish => @finish_and_watch()
  }
}

test "whatever clients send, the load touches nothing, ends still and is never lost" (
  starts_loaded: Bool,
  steps: List<Step>,
) {
  var crane = if starts_loaded { loaded_crane() } else { crane_with_bull(under_hook) }
  horse = Sculpture { x: 7_500, y: 7_500, radius: 800, height: 3_000, weight: 400 }
  crane.add(Thing { name: "horse", shape: :sculpture(horse) })
  for step in steps {
    // Many steps are refused.
    match step {
      :interfere(interference) => crane.interfere(interference) catch _ {}
      :operate(operation) => crane.operate(operation) catch _ {}
    }

    standing = crane.hall.things.count(thing => thing.shape is :sculpture(_))
    expect standing == if crane.load is none { 2 } else { 1 }
    expect crane.measures_of("bull") == (500, 2_000, 1_000)
    expect crane.measures_of("horse") == (800, 3_000, 400)
  }

  crane.finish_and_watch()
  expect crane.swing.amplitude(crane.hook, crane.rope()) < 25.0
}

// ## Any list

type Piece = a | b | c | d

data Placing { piece: Piece, place: Place }

type Placings = List<Placing> where 1 <= it.size <= 6

// A piece's first placing is the one that counts.
fn orders_for(placings: Placings) -> Orders {
  var orders = List<Order>()
  for Placing { piece, place } in placings {
    if orders.any(order => order.name == piece.name) { continue }
    orders.push(Order { name: piece.name, x: spot(place).0, y: spot(place).1 })
  }

  orders
}

type Walls = List<(Place, Courses)> where it.size <= 4

// The pieces differ in height, so that each is in the way of some others.
fn piece_at(piece: Piece, place: Place) -> Thing {
  (x, y) = spot(place)
  height = [1_500, 4_000, 500, 3_000][Int(piece)]
  Thing {
    name: piece.name,
    shape: :sculpture(Sculpture { x, y, radius: 600, height, weight: 900 }),
  }
}

fn furnished_crane(walls: Walls, starts_loaded: Bool) -> Crane {
  var crane = new_crane()
  for piece in Piece.all { crane.add(piece_at(piece, [4, 0, 2, 7][Int(piece)])) }
  if starts_loaded { crane.lift("a") }
  crane.run_to_end()
  for (place, height) in walls {
    crane.interfere(:build_wall(place, height)) catch _ {}
  }

  crane
}

fn Crane.sculpture_named(self, name: Str) -> Sculpture {
  some(:sculpture(found)) = @hall.find(name)?.shape else panic("{name} isn't on the map")
  found
}

// What a planner did before there were lists. Returns how the load traveled.
fn Crane.carry_by_hand(edit self, order: Order) -> Plan {
  if @load is none {
    found = @sculpture_named(order.name)
    @go_to(found.x, found.y)
    @run_to_end()
    @lift(order.name)
    @run_to_end()
  }

  travel = planner.plan(@hall, @body(), @hook, order.x, order.y)
  @follow(travel.legs(), copy self)
  @run_to_end()
  @lower()
  @run_to_end()
  travel
}

// The slow model of a list, which really makes each try on a copy of the crane.
fn Crane.carry_all_by_hand(edit self, orders: Orders) -> List<(Name, Plan)> {
  var left = orders.filter(order => not @has_placed(order)), done = List<(Name, Plan)>()
  while not left.is_empty() {
    var refusals = List<LoadRefusal>()
    candidates = left.filter(order => @load is none or @load?.name == order.name)
    if candidates.is_empty() { fail Refusal.loaded }
    for order in candidates {
      var trial = copy self
      travel = trial.carry_by_hand(order) catch refusal {
        refusals.push(LoadRefusal { name: order.name, refusal })
        continue
      }

      self = trial
      done.push((order.name, travel))
      left.retain(other => other != order)
      break
    }

    if refusals.size == candidates.size { fail refusals[0] }
  }

  if @load is not none { fail Refusal.loaded }
  done
}

test "a list is refused or carried just as its four commands would be, tried in its order" (
  walls: Walls,
  starts_loaded: Bool,
  placings: Placings,
) {
  var crane = furnished_crane(walls, starts_loaded)
  var model = copy crane
  orders = orders_for(placings)
  expected = model.carry_all_by_hand(orders) catch failure {
    match failure {
      Refusal(refusal) => expect crane.carry_now(orders) fails Refusal(found) and found == refusal
      LoadRefusal(refusal) =>
        expect crane.carry_now(orders) fails LoadRefusal(found) and found == refusal
    }

    return
  }

  proposals = sequencer.plan(crane, orders, planner.plan)
  expect proposals.map(proposal => (proposal.carry.load.name, proposal.travel)) == expected
  crane.carry_now(orders)
  while crane.job is not none { crane.wait_and_watch(tick) }
  expect crane.halt is none and crane.hook == model.hook and crane.hall.things == model.hall.things

  // Each of a carry's four commands begins with a tick more or less than its legs do in a list.
  expect (model.now - crane.now).ms().abs() <= 40 * expected.size
}

// What a client may do to a list's own sculptures.
type Tampering = snag_briefly | take_away(Piece) | put(Placing) | remap(Placing)

type Meddling = interfere(Interference) | tamper(Tampering)

type Seconds = Int where 0 <= it <= 40

type Meddlings = List<(Seconds, Meddling)> where it.size <= 8

// Runs the list for a while. Each load that it takes hold of has to be one that was `planned`, with
// nothing on its spot, and nothing but that load may move.
fn Crane.watch_list(edit self, time: Duration, orders: Orders, planned: [Thing]) {
  end = @now + time
  while @now < end and @job is not none {
    before = copy self
    @wait_and_watch(tick)
    moved = (@load else before.load)?.name
    expect @hall.things.filter(thing => thing.name != moved)
      == before.hall.things.filter(thing => thing.name != moved)
    if @load == before.load { continue }

    expect before.job?.halt is none
    order = orders.first_where(order => order.name == moved) else panic("it isn't listed")
    if @load is none {
      expect @has_placed(order)
    } else {
      expect before.hall.find(order.name) is some(thing) and planned.has(thing)
      landing = Point { x: order.x, y: order.y, z: 0 }
      expect @hall.things.all(
        thing => thing.shape.top() == 0 or thing.shape.footprint().distance_to(landing) >= 900
      )
    }
  }
}

test "whatever clients do during a list, it lifts only what it should, and touches nothing" (
  walls: Walls,
  starts_loaded: Bool,
  placings: Placings,
  meddlings: Meddlings,
) {
  var crane = furnished_crane(walls, starts_loaded)
  var untouched = orders_for(placings).map(order => order.name)
  orders = orders_for(placings)
  planned = copy crane.hall.things
  crane.carry_now(orders) catch _ { return }
  for (seconds, meddling) in meddlings {
    crane.watch_list(1s * seconds, orders, planned)
    if crane.job is none { break }
    match meddling {
      :interfere(interference) => crane.interfere(interference) catch _ {}
      :tamper(:snag_briefly) => crane.interrupt(:snag)
      :tamper(:take_away(piece)) => {
        untouched.retain(name => name != piece.name)
        crane.remove(piece.name) catch _ {}
      }
      :tamper(:put(Placing { piece, place })) => crane.add(piece_at(piece, place)) catch _ {}
      :tamper(:remap(Placing { piece, place })) => {
        crane.remap(piece_at(piece, place)) catch _ { continue }
        untouched.retain(name => name != piece.name)
      }
    }
  }

  crane.watch_list(10m, orders, planned)
  expect crane.job is none
  if crane.halt is none {
    expect orders.all(order => crane.has_placed(order) or not untouched.has(order.name))
  }
}
