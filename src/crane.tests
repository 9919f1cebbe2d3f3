// The helpers that the crane's tests share. The tests are beside its parts, in crane/.
import ./carry { Order }
import ./fixtures { across_hall, crane_with }
import ./geometry { Mm }
import ./hall { Sculpture, Shape }
import ./planner
import ./sequencer

// ## Driving

fn Crane.wait(edit self, time: Duration) { @advance_to(@now + time) }

fn Crane.run_to_end(edit self) {
  while @job is not none { @wait(tick) }
}

fn Crane.jog_now(edit self, direction: Direction) { @jog_toward(direction, @now) }

// Sends a jog command every 200 ms, until the time is up or one is refused.
fn Crane.hold(edit self, direction: Direction, time: Duration) {
  end = @now + time
  while @now < end {
    @jog_now(direction)
    @wait(200ms)
  }
}

fn Crane.route_to(self, x: Mm, y: Mm) -> List<Leg> {
  planner.plan(@hall, @body(), @hook, x, y).legs()
}

fn Crane.go_to(edit self, x: Mm, y: Mm) {
  @check_ready()
  route = @route_to(x, y)
  @follow(route, copy self) catch refusal { panic("a plan was {refusal.words()}") }
}

fn Crane.hoist_to(edit self, z: Mm) {
  @follow([Leg { from: @hook, to: Point { ..@hook, z } }], copy self)
}

fn Crane.carries_for(self, orders: Orders) -> List<Carry> {
  sequencer.plan(self, orders, planner.plan).map(proposal => proposal.carry)
}

fn Crane.carry_now(edit self, orders: Orders) {
  @follow_list(orders, @carries_for(orders), copy self)
}

fn Crane.reset_now(edit self) { @reset(@free_count) }

type Interruption = stop | snag | people

// Cuts the job short, and then takes away the cause.
fn Crane.interrupt(edit self, interruption: Interruption) {
  match interruption {
    :stop => @stop()
    :snag => {
      @simulate_pull(-200)
      @wait(tick)
      @simulate_pull(0)
      @reset_now()
    }
    :people => {
      @add(Thing { name: "crew", shape: :occupied(across_hall(9_000, 11_000)) })
      @remove("crew")
    }
  }
}

// ## Cranes to begin with

const under_hook = Sculpture { x: 10_000, y: 5_000, radius: 500, height: 2_000, weight: 1_000 }

fn crane_with_bull(bull: Sculpture) -> Crane {
  crane_with([Thing { name: "bull", shape: :sculpture(bull) }])
}

fn loaded_crane() -> Crane {
  var crane = crane_with_bull(under_hook)
  crane.lift("bull")
  crane.run_to_end()
  crane
}

// ## Watching

// The radius, height and weight of a sculpture, on the map or on the hook.
fn Crane.measures_of(self, name: Str) -> (Int, Int, Int) {
  if @load is some(load) and load.name == name {
    return (load.body.radius, load.body.height, load.weight)
  }

  :sculpture(found) =
    (@hall.find(name) else panic("{name} is lost")).shape else panic("{name} isn't a sculpture")
  (found.radius, found.height, found.weight)
}

fn Crane.has_placed(self, order: Order) -> Bool {
  @hall.find(order.name)?.shape is some(:sculpture(found))
    and (found.x, found.y) == (order.x, order.y)
}

// The load hangs in line with the rope, so no part of it swings further than its foot.
fn Crane.sway_at_foot(self) -> (F64, F64) {
  (sway_x, sway_y) = @swing.sway(@hook)
  (rope, height) = (F64(@hall.height - @hook.z), F64(@body().height))
  scale = (rope + height) / (rope + height / 2.0)
  (sway_x * scale, sway_y * scale)
}

// Judges by where the load really is, sway and all, and uses none of the clearance module.
fn Crane.is_touching(self, shape: Shape) -> Bool {
  (sway_x, sway_y) = @sway_at_foot()
  (x, y) = (F64(@hook.x) + sway_x, F64(@hook.y) + sway_y)
  radius = F64(@body().radius)
  area = shape.footprint()
  x + radius > F64(area.min_x)
    and x - radius < F64(area.max_x)
    and y + radius > F64(area.min_y)
    and y - radius < F64(area.max_y)
    and @hook.z - @body().height < (shape.top() else 1_000_000)
}

fn Crane.wait_and_watch(edit self, time: Duration) {
  end = @now + time
  while @now < end {
    before = @hook
    @wait(tick)
    (sway_x, sway_y) = @sway_at_foot()
    expect sway_x.hypot(sway_y) < 300.0
    expect Leg { from: Point { ..before, z: @hook.z }, to: @hook }.length() < 10.0
    if @job is some(job) and not job.is_obstructed {
      expect not @hall.things.any(thing => @is_touching(thing.shape))
    }
  }
}

fn Crane.finish_and_watch(edit self) {
  deadline = @now + 5m
  while @job is not none {
    @wait_and_watch(100ms)
    expect @now < deadline
  }
}
