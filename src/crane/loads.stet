// Lifting a sculpture, and setting it down.
part of crane

// Lowers the hook to a sculpture, and lifts that off the floor.
pub fn Crane.lift(edit self, name: Name) {
  claim never panics
  claim if succeeds {
    @errand == :pick_up(name) and @job is some(job) and job.halt is none
  }

  claim if succeeds {
    any load: Load {
      load.name == name and load.weight <= @capacity and is_under(@hall, load, @hook, 100)
    }
  }

  // A safe lift is accepted.
  claim if (old self).is_ready() and @load is none and can_lift(@hall, name, @hook, @capacity) {
    succeeds
  }

  @check_ready()
  if @load is not none { fail Refusal.loaded }
  lift = rigging.plan_lift(@hall, name, @hook, @capacity)
  @start(lift.approach(@hook), :pick_up(name))
}

// Lowers the load to the floor, and lets go of it.
pub fn Crane.lower(edit self) {
  claim never panics

  // It's accepted just when the load has room here and on the floor below.
  claim succeeds
    == ((old self).is_ready()
      and @load is some(load)
      and has_room(@hall, load.body, @hook, :to_hang)
      and has_room(@hall, load.body, Point { ..@hook, z: load.body.height }, :to_hang))
  claim if succeeds {
    @errand is :set_down and @is_heading_for(Point { ..@hook, z: @body().height })
  }

  @check_ready()
  load = @load else fail Refusal.not_loaded
  @start([Leg { from: @hook, to: Point { ..@hook, z: load.body.height } }], :set_down)
}

fn Crane.pick_up(edit self, name: Name) {
  proved require @job is none and @load is none and not @is_snagged
  claim if succeeds { @load is some(load) and is_under(old @hall, load, @hook, 0) }

  rise = @take_hold(name)
  @start([rise], :raise) catch _ { panic("a lift was planned that isn't clear") }
}

// Returns the leg that would take the load off the floor. The rules are asked again here, since the
// map may have changed since the command.
fn Crane.take_hold(edit self, name: Name) -> Leg {
  proved require @job is none and @load is none and not @is_snagged

  lift = rigging.plan_lift(@hall, name, @hook, @capacity)
  if lift.grip != @hook { fail Refusal.not_above }
  self = Crane { ..self, hall: lift.hall_after, load: lift.load, swing: Pendulum.at_rest(@hook) }
  lift.rise
}

fn Crane.set_down(edit self) {
  proved require @job is none and not @is_snagged
  proved require @load is some(held) and @hook.z == held.body.height

  load = @load else panic("there's no load to set down")
  self = Crane { ..self, load: none, swing: Pendulum.at_rest(@hook) }
  @hall.add(load.mapped_at(@hook)) catch _ { panic("the load lost its place on the map") }
}

// Whether the map and the load are as they were `earlier`, except that one sculpture may have been
// lifted off the map, or set down on the floor and put back.
spec fn Crane.accounts_for_load(self, earlier: Crane) -> Bool {
  match (earlier.load, @load) {
    (none, some(load)) => is_taken_off(@hall, load, earlier.hall)
    (some(load), none) => is_set_down(@hall, load, @hook, earlier.hall)
      and (@job is none or earlier.errand is :carry(_))
    else => @load == earlier.load and @hall.things == earlier.hall.things
  }
}
