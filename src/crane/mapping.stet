// Changes to the map, and what they do to a move that's under way.
part of crane

// The map takes a thing even if it's in the crane's way, since it's there whether it's mapped or
// not.
pub fn Crane.add(edit self, take thing: Thing) {
  spec is_taken = (old @hall).has_name(old thing.name) or (old @load)?.name == old thing.name
  spec count = old @hall.things.size + if old @load is none { 0 } else { 1 }

  claim if succeeds { @hall.things == old @hall.things + [old thing] }

  // The load on the hook counts as if it were on the map.
  claim if is_taken {
    fails Refusal.name_taken
  } else if count == 2_000 {
    fails Refusal.map_full
  } else {
    succeeds
  }

  job = @job_once_mapped(thing)
  @hall.add(thing, reserved: @load?.name)
  @job = job

  // This keeps the proof of the braking time quick.
  prove if @job is some(current) and current.halt is not none { current.motion.ticks_left() <= 810 }
}

// The load on the hook has no place on the map, and has to go back with the size and weight that it
// was lifted with.
pub fn Crane.remap(edit self, thing: Thing) {
  claim never panics
  claim if succeeds { @hall.is_remapped(thing, old @hall) }

  // It's accepted whatever the crane is doing, and however full the map is.
  claim succeeds == (old @hall).has_like(thing)
  claim (fails Refusal.unknown_name)
    == not ((old @hall).has_name(thing.name) or @load?.name == thing.name)

  // No name is lost from the map or gained, and the hall holds each name only once.
  claim every name: Text { @hall.has_name(name) == (old @hall).has_name(name) }

  if @load?.name == thing.name {
    fail if thing.shape is :sculpture(_) { Refusal.loaded } else { Refusal.wrong_kind }
  }

  job = @job_once_mapped(thing)
  @hall.remap(thing)
  @job = job
}

pub fn Crane.remove(edit self, name: Str) {
  claim every thing in old @hall.things { thing.name == name or @hall.things.has(thing) }
  claim if succeeds { @hall.is_without(name, old @hall) }

  @hall.remove(name)
}

// The job as it has to be once the map has this thing, which is braking if that's in its way.
fn Crane.job_once_mapped(self, thing: Thing) -> Job? {
  // No sculpture brakes an empty hook that's being jogged up.
  claim if thing.shape is :sculpture(_) and @load is none and @errand is :jog(:up, _) {
    result == @job
  }

  claim if result is some(job) and not job.is_obstructed {
    job.is_clear(@hall, @body()) and job.passes(thing.shape, @body())
  }

  // A crane that's braking already goes on just as it was.
  claim if @job is some(was) and was.halt is not none {
    result is some(job) and job.motion == was.motion and job.halt == was.halt
  }

  var job = try @job
  if @errand is :carry(carries) and @load is none and carries[0].halt_for(thing) is some(reason) {
    job.brake(reason)
  }

  need = if @errand is :jog(direction, _) { direction.need() } else { need_on(job.motion.leg) }
  job.watch_for(thing.shape, @body(), need)
  job
}

// Whether the load is within its allowance of the area, or will be before the hook next stops. No
// later leg can be, once the area has been mapped as occupied.
pub fn Crane.is_too_close_to(self, area: Area) -> Bool {
  spec reach = 300 + @body().radius
  spec spare = if @job is some(job) { job.motion.leg.spare() } else { 0 }

  claim if result {
    any point: Point {
      @will_pass(point) and not area.is_away_from(point, reach + spare)
    }
  } else {
    every point: Point {
      if @will_pass(point) { area.is_away_from(point, reach) }
    }
  }

  job = @job else return area.distance_to(@hook) < @body().reach()
  not job.motion.leg.misses_between(@hook, job.motion.end, area, @body().reach())
}

// Whether the hook is at this point, or will be before it next stops.
spec fn Crane.will_pass(self, point: Point) -> Bool {
  job = @job else return point == @hook
  job.motion.leg.passes(point) and point.is_between(@hook, job.motion.end)
}
