// A STOP, and the terms that claims use for braking, whatever its cause.
part of crane

pub fn Crane.stop(edit self) {
  claim if @job is some(job) { job.halt is not none }
  claim @stop_count > old @stop_count and @hook == old @hook
  claim @jog_lock.is_locked == old @jog_lock.is_held()

  @stop_count += 1
  if edit @job is some(job) { job.brake(:stopped) }
  @jog_lock.lock_if_held()
}

spec fn Crane.is_braking(self) -> Bool { @job is some(job) and job.halt is not none }

spec fn Crane.is_stopped(self) -> Bool { @job is none or @is_braking() }

// How long it is until a crane that's braking has come to rest.
spec fn Crane.braking_ticks(self) -> Int {
  if @job is some(job) { max(job.motion.ticks_left(), 1) } else { 0 }
}

// Whether it's at rest, or has only what's left of the time that it needed `earlier`.
spec fn Crane.brakes_on_time(self, earlier: Crane) -> Bool {
  @job is none
    or (@now - earlier.now).micros() <= (earlier.braking_ticks() - @braking_ticks()) * 10_000
}

// Whether it's on the way that it had left `earlier`, and will stop at the same point, or has.
spec fn Crane.brakes_in_place(self, earlier: Crane) -> Bool {
  was = earlier.job else return true
  job = @job else return @hook == was.motion.end
  earlier.will_pass(@hook) and job.motion.leg == was.motion.leg and job.motion.end == was.motion.end
}

// Whether the hoist has kept still since `earlier` and nothing was lifted or let go of, and the
// trolley has at most gone on braking.
spec fn Crane.stays_stopped(self, earlier: Crane) -> Bool {
  @is_stopped()
    and @hook.z == earlier.hook.z
    and @load == earlier.load
    and (earlier.job is not none or (@job is none and @hook == earlier.hook))
}
