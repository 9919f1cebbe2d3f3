// The passing of time. Each tick moves the hook and the swing on, and may finish the job.
part of crane

pub fn Crane.advance_to(edit self, time: MonotonicTime) {
  // Every command begins with this, so a tick that panicked would fail them all, for good.
  claim never panics

  claim if old @is_snagged or (old self).suspects_snag() { @hook.z == old @hook.z }
  claim if (old self).reads_as_snag() and time - old @now >= tick { @is_snagged }
  claim time - @now < tick and @jog_lock.now == time

  // Time alone never renews a jog, or turns it into another kind of job.
  claim if old @errand is :jog(_, _) and @job is not none { @errand == old @errand }

  // A list moves nothing but its own sculptures.
  claim if old @errand is :carry(carries) {
    moves_only(carries, old @hall, @hall)
  } else {
    @accounts_for_load(old self)
  }

  // A crane that's braking comes to rest.
  claim terminates
  claim if (old self).is_braking() and time - old @now >= 8.1s { @job is none }

  while time - @now >= tick {
    // Each tick brings the clock nearer.
    decreases (time - @now).micros()
    invariant @keeps_errand(old self)
    invariant if old @errand is :carry(carries) {
      moves_only(carries, old @hall, @hall)
    } else {
      @accounts_for_load(old self) and @errand is not :carry(_)
    }

    // The first tick notices a snag.
    invariant if (old self).reads_as_snag() { @is_snagged or @now == old @now }

    // Only the load cell begins one.
    invariant if @is_snagged {
      old @is_snagged or (old self).reads_as_snag() or @reads_as_snag()
    }

    invariant if (old self).is_braking() {
      @brakes_on_time(old self) and @brakes_in_place(old self)
    }

    invariant if (old self).is_stopped() { @stays_stopped(old self) }
    invariant @load == old @load or @errand is :raise | :idle or old @errand is :carry(_)

    // A snag holds the hoist.
    invariant if old @is_snagged or (old self).suspects_snag() {
      @hook.z == old @hook.z and (@is_snagged or @suspects_snag())
    }

    @advance()
  }

  @jog_lock.advance_to(time)
}

fn Crane.advance(edit self) {
  claim if old @is_snagged or (old self).suspects_snag() { @is_snagged and @hook.z == old @hook.z }
  claim if old @load is none and @load is some(load) { is_under(old @hall, load, @hook, 0) }
  claim @keeps_errand(old self) and @now == old @now + tick

  claim @takes_hold_as_planned(old self)
  claim if old @errand is :carry(carries) {
    moves_only(carries[..1], old @hall, @hall)
  } else {
    @errand is not :carry(_)
  }

  claim if old @errand is :idle | :go_to | :raise {
    (@errand == old @errand or @errand is :idle) and @load == old @load
  }

  claim @load == old @load or @errand is :raise | :idle or old @errand is :carry(_)
  claim if old @job is none {
    @job is none and @halt == old @halt and identical(@hall, old @hall)
  }

  claim if (old self).is_braking() { @is_braking() or (@job is none and @halt is not none) }
  claim @is_snagged == (old @is_snagged or (old self).reads_as_snag())
  claim if @is_snagged { @reads_as_snag() == (old self).reads_as_snag() }

  @watch_for_snag()
  now = @now + tick
  if @errand is :jog(_, last_heard) and now - last_heard >= jog_timeout and edit @job is some(job) {
    job.brake(:jog_timeout)
  }

  if not @is_settling() { @move_hook() }
  @swing.advance(@trolley(), @rope())
  if @job is some(job) and job.is_finished() { @finish_job() }
  @now = now
}

fn Crane.trolley(self) -> (F64, F64) {
  if @job is some(job) { job.motion.trolley() } else { (F64(@hook.x), F64(@hook.y)) }
}

// Whether the next leg is waiting for the swing to die down.
pub fn Crane.is_settling(self) -> Bool {
  @job is some(job)
    and job.halt is none
    and not job.motion.has_begun()
    and @swing.amplitude(@hook, @rope()) > job.max_swing_before_leg(@rig())
}

fn Crane.move_hook(edit self) {
  claim if old @job is some(before) {
    @job is some(job) and job.halt == before.halt and job.destination() == before.destination()
  }

  claim if (old self).is_braking() and @job is some(job) {
    job.motion.ticks_left() < (old self).braking_ticks()
      and old @job is some(was)
      and job.motion.end == was.motion.end
  }

  rig = @rig()
  edit job = @job else return
  job.advance(rig)
  @hook = job.motion.at
}

fn Crane.finish_job(edit self) {
  proved require @job is some(job) and job.is_finished()
  claim if (old self).is_braking() { @job is none and @halt is not none }
  claim @is_snagged == old @is_snagged and @hook == old @hook
  claim old @job is some(job) and @hook == job.motion.end
  claim @keeps_errand(old self) and @takes_hold_as_planned(old self)

  errand = @errand
  self = Crane { ..self, halt: @job?.halt, job: none, errand: :idle }
  if @halt is not none { return }
  match errand {
    :idle | :go_to | :raise | :jog(_, _) => {}
    :pick_up(name) => @pick_up(name) catch _ { @halt = :lift_refused }
    :set_down => @set_down()
    :carry(carries) if @load is none => @begin_haul(carries)
    :carry(carries) => {
      @set_down()
      if carries.size > 1 { @begin_fetch(carries[1..]) }
    }
  }
}

// Whether the job that the crane had `earlier` is still going on, was halted or has been done.
spec fn Crane.keeps_errand(self, earlier: Crane) -> Bool {
  began = earlier.job else return true
  if @job is none and @halt is not none { return true }
  if @job is some(job) and @errand == earlier.errand and @errand is not :carry(_) {
    return job.halt is not none or job.destination() == began.destination()
  }

  match earlier.errand {
    :idle | :go_to | :raise | :jog(_, _) => @job is none and @hook == began.destination()
    :pick_up(name) => @load is some(load) and load.name == name and @errand is :raise | :idle
    :set_down => @job is none and @load is none
    :carry(carries) => are_done_but(@carries(), carries, @hall)
      and (@errand is :carry(_) or (@job is none and @load is none))
  }
}
