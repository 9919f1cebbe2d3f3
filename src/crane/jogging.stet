// Beginning a jog, keeping it going and holding it.
part of crane

// A jog's 500 ms count from when its latest command was `sent`, however long that waited.
pub fn Crane.jog_toward(edit self, direction: Direction, sent: MonotonicTime) {
  spec is_in_time = old @now - sent < 500ms

  claim never panics
  claim if succeeds {
    is_in_time
      and @errand is :jog(current, last_heard)
      and current == direction
      and (last_heard == min(sent, @now) or (old @job is not none and @errand == old @errand))
      and last_heard >= min(sent, @now)
  }

  // It doesn't take over another move, or steer a jog.
  claim if succeeds and old @job is not none {
    @job == old @job and old @errand is :jog(current, _) and current == direction
  }

  // Every JOG counts as holding, and that's all that a refused one changes.
  claim @jog_lock.last_jog == @jog_lock.now
  claim if fails { identical(self, Crane { ..old self, jog_lock: @jog_lock }) }

  claim if @is_snagged { fails Refusal.snagged }
  claim (fails Refusal.stopped) == (old @jog_lock.is_locked and not @is_snagged)

  // Unless jogging is locked, a crane that's ready refuses only for lack of room.
  claim if not old @jog_lock.is_locked and (old self).is_ready() and is_in_time {
    succeeds or fails Refusal.out_of_reach or fails Refusal.blocked(_)
  }

  // That's just when it couldn't move a millimeter. Otherwise it sets off the way that it was told.
  claim if not old @jog_lock.is_locked and (old self).is_ready() and is_in_time {
    succeeds == can_jog(@hall, @body(), @hook, direction)
  }

  // No sculpture keeps the empty hook from rising.
  claim if not old @jog_lock.is_locked and (old self).is_ready() and is_in_time {
    if direction is :up and (old self).is_free_to_rise() { succeeds }
  }

  // A jog that's running can be kept going.
  claim if not (old self).is_stopped()
      and old @errand is :jog(current, _)
      and current == direction {
    succeeds == is_in_time
  }

  claim if succeeds and old @job is none {
    @job is some(job) and job.halt is none and any distance in 1..=geometry.max_mm {
      direction.leads(@hook, job.destination(), distance)
    }
  }

  @jog_lock.hear_jog()
  @check_may_jog()
  if @now - sent >= jog_timeout { fail Refusal.too_late }

  heard = min(sent, @now)  // The crane's clock is rounded down to a tick.
  if @job is some(job)
      and job.halt is none
      and @errand is :jog(current, last_heard)
      and current == direction {
    @errand = :jog(direction, max(last_heard, heard))
  } else {
    @check_ready()
    @start([jog.longest_leg(@hall, @body(), @hook, direction)], :jog(direction, heard))
  }
}

// These come before a JOG's other refusals.
pub fn Crane.check_may_jog(self) {
  if @is_snagged { fail Refusal.snagged }
  if @jog_lock.is_locked { fail Refusal.stopped }
}

// Counts a JOG as holding without carrying it out, since it's still waiting for its turn, or a STOP
// has overtaken it.
pub fn Crane.hold_jog(edit self) {
  claim @jog_lock.last_jog == @jog_lock.now
  claim identical(self, Crane { ..old self, jog_lock: @jog_lock })

  @jog_lock.hear_jog()
}

// Whether the hook is empty and below the top, and only sculptures are within 300 mm of it. This
// doesn't use `has_room`, on purpose, so that a slip there can't trap the hook unnoticed.
spec fn Crane.is_free_to_rise(self) -> Bool {
  @load is none and @hook.z < @hall.height - 1_000 and every thing in @hall.things {
    match thing.shape {
      :obstacle(area, height) => area.is_away_from(@hook, 300) or height <= @hook.z
      :occupied(area) => area.is_away_from(@hook, 300)
      :sculpture(_) => true
    }
  }
}
