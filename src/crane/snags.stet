// The load cell, and a snag from when it's suspected until its RESET.
part of crane

// A pull is noticed at once, or one that's freed before the next tick would stop nothing.
pub fn Crane.simulate_pull(edit self, pull: Pull) {
  claim @pull == pull and @is_snagged == (old @is_snagged or @reads_as_snag())

  was_caught = @is_snagged and @suspects_snag()
  @pull = pull
  @watch_for_snag()
  if was_caught and not @suspects_snag() { @free_count += 1 }
}

// `freed_before` is what `free_count` was when the RESET was sent.
pub fn Crane.reset(edit self, freed_before: Int) {
  // It's refused unless it was sent after the snag was last freed.
  claim if (old self).reads_as_snag() or (old @is_snagged and freed_before < old @free_count) {
    fails Refusal.snagged and identical(self, old self)
  } else {
    succeeds and identical(self, Crane { ..old self, is_snagged: false, jog_lock: @jog_lock })
  }

  // It locks jogging just when it ends a snag while a jog is held, and never unlocks it.
  claim @jog_lock.is_locked
    == (old @jog_lock.is_locked or (succeeds and old @is_snagged and @jog_lock.is_held()))

  if @suspects_snag() or (@is_snagged and freed_before < @free_count) { fail Refusal.snagged }
  if @is_snagged { @jog_lock.lock_if_held() }
  @is_snagged = false
}

// What the load cell reads, in kg.
pub fn Crane.tension(self) -> Int { @load_weight() + @pull }

fn Crane.load_weight(self) -> Int { @load?.weight else 0 }

// A load that catches as it rises seems heavier, and one that catches as it's lowered seems
// lighter.
fn Crane.suspects_snag(self) -> Bool {
  claim result == @reads_as_snag()

  tolerance = 5 + @load_weight() / 20
  (@tension() - @load_weight()).abs() > tolerance or @tension() > @capacity
}

fn Crane.watch_for_snag(edit self) {
  claim @is_snagged == (old @is_snagged or (old self).reads_as_snag())
  claim if (old self).is_braking() { @job == old @job }

  if not @suspects_snag() { return }
  if edit @job is some(job) { job.brake(:snag) }
  @is_snagged = true
}

// Whether the load cell is off the load's weight by more than 5 kg plus 5%, or over the capacity.
spec fn Crane.reads_as_snag(self) -> Bool {
  weight = if @load is some(load) { load.weight } else { 0 }
  100 * @pull.abs() > 500 + 5 * weight or weight + @pull > @capacity
}

// Whether there's a snag that hasn't been freed.
pub spec fn Crane.is_caught(self) -> Bool { @is_snagged and @reads_as_snag() }
