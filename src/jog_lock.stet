// After a STOP or a snag, whoever is holding a jog has to let go of it before the crane can be
// jogged again.
import ./jog { jog_timeout }

// Its times are exact, and not rounded down to a tick as the crane's are, or a pause of a little
// under 500 ms could pass for letting go.
pub type JogLock {
  pub readonly now: MonotonicTime,
  pub readonly last_jog: MonotonicTime? = none,  // from any client, accepted or refused
  pub readonly is_locked: Bool = false,
}
  // Once jogging has been let go of, it isn't locked.
  claim if @is_locked { @is_held() }

pub fn JogLock.new(now: MonotonicTime) -> JogLock { JogLock { now } }

pub fn JogLock.is_held(self) -> Bool {
  claim result == (@last_jog is some(time) and @now - time < 500ms)

  @last_jog is some(time) and @now - time < jog_timeout
}

pub fn JogLock.hear_jog(edit self) { @last_jog = @now }

pub fn JogLock.lock_if_held(edit self) { @is_locked = @is_held() }

pub fn JogLock.advance_to(edit self, time: MonotonicTime) {
  later = JogLock { now: time, last_jog: @last_jog }
  self = JogLock { ..later, is_locked: @is_locked and later.is_held() }
}
