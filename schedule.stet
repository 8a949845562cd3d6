// The caller's clock, and the time by which the next scrub has to run.
//
// Nobody knows that an object has died until it's traced. But one can only die when a reference is
// dropped, so each drop that could have killed a secret sets a deadline, and an idle heap has none.
import ./labels { Span }

pub type Schedule { pub readonly now: Span = 0s, pub readonly deadline: Span? = none }

pub fn Schedule.new() -> Schedule { Schedule {} }

pub fn Schedule.is_due(self) -> Bool { @deadline is some(deadline) and deadline <= @now }

pub fn Schedule.advance(edit self, elapsed: Span) { @now += elapsed }

// A secret with this delay may have just died.
pub fn Schedule.scrub_within(edit self, delay: Span) {
  claim @deadline is some(deadline) and deadline - @now <= delay

  // A busy heap can't put off the scrub that an earlier secret is waiting for.
  claim if old @deadline is some(earlier) { @deadline is some(deadline) and deadline <= earlier }

  latest = @now + delay
  @deadline = min(@deadline else latest, latest)
}

// Every secret that's dead has just been zeroed.
pub fn Schedule.clear(edit self) { @deadline = none }
