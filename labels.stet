// What it means for an object to be sensitive.

// A length of time, or a time counted from when the collector was made.
pub type Span = Duration where it >= 0s

// Whom a secret is about, such as a case number. It isn't itself secret.
pub type Subject = Int

// What the caller asks for a secret.
pub data Policy {
  // How long its bytes may stay in memory once it's dead.
  delay: Span,
  // How long it should stay reachable. After that, the audit lists it.
  expected_life: Span,
  // The object carries this subject, and so does whatever is copied from it.
  subject: Subject? = none,
}

// What a sensitive object carries. It has an end in place of a life, so a copy gets no extra time.
pub data Label { delay: Span, expected_until: Span }

pub fn Policy.label_at(self, now: Span) -> Label {
  // The collector's claims call this too, so they'd share a mistake that this one didn't rule out.
  claim result.delay == @delay and result.expected_until == now + @expected_life

  Label { delay: @delay, expected_until: now + @expected_life }
}

// Whether a label asks at least as much as another. An ordinary object has none, and asks nothing.
pub fn covers(label: Label?, other: Label?) -> Bool {
  asked = other else return true
  label is some(own) and own.delay <= asked.delay and own.expected_until <= asked.expected_until
}

// The label of something that's built from two objects.
pub fn stricter(first: Label?, second: Label?) -> Label? {
  claim covers(result, first) and covers(result, second)

  claim if first is some(a) and second is some(b) {
    result?.delay == min(a.delay, b.delay)
      and result?.expected_until == min(a.expected_until, b.expected_until)
  }

  // It's no stricter than it has to be.
  claim every other: Label? {
    if covers(other, first) and covers(other, second) { covers(other, result) }
  }

  a = first else return second
  b = second else return first
  Label { delay: min(a.delay, b.delay), expected_until: min(a.expected_until, b.expected_until) }
}
