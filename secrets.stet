// The sensitive objects that are in memory, dead or alive, with their labels.
import ./labels { Label, Span, stricter }
import ./objects { Id }

// An id goes to another object once its own has been removed, but serial numbers only rise.
pub data Secret { id: Id, serial: Int, label: Label, is_erased: Bool = false }

pub type Secrets {
  pub readonly entries: List<Secret> = [],
  pub readonly shortest_delay: Span? = none,
  pub readonly last_serial: Int = 0,
}
  // Deadlines are set by this delay, so no secret may need a shorter one.
  claim every secret in @entries {
    @shortest_delay is some(delay) and delay <= secret.label.delay
  }
  claim every secret in @entries { secret.serial <= @last_serial }

pub fn Secrets.new() -> Secrets { Secrets {} }

// Returns the secret's position, which lasts until the next `retain`.
pub fn Secrets.add(edit self, id: Id, label: Label) -> u32 {
  @last_serial += 1
  @entries.push(Secret { id, serial: @last_serial, label })
  @shortest_delay = shorter(@shortest_delay, label.delay)
  u32(@entries.size - 1)
}

pub fn Secrets.tighten(edit self, position: u32, label: Label) {
  @entries[position].label = stricter(@entries[position].label, label) else never
  @shortest_delay = shorter(@shortest_delay, label.delay)
}

pub fn Secrets.mark_erased(edit self, position: u32) { @entries[position].is_erased = true }

pub fn Secrets.retain(edit self, is_kept: fn(Id) -> Bool) {
  @entries.retain(secret => is_kept(secret.id))
  @shortest_delay = @entries.min_by(secret => secret.label.delay)?.label.delay
}

fn shorter(known: Span?, delay: Span) -> Span { min(known else delay, delay) }
