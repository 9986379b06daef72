// Decides what becomes of each message.
import random

pub type Percent = Int where 0 <= it <= 100

pub data Faults {
  loss: Percent = 0,
  repeat: Percent = 0,
  late: Percent = 0,
  delay: Duration = 0s,  // The most that's added to a late message's trip.
}

// Returns how long each copy of a message takes to arrive. There are no copies if it's lost.
pub fn trips(faults: Faults, edit rng: random.Rng) -> List<Duration> {
  if happens(faults.loss, edit rng) { return [] }
  var copies: List<Duration> = [trip(faults, edit rng)]
  if happens(faults.repeat, edit rng) { copies.push(trip(faults, edit rng)) }
  copies
}

// Even ordinary trips vary, so messages can pass each other on a network with no faults.
fn trip(faults: Faults, edit rng: random.Rng) -> Duration {
  ordinary = 20ms + up_to(60ms, edit rng)
  if happens(faults.late, edit rng) { ordinary + up_to(faults.delay, edit rng) } else { ordinary }
}

pub fn happens(percent: Percent, edit rng: random.Rng) -> Bool { rng.below(100) < percent }

// A random whole number of milliseconds.
pub fn up_to(longest: Duration, edit rng: random.Rng) -> Duration {
  Duration.from_ms(rng.between(0, longest.ms()))
}
