// A network that loses, repeats and delays messages.
import random { Rng }
import /src/nodes/shard { Percent }
import ./dice { happens, up_to }

pub const max_normal_delay = 100ms

pub data Faults { lost: Percent, repeated: Percent, late: Percent, max_delay: Duration }
pub data Traffic { sent: Int = 0, lost: Int = 0, repeated: Int = 0, late: Int = 0 }
pub type Network { faults: Faults, rng: Rng, pub readonly traffic: Traffic = Traffic {} }

pub fn Network.new(faults: Faults, take rng: Rng) -> Network { Network { faults, rng } }

// Decides one message's fate, and returns the delay of each copy that arrives.
pub fn Network.transmit(edit self) -> List<Duration> {
  @traffic.sent += 1
  if happens(edit @rng, @faults.lost) {
    @traffic.lost += 1
    return []
  }

  if not happens(edit @rng, @faults.repeated) { return [@delay()] }
  @traffic.repeated += 1
  first = @delay()
  [first, @delay()]
}

fn Network.delay(edit self) -> Duration {
  if not happens(edit @rng, @faults.late) { return up_to(edit @rng, max_normal_delay) }
  @traffic.late += 1
  up_to(edit @rng, @faults.max_delay)
}
