import random { Rng }
import /src/nodes/shard { Percent }

pub fn happens(edit rng: Rng, chance: Percent) -> Bool { rng.below(100) < chance }

// A time from 1 ms to the limit.
pub fn up_to(edit rng: Rng, limit: Duration) -> Duration {
  Duration.from_ms(1 + rng.below(limit.ms()))
}
