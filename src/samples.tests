// Generates traces.
import random
import ./collector { Usage }
import ./trace { Event }

// Traces differ in how dense and how spiky they are, and in whether they grow. Some begin late, and
// some have long gaps, or long runs of events at one time.
pub fn random_events(edit rng: random.Rng, start: Int, scale: Int, most: Int) -> List<Event> {
  (pace, growth, is_spiky) = (1 << rng.below(11), rng.below(3), rng.below(2) == 0)
  var events = List<Event>(), usage = Usage {}, time = start + 20_000 * (rng.below(8) / 6)
  for _ in 0..=rng.below(most) / 2 {
    time += if rng.below(100) == 0 { 15_000 * rng.below(8) } else { 10 * rng.below(pace) }
    (bytes, objects) = (rng.below(2 * scale), rng.below(4))
    usage = Usage {
      live: usage.live + bytes,
      objects: usage.objects + objects,
      allocated: usage.allocated + bytes,
    }

    events.push(Event { time, usage })
    if not is_spiky { time += rng.below(pace) }
    freed = if is_spiky { bytes - rng.below(growth + 1) } else { rng.below(2 * scale) }
    usage.live -= freed.clamp(0, usage.live)
    usage.objects -= min(rng.below(4), usage.objects)
    events.push(Event { time, usage })
  }

  events
}
