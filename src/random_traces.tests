// Generates traces of both kinds, with the events that they should be played as.
import random
import ./collector { Usage }
import ./counters
import ./trace { Event }
import ./units { Memory }

// Traces differ in how dense and how spiky they are, and in whether they grow. Some begin late, and
// some have long gaps, or long runs of events at one time.
pub fn random_events(edit rng: random.Rng, start: Int, scale: Int, most: Int) -> List<Event> {
  (pace, growth, is_spiky) = (1 << rng.below(11), rng.below(3), rng.below(2) == 0)
  var events = List<Event>(), usage = Usage {}, time = start + 20_000 * (rng.below(8) / 6)
  for _ in 0..=rng.below(most) / 2 {
    time += if rng.below(100) == 0 { 15_000 * rng.below(8) } else { 10 * rng.below(pace) }
    (bytes, objects) = (rng.below(2 * scale), rng.below(4))
    usage = Usage {
      live: usage.live + bytes,
      objects: min(usage.objects + objects, usage.live + bytes),
      allocated: usage.allocated + bytes,
    }

    events.push(Event { time, usage })
    if not is_spiky { time += rng.below(pace) }
    freed = if is_spiky { bytes - rng.below(growth + 1) } else { rng.below(2 * scale) }
    usage.live -= freed.clamp(0, usage.live)
    usage.objects = (usage.objects - rng.below(4)).clamp(0, usage.live)
    events.push(Event { time, usage })
  }

  events
}

// Writes the events in one style, and perhaps with an oddity here and there.
pub fn text_of(edit rng: random.Rng, events: [Event]) -> Text {
  ending = if rng.below(5) == 0 { "\r\n" } else { "\n" }
  lines_per_oddity = 1 << (2 * rng.below(8))
  var text = "", before = Usage {}
  for event in events {
    (bytes, objects) = (event.usage.live - before.live, event.usage.objects - before.objects)
    kind = if bytes < 0 or objects < 0 { "free" } else { "alloc" }
    oddity = if rng.below(lines_per_oddity) == 0 { rng.below(5) } else { -1 }
    text.add(match oddity {
      0 => "# note\n"
      1 => "\n"
      2 => "0"
      else => ""
    })

    text.add("{event.time} {kind}{if oddity == 3 { "\t" } else { " " }}{bytes.abs()}")
    if objects.abs() != 1 or oddity == 4 { text.add(" {objects.abs()}") }
    text.add(ending)
    before = event.usage
  }

  text
}

// A valid trace, whose times may gain a digit as it goes, and whose numbers have any length.
pub fn random_text(edit rng: random.Rng) -> Text {
  start = max(10.pow(rng.below(15)) - rng.below(50_000), 0)
  events = random_events(edit rng, start, scale: 1 << rng.below(34), most: 1000)
  text_of(edit rng, events)
}

// A trace's text, and the events that it should be played as.
pub data Trace { text: Text, events: List<Event>, initial_live: Memory = 0 }

pub fn sampled_trace(samples: [counters.Sample]) -> Trace {
  var events = List<Event>(), allocated = 0
  for step in counters.steps_of(samples) {
    allocated += step.bytes
    usage = Usage { live: step.live, objects: step.objects, allocated }
    events.push(Event { time: step.time, usage })
  }

  Trace { text: counters.text_of(samples), events, initial_live: samples[0].live }
}

// Two in three are sampled. Each has up to about this many events.
pub fn random_trace(edit rng: random.Rng, scale: Int, most: Int) -> Trace {
  if rng.below(3) == 0 {
    events = random_events(edit rng, 0, scale, most)
    return Trace { text: text_of(edit rng, events), events }
  }

  (start, steps_per_gap) = (rng.below(1 << rng.below(17)), 1 << rng.below(6))
  sampled_trace(
    counters.random_samples(edit rng, start, scale, 10 * steps_per_gap, most / steps_per_gap)
  )
}
