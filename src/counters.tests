// Generates sampled traces, and plays them plainly, as README.md describes. It imports nothing of
// the program's.
import random

pub data Sample { time: Int, live: Int, counter: Int, objects: Int }

// How a heap stands after an event, and what that event allocated.
pub data Step { time: Int, live: Int, objects: Int, bytes: Int }

// Services restart, report their live sizes late, and go idle. No gap is over `longest_gap`.
pub fn random_samples(
  edit rng: random.Rng,
  start: Int,
  scale: Int,
  longest_gap: Int,
  most: Int,
) -> List<Sample> {
  var samples = List<Sample>(), time = start, live = 0, counter = rng.below(1 << 61)
  for _ in 0..=rng.below(most) {
    if rng.below(4) > 0 { live = rng.below(3 * scale + 1) }
    if rng.below(8) == 0 { counter = 0 }
    if rng.below(8) > 0 { counter += rng.below(scale << rng.below(6)) }
    samples.push(Sample { time, live, counter, objects: rng.below(2) * rng.below(live + 1) })
    time += 1 + rng.below(longest_gap)
  }

  samples
}

pub fn text_of(samples: [Sample]) -> Text {
  samples
    .map(each => {
      objects = if each.objects == 0 { "" } else { " {each.objects}" }
      "{each.time} sample {each.live} {each.counter}{objects}\n"
    })
    .join("")
}

// The time of each sample whose counter is lower than the one before.
pub fn fall_times(samples: [Sample]) -> List<Int> {
  var times = List<Int>()
  for at in 1..samples.size {
    if samples[at].counter < samples[at - 1].counter { times.push(samples[at].time) }
  }

  times
}

// The first sample, and then every step.
pub fn steps_of(samples: [Sample]) -> List<Step> {
  first = samples[0]
  var steps: List<Step> = [
    Step { time: first.time, live: first.live, objects: first.objects, bytes: first.live },
  ]

  for at in 1..samples.size {
    (earlier, later) = (samples[at - 1], samples[at])
    var allocated = later.counter - earlier.counter
    if allocated < 0 { allocated = later.counter }
    if later.live - earlier.live > allocated { allocated = later.live - earlier.live }
    freed = earlier.live + allocated - later.live

    gap = later.time - earlier.time
    n = min((gap + 9) / 10, 10_000)
    for k in 1..=n {
      live = earlier.live + fraction(allocated, k, n) - fraction(freed, k, n)
      steps.push(Step {
        time: earlier.time + fraction(gap, k, n),
        live,
        objects: min((earlier.objects * (n - k) + later.objects * k) / n, live),
        bytes: fraction(allocated, k, n) - fraction(allocated, k - 1, n),
      })
    }
  }

  steps
}

fn fraction(amount: Int, k: Int, n: Int) -> Int { Int(i128(amount) * k / n) }
