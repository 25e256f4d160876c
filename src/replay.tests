import random
import ./balancing { Allocation, Shortfall }
import ./model { ModelHeap }
import ./collector { Usage }
import ./columns { Columns, Row }
import ./plain
import ./run { Run }
import ./random_traces
import ./settings { first_pinned, with_reserves }
import ./stepping
import ./trace { Event, Parser }
import ./window { cut_at }

type HeapCount = Int where 1 <= it <= 4

// One run of the replay beside the model, with the rules checked after every event.
type Trial {
  machine: Memory,
  replay: Replay,
  parsers: List<Parser>,
  balanced: List<ModelHeap>,
  multiplied: List<ModelHeap>,  // under a multiple of 1.5
  shortfall: (Int, i128)?,
  highest_total: Int,
  peak_need: Int,
}

// If a heap has an initial live size, its first allocation stands for its first sample, and has to
// be of that size.
fn Trial.new(machine: Memory, settings: [Settings]) -> Trial {
  reserves = settings.map(each => each.reserve)
  var balanced = settings.map(each => ModelHeap {
    reserve: each.reserve,
    pin: each.pin.map(pin => Int(pin)),
    initial_live: each.initial_live,
  })

  missing = i128(model.missing(balanced, machine))
  if missing <= 0 { model.rebalance(edit balanced, machine, 0) }
  Trial {
    machine,
    replay: Replay(machine, settings, chosen: 1.5, start: 0),
    parsers: List.filled(reserves.size, Parser()),
    balanced,
    multiplied: reserves.map(reserve => ModelHeap { reserve, limit: reserve }),
    shortfall: if missing > 0 { (0, missing) } else { none },
    highest_total: reserves.sum(),
    peak_need: reserves.sum(),
  }
}

// Allocates this many bytes, or frees the oldest object if it's none.
fn Trial.step(edit self, time: Int, heap: Size, allocation: Int?) {
  var line = ""
  if allocation is some(bytes) {
    @balanced[heap].allocate(time, bytes)
    @multiplied[heap].allocate(time, bytes)
    line = "{time} alloc {bytes}"
  } else {
    bytes = @balanced[heap].free() else return
    _ = @multiplied[heap].free()
    line = "{time} free {bytes}"
  }

  event = @parsers[heap].parse_line(line, has_break: true) else panic("the line is an event")
  stepping.play(edit @replay, heap, event)

  @peak_need = max(@peak_need, @balanced.sum(each => each.live() + each.reserve))
  missing = model.missing(@balanced, @machine)
  if @shortfall is none and missing > 0 { @shortfall = (time, i128(missing)) }

  if @shortfall is none {
    @multiplied[heap].follow_multiple(percent: 150)
    @highest_total = max(@highest_total, @multiplied.sum(each => each.limit))
    if @balanced[heap].occupied() > @balanced[heap].limit {
      model.rebalance(edit @balanced, @machine, time)
    }
  }

  @expect_agreement()
  @expect_no_harm()
}

fn Trial.expect_agreement(self) {
  expect @replay.balancing.shortfall.map(found => (Int(found.time), found.missing)) == @shortfall
  expect @replay.course.peak_need.bytes == @peak_need
  policy =
    @replay.rivals.policies.first_where(each => each.multiple == 1.5) else panic("it was chosen")
  expect policy.highest_total == @highest_total
  for i, heap in @balanced {
    expect @replay.balancing.balancer.ledger.limits[i] == heap.limit
    expect @replay.balancing.balancer.collectors[i].collections == heap.collections
    expect @replay.balancing.balancer.collectors[i].work == heap.work
    expect policy.collectors[i].work == @multiplied[i].work
  }
}

fn Trial.expect_no_harm(self) {
  limits = @replay.balancing.balancer.ledger.limits
  expect limits.sum() <= @machine
  if @replay.balancing.shortfall is not none {
    expect @peak_need > @machine or @balanced.any(heap => heap.pin is not none)
    return
  }

  for i, heap in @balanced {
    expect limits[i] >= heap.occupied() and limits[i] >= heap.measured_live + heap.reserve
    if heap.pin is some(pin) { expect limits[i] == pin }
  }
}

// Live sizes wander up and down, heaps differ in how busy they are, and time sometimes jumps.
fn random_trial(
  seed: u64,
  heap_count: Size,
  has_first_samples: Bool = false,
  has_pins: Bool = false,
) -> Trial {
  var rng = random.new(seed), time = 0
  scale = 1 << rng.below(20)
  var settings = List.filled_by(heap_count, _ => Settings { reserve: rng.below(4) * scale })
  for edit heap in settings {
    if has_first_samples { heap.initial_live = rng.below(9 * scale) }
  }

  for edit heap in settings {
    if has_pins and rng.below(2) == 0 { heap.pin = rng.below(50 * scale) }
  }

  var trial = Trial(rng.below(40 * heap_count * scale), settings)
  for _ in 0..600 {
    time += if rng.below(50) == 0 { 15_000 * rng.below(6) } else { 500 * rng.below(3) }
    heap = rng.below(rng.below(rng.below(heap_count) + 1) + 1)
    if settings[heap].initial_live > 0 and trial.balanced[heap].history.is_empty() {
      trial.step(time, heap, settings[heap].initial_live)
    }

    is_free = rng.below(100) < 55
    trial.step(time, heap, if is_free { none } else { 1 + rng.below(3 * scale) })
  }

  trial
}

test "the replay agrees with a plain model" (seed: u64, heap_count: HeapCount) {
  _ = random_trial(seed, heap_count)
}

test "the model agrees that a first sample takes room and counts in no rate" (
  seed: u64,
  heap_count: HeapCount,
) {
  _ = random_trial(seed, heap_count, has_first_samples: true)
}

test "the random trials reach shortfalls, and long runs without one" {
  replays = List.filled_by(30, seed => random_trial(u64(seed), 3).replay)
  expect replays.count(replay => replay.balancing.shortfall?.allocation is not none) >= 5
  expect replays.count(replay => {
    replay.balancing.shortfall is none and replay.balancing.balancer.collectors[0].collections >= 10
  }) >= 5
}

test "the model agrees about pinned heaps" (seed: u64, heap_count: HeapCount) {
  _ = random_trial(seed, heap_count, has_first_samples: each(false, true), has_pins: true)
}

test "the trials with pins reach both kinds of shortfall, and long runs of a pinned heap" {
  replays = List
    .filled_by(150, seed => random_trial(u64(seed), 3, has_pins: true).replay)
    .filter(replay => replay.course.settings.any(each => each.pin is not none))
  are_pinned = replays.filter_map(replay => {
    replay.course.settings[(try replay.balancing.shortfall?.allocation).heap].pin is not none
  })

  expect are_pinned.count(each => each) >= 5 and are_pinned.count(each => not each) >= 5
  expect replays.count(replay => {
    replay.balancing.shortfall is none
      and replay.course.settings[0].pin is not none
      and replay.balancing.balancer.collectors[0].collections >= 10
  }) >= 5
}

test "the model agrees about a heap that empties and goes quiet" {
  var trial = Trial(1000, with_reserves([10, 10]))
  trial.step(0, 0, 900)
  trial.step(0, 0, none)
  for time in 0..200 {
    trial.step(time, 1, 50)
    trial.step(time, 1, none)
  }

  expect trial.replay.balancing.balancer.collectors[0].measured.live == 0
}

test "a multiple that goes over the machine is dropped, unless it was chosen" {
  var trial = Trial(100, with_reserves([0]))
  trial.step(0, 0, 80)
  expect trial.replay.rivals.policies.map(policy => policy.multiple) == [1.0, 1.1, 1.2, 1.5]
}

fn add_run(edit columns: Columns, events: [Event]) -> Run {
  before = columns.times.size
  var run = Run { before, last: before + events.size }
  columns.reserve(run.last + 1)
  columns.set(before, Row { time: -1 })
  for at, event in events {
    Usage { live, objects, allocated } = event.usage
    columns.set(before + at + 1, Row { time: event.time, live, objects, allocated })
    if live > run.peak.live { run.peak = event.usage }
  }

  run
}

// Plays random traces in stretches of random lengths, on a machine that's near their peak.
// Pins are near their heaps' peaks.
fn expect_same_in_stretches(seed: u64, heap_count: Size, has_pins: Bool = false) -> plain.Outcome {
  var rng = random.new(seed)
  scale = 1 << rng.below(30)
  traces =
    List.filled_by(heap_count, _ => random_traces.random_events(edit rng, 1000, scale, most: 500))
  var settings = List.filled_by(heap_count, _ => Settings { reserve: rng.below(3) * scale })
  for heap, trace in traces {
    if not has_pins or rng.below(2) == 0 { continue }
    most = (trace.map(event => Int(event.usage.live)).max() else 0) + settings[heap].reserve
    settings[heap].pin = [most * 3 / 4, max(most - 1, 0), most, most, most * 2][rng.below(5)]
  }

  needed = Int(plain.play(0, settings, 1.5, traces).peak_with_pins.bytes)
  machine = [needed * 3 / 4, max(needed - 1, 0), needed, needed * 5 / 4, needed * 4][rng.below(5)]

  events = plain.merged(traces)
  var replay = Replay(machine, settings, chosen: 1.5, start: events[0].1.time)
  var columns = Columns {}, moves = plain.moves_of(replay.balancing), played = 0
  var runs = traces.map(each => add_run(edit columns, each))
  while played < events.size {
    stretch = events[played..].first_items(1 + rng.below(1 << rng.below(12)))
    counts = List.filled_by(heap_count, heap => Size(stretch.count(((each, _)) => each == heap)))
    windows = cut_at(runs.map(run => run.window(columns)), counts)
    stepping.play_windows(edit replay, windows, moved => moves.append(plain.moves_of(moved)))
    for heap, edit run in runs { run.before += counts[heap] }
    played += stretch.size
  }

  expected = plain.play(machine, settings, 1.5, traces)
  expect plain.outcome_of(replay, moves) == expected
  expected
}

test "stretches of any length give what single events do" (seed: u64, heap_count: HeapCount) {
  _ = expect_same_in_stretches(seed, heap_count)
}

test "the random stretches reach shortfalls, and many handovers without one" {
  outcomes = List.filled_by(60, seed => expect_same_in_stretches(u64(seed), 1 + seed % 7))
  expect outcomes.count(each => each.shortfall?.allocation is not none) >= 5
  expect outcomes.count(each => each.shortfall is none and each.moves.size > 100) >= 5
}

test "stretches give what single events do when heaps are pinned" (
  seed: u64,
  heap_count: HeapCount,
) {
  _ = expect_same_in_stretches(seed, heap_count, has_pins: true)
}

test "a shortfall is found even if no heap has filled up" {
  var trial = Trial(100, with_reserves([10]))
  trial.step(5, 0, 91)
  expect trial.replay.balancing.shortfall == Shortfall {
    time: 5,
    missing: 1,
    allocation: Allocation { heap: 0, bytes: 91 },
    live_sizes: [91],
  }
}

test "reserves that don't fit are a shortfall at the start" {
  expect Replay(99, with_reserves([50, 50]), chosen: 2.0, start: 7).balancing.shortfall
    == Shortfall { time: 7, missing: 1, allocation: none, live_sizes: [0, 0] }
}

test "a pin that's under its reserve, or over the machine, is a shortfall at the start" {
  (pin, missing) = each((49, 1), (51, 1), (1000, 950))
  replay = Replay(100, first_pinned([50, 50], pin), chosen: 2.0, start: 7)
  expect replay.balancing.shortfall
    == Shortfall { time: 7, missing, allocation: none, live_sizes: [0, 0] }
}

// In one stretch, the first heap outgrows its pin and the second outgrows the rest of the machine.
test "the shortfall is whichever kind comes first" {
  (time, heap, missing) = each((4, 0, 1), (5, 0, 1), (6, 1, 2))
  var columns = Columns {}
  var replay = Replay(100, first_pinned([0, 0], pin: 30), chosen: 2.0, start: 0)
  runs = [
    add_run(edit columns, [Event { time, usage: Usage { live: 31, allocated: 31 } }]),
    add_run(edit columns, [Event { time: 5, usage: Usage { live: 72, allocated: 72 } }]),
  ]

  stepping.play_windows(edit replay, runs.map(run => run.window(columns)), _ => {})
  expect replay.balancing.shortfall is some(found)
    and found.allocation?.heap == heap
    and found.missing == missing
}
