// The whole program as it would be written with no thought for speed. It reads one line at a time,
// sorts all the events, and plays each under every policy.
import ./balancer { Balancer }
import ./balancing { Allocation, Balancing, Shortfall }
import ./collector { Collector, Usage }
import ./course { PeakNeed, Span }
import ./fixed { Multiple }
import ./gap { Gap }
import ./ledger { Move }
import ./replay { Replay }
import ./service { Service }
import ./settings { Settings }
import ./trace { BadLine, Event, Parser }
import ./units { Memory, Time }

// Returns the events, which for samples are their steps, and the bad line that ended them.
pub fn parse(text: [u8]) -> (List<Event>, BadLine?) {
  var parser = Parser(), events = List<Event>()
  lines = text.split('\n').list()
  for at, line in lines {
    is_last = at == lines.size - 1
    if is_last and line.is_empty() { break }
    found = parser.parse_line(line, has_break: not is_last) catch bad { return (events, bad) }
    event = found else continue
    if parser.is_sampled() and events.last() is some(earlier) {
      gap = Gap(earlier, event)
      for number in 1..=gap.step_count { events.push(gap.step(number)) }
    } else {
      events.push(event)
    }
  }

  (events, none)
}

pub data Policy { multiple: Multiple, collectors: List<Collector>, highest_total: i128 }

// All that a report is made from.
pub data Outcome {
  now: Time,
  event_count: Int,
  spans: List<Span?>,
  usages: List<Usage>,
  peaks: List<Usage>,
  peak_need: PeakNeed,
  peak_with_pins: PeakNeed,
  shortfall: Shortfall?,
  collectors: List<Collector>,
  policies: List<Policy>,  // the chosen one, and the others that fit
  moves: List<(Time, Move)>,
}

pub fn moves_of(balancing: Balancing) -> List<(Time, Move)> {
  balancing.balancer.ledger.moves.map(move => (balancing.now, move))
}

pub fn outcome_of(replay: Replay, moves: [(Time, Move)]) -> Outcome {
  Outcome {
    now: replay.course.now,
    event_count: replay.course.event_count,
    spans: replay.course.spans,
    usages: replay.course.usages,
    peaks: replay.course.peaks,
    peak_need: replay.course.peak_need,
    peak_with_pins: replay.course.peak_with_pins,
    shortfall: replay.balancing.shortfall,
    collectors: replay.balancing.balancer.collectors,
    policies: replay.rivals.policies.map(each => Policy {
      multiple: each.multiple,
      collectors: each.collectors,
      highest_total: each.highest_total,
    }),
    moves,
  }
}

// Each event with its heap, in the order that they're played.
pub fn merged(traces: [List<Event>]) -> List<(Size, Event)> {
  var events = List<(Size, Event)>()
  for heap, each in traces { events.append(each.map(event => (Size(heap), event))) }
  events.sorted_by(((_, event)) => event.time)
}

pub fn play(
  machine: Memory,
  settings: [Settings],
  chosen: Multiple,
  traces: [List<Event>],
) -> Outcome {
  events = merged(traces)
  start = events[0].1.time
  reserves = settings.map(each => each.reserve)
  var services = settings.map(each => Service { settings: each })
  var balancer = Balancer(machine, services.size), period_end = start + 30_000
  var outcome = Outcome {
    now: start,
    event_count: events.size,
    spans: traces.map(each => some(Span { first: each[0].time, last: each[each.size - 1].time })),
    usages: [],
    peaks: List.filled(services.size, Usage {}),
    peak_need: PeakNeed { time: start, bytes: reserves.sum() },
    peak_with_pins: PeakNeed { time: start, bytes: need_with_pins(services) },
    shortfall: none,
    collectors: [],
    policies: fixed.multiples_to_try(chosen).map(multiple => Policy {
      multiple,
      collectors: List.filled(services.size, Collector()),
      highest_total: reserves.sum(),
    }),
    moves: [],
  }

  outcome.rebalance(edit balancer, services, none)
  for (heap, event) in events {
    outcome.now = event.time
    while period_end <= event.time {
      for edit service in services { service.begin_period(service.usage.allocated) }
      period_end += 30_000
    }

    allocation = Allocation { heap, bytes: event.usage.allocated - services[heap].usage.allocated }
    services[heap].usage = event.usage
    need = services.sum(service => service.usage.live + service.settings.reserve)
    if event.usage.live > outcome.peaks[heap].live { outcome.peaks[heap] = event.usage }
    if need > outcome.peak_need.bytes {
      outcome.peak_need = PeakNeed { time: event.time, bytes: need }
    }

    with_pins = need_with_pins(services)
    if with_pins > outcome.peak_with_pins.bytes {
      outcome.peak_with_pins = PeakNeed { time: event.time, bytes: with_pins }
    }

    if outcome.shortfall is not none { continue }

    fits = with_pins <= machine
      and services.all(
        each => each.usage.live + each.settings.reserve <= (each.settings.pin else machine)
      )
    if fits {
      for edit policy in outcome.policies { policy.make_room(heap, services) }
    }

    is_full = balancer.collectors[heap].occupied(event.usage) > balancer.ledger.limits[heap]
    if is_full or not fits { outcome.rebalance(edit balancer, services, allocation) }
  }

  outcome.policies.retain(policy => policy.multiple == chosen or policy.highest_total <= machine)
  Outcome { ..outcome, usages: services.map(each => each.usage), collectors: balancer.collectors }
}

fn need_with_pins(services: [Service]) -> Int {
  services.sum(each => each.settings.pin else (each.usage.live + each.settings.reserve))
}

fn Outcome.rebalance(
  edit self,
  edit balancer: Balancer,
  services: [Service],
  allocation: Allocation?,
) {
  if balancer.rebalance(services) is some(missing) {
    live_sizes = services.map(service => service.usage.live)
    @shortfall = Shortfall { time: @now, missing, allocation, live_sizes }
  } else {
    for move in balancer.ledger.moves { @moves.push((@now, move)) }
  }
}

fn Policy.limit(self, heap: Size, services: [Service]) -> Int {
  fixed.limit_for(@multiple, @collectors[heap].measured.live, services[heap].settings.reserve)
}

fn Policy.make_room(edit self, heap: Size, services: [Service]) {
  if @collectors[heap].occupied(services[heap].usage) <= @limit(heap, services) { return }
  @collectors[heap].collect(services[heap].usage)
  var total = 0
  for each in 0..services.size { total += @limit(each, services) }
  @highest_total = max(@highest_total, total)
}
