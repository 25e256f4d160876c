// Finds the highest point of a sum over all heaps, usually without merging their events.
//
// All of a heap's events at one time are played together, so the other heaps only ever see it
// *settled*, with the last of them done. The sum at an event is then at most its own value plus the
// others' highest settled ones, which rules out nearly every event.
part proofs/peak

import masks
import ./merge { Walk }
import ./moment { Series, begins_together, is_event, rise_after, row_after }

// Rows are tested for candidates this many at a time.
const block_rows = 32

// How far the sum has risen above where it began, and when it first did.
pub data Peak { time: Int, rise: i128 }

data Ceiling { highest: Int, settled: Int }

// Some event reaches the peak at its time, none goes higher, and none gets there sooner. With no
// peak, none goes higher than `above`.
pub spec fn is_peak(series: [Series], above: Int, found: Peak?) -> Bool {
  is_reached(series, above, found) and every heap in 0..series.size {
    every row in 1..series[heap].values.size { is_no_better(series, above, found, heap, row) }
  }
}

pub spec fn is_reached(series: [Series], above: Int, found: Peak?) -> Bool {
  peak = found else return true
  peak.rise > above and any heap in 0..series.size {
    any row in 1..series[heap].values.size {
      rise_after(series, heap, row) == peak.rise and series[heap].times.items[row] == peak.time
    }
  }
}

pub spec fn is_no_better(series: [Series], above: Int, found: Peak?, heap: Int, row: Int) -> Bool {
  require is_event(series, heap, row)

  rise = rise_after(series, heap, row)
  peak = found else return rise <= above
  rise < peak.rise or (rise == peak.rise and series[heap].times.items[row] >= peak.time)
}

// Returns the peak, unless it's no higher than `above`.
pub simd fn highest_rise(series: [Series], above: i128) -> Peak? {
  require above >= 0, moment.check_beginning(series)
  claim is_peak(series, above, result)

  ceilings = ceilings_of(series)
  var settled_rise: i128 = 0, event_count = 0
  for heap, each in series {
    // This is the sum that `narrow` later takes apart, a heap at a time.
    invariant settled_rise == range_list(0, heap).sum(at => settled_part(series, ceilings, at))

    settled_rise += ceilings[heap].settled - each.values[0]
    event_count += each.values.size - 1
  }

  // A search takes a little less time than merging an event does.
  var best: Peak? = none, wanted = above + 1, searches_left = event_count
  for heap, each in series {
    // A sum that's climbing is highest near its end, and finding that first rules out the most.
    var end = each.values.size
    others_rise = settled_rise - ceilings[heap].settled
    prove every row in 1..each.values.size {
      rise_after(series, heap, row) <= others_rise + each.values[row]
    } by {
      first_bound(series, ceilings, heap, row)
      bound_is_above(series, ceilings, heap, row, 0)
    }

    loop {
      invariant is_reached(series, above, best) and wanted == (best?.rise else above + 1)
      invariant every done in 0..heap { are_rises_ruled_out(series, above, best, done, 1) }
      invariant are_rises_ruled_out(series, above, best, heap, end)

      least = wanted - others_rise
      if least > ceilings[heap].highest { break }
      row = last_at_least(each.values[1..end], Int(max(least, Int.min_value()))) else break
      end = row + 1
      if each.values[end] <= each.values[row] { continue }

      most = others_rise + each.values[end]
      rise = narrow(series, ceilings, heap, end, most, wanted, edit searches_left)
      if searches_left < 0 { return highest_rise_by_merging(series, above) }

      time = each.times.items[end]
      if rise < wanted or (best is some(peak) and rise == peak.rise and time >= peak.time) {
        continue
      }

      best = Peak { time, rise }
      wanted = rise
    }
  }

  proof only_rises_matter(series, above, best)
  best
}

// Begins with the most that the rise at this event could be, and puts in one other heap's real
// value after another. Returns the real rise, unless it's sure to be below `wanted`.
inline fn narrow(
  series: [Series],
  ceilings: [Ceiling],
  heap: Size,
  row: Size,
  most: i128,
  wanted: i128,
  edit searches_left: Int,
) -> i128 {
  proved require is_event(series, heap, row) and are_ceilings(series, ceilings)
  proved require most == bound(series, ceilings, heap, row, 0)
  claim result >= rise_after(series, heap, row)
  claim if result >= wanted { result == rise_after(series, heap, row) }

  time = series[heap].times.items[row]
  var rise = most
  for other, each in series {
    invariant rise == bound(series, ceilings, heap, row, other)

    proof bound_is_above(series, ceilings, heap, row, other)
    proof next_bound(series, ceilings, heap, row, other)
    if other == heap { continue }
    if rise < wanted { return rise }
    seen = each.times.last_at_most(time - Int(other > heap), from: 0)
    rise -= ceilings[other].settled - each.values[seen]
    searches_left -= 1
  }

  proof bound_is_above(series, ceilings, heap, row, series.size)
  rise
}

fn highest_rise_by_merging(series: [Series], above: i128) -> Peak? {
  claim is_peak(series, above, result)

  var best: Peak? = none, highest = above, walk = Walk(series)
  loop {
    invariant is_reached(series, above, best) and highest == (best?.rise else above)
    invariant every heap in 0..series.size {
      every row in 1..walk.rows[heap] + 1 { is_no_better(series, above, best, heap, row) }
    }

    invariant if best is some(peak) {
      every heap in 0..series.size {
        every row in walk.rows[heap] + 1..series[heap].values.size {
          series[heap].times.items[row] >= peak.time
        }
      }
    }

    event = walk.next() else return best
    if walk.rise > highest {
      best = Peak { time: event.time, rise: walk.rise }
      highest = walk.rise
    }
  }
}

inline fn ceilings_of(series: [Series]) -> List<Ceiling> {
  proved require begins_together(series)
  claim are_ceilings(series, result)

  // The very last event may be in the middle of its heap's turn, but nobody comes after to see it.
  last_heap = moment.latest_heap(series, is_at_end: true)
  var ceilings = List<Ceiling>()
  for heap, each in series {
    invariant ceilings.size == heap

    ceiling = ceiling_of(each.times.items, each.values, is_last: heap == last_heap)
    ceilings.push(ceiling)
  }

  ceilings
}

inline fn ceiling_of(times: [Int], values: [Int], is_last: Bool) -> Ceiling {
  require values.size == times.size, values.size > 0
  claim every value in values { value <= result.highest }
  claim every row in 0..values.size - 1 {
    times[row] == times[row + 1] or values[row] <= result.settled
  }

  claim (is_last and values.size > 1) or values[values.size - 1] <= result.settled

  last = values[values.size - 1]
  var highest = last, settled = if is_last { min(values[0], last) } else { last }
  for row in 0..values.size - 1 {
    highest = max(highest, values[row])
    settled = max(settled, if times[row] != times[row + 1] { values[row] } else { Int.min_value() })
  }

  Ceiling { highest, settled }
}

inline fn last_at_least(values: [Int], least: Int) -> Size? {
  claim if result is some(at) { at < values.size }
  claim every at in 0..values.size {
    if at > (result else -1) { values[at] < least }
  }

  var end = values.size
  while end >= block_rows {
    block = values[end - block_rows..end]
    found = masks.bitmask_x32(k => block[k] >= least)
    if found != 0 { return end - 1 - found.leading_zeros() }
    end -= block_rows
  }

  values[..end].find_last_where(value => value >= least)
}
