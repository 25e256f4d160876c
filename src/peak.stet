// Finds the highest point of a sum over all heaps, usually without merging their events.
//
// All of a heap's events at one time are played together, so the other heaps only ever see it
// *settled*, with the last of them done. The sum at an event is then at most its own value plus the
// others' highest settled ones, which rules out nearly every event.
import masks
import ./merge { Walk }
import ./moment { Series }

// Rows are tested for candidates this many at a time.
const block_rows = 32

// How far the sum has risen above where it began, and when it first did.
pub data Peak { time: Int, rise: i128 }

data Ceiling { highest: Int, settled: Int }

// Returns the peak, unless it's no higher than `above`.
pub simd fn highest_rise(series: [Series], above: i128) -> Peak? {
  require above >= 0

  ceilings = ceilings_of(series)
  var settled_rise: i128 = 0, event_count = 0
  for heap, each in series {
    settled_rise += ceilings[heap].settled - each.values[0]
    event_count += each.values.size - 1
  }

  // A search takes a little less time than merging an event does.
  var best: Peak? = none, wanted = above + 1, searches_left = event_count
  for heap, each in series {
    // A sum that's climbing is highest near its end, and finding that first rules out the most.
    var end = each.values.size
    loop {
      least = wanted - settled_rise + ceilings[heap].settled
      if least > ceilings[heap].highest { break }
      row = last_at_least(each.values[1..end], Int(max(least, Int.min_value()))) else break
      end = row + 1
      if each.values[end] <= each.values[row] { continue }

      time = each.times.items[end]
      var rise = settled_rise + (each.values[end] - ceilings[heap].settled)
      for other in 0..series.size {
        if other == heap { continue }
        if rise < wanted { break }
        seen = series[other].times.last_at_most(if other < heap { time } else { time - 1 }, from: 0)
        rise -= ceilings[other].settled - series[other].values[seen]
        searches_left -= 1
      }

      if searches_left < 0 { return highest_rise_by_merging(series, above) }
      if rise < wanted or (best is some(peak) and rise == peak.rise and time >= peak.time) {
        continue
      }

      best = Peak { time, rise }
      wanted = rise
    }
  }

  best
}

fn highest_rise_by_merging(series: [Series], above: i128) -> Peak? {
  var best = Peak { time: 0, rise: above }, walk = Walk(series)
  while walk.next() is some(event) {
    if walk.rise > best.rise { best = Peak { time: event.time, rise: walk.rise } }
  }

  if best.rise > above { best } else { none }
}

inline fn ceilings_of(series: [Series]) -> List<Ceiling> {
  // The very last event may be in the middle of its heap's turn, but nobody comes after to see it.
  var last_heap = 0, last_time = Int.min_value()
  for heap, each in series {
    time = each.times.items[each.values.size - 1]
    if time >= last_time { (last_heap, last_time) = (heap, time) }
  }

  var ceilings = List<Ceiling>()
  for heap, each in series {
    (times, values) = (each.times.items, each.values)
    last = values[values.size - 1]
    var highest = last, settled = if heap == last_heap { min(values[0], last) } else { last }
    for row in 0..values.size - 1 {
      highest = max(highest, values[row])
      settled =
        max(settled, if times[row] != times[row + 1] { values[row] } else { Int.min_value() })
    }

    ceilings.push(Ceiling { highest, settled })
  }

  ceilings
}

inline fn last_at_least(values: [Int], least: Int) -> Size? {
  var end = values.size
  while end >= block_rows {
    block = values[end - block_rows..end]
    found = masks.bitmask_x32(k => block[k] >= least)
    if found != 0 { return end - 1 - found.leading_zeros() }
    end -= block_rows
  }

  values[..end].find_last_where(value => value >= least)
}
