// What all the heaps need over a stretch, in the form that the searches take: a total at the start,
// and a series for each heap, whose rises add to it.
import ./moment { Series, is_event, rise_after }
import ./need { minimum_after, minimum_at, need_after }
import ./settings { Settings }
import ./window { Window }

pub type NeedCurve {
  pub readonly windows: [Window],
  pub readonly settings: [Settings],
  pub readonly at_start: i128,
  zeros: List<Int>,  // as many as the longest window of a pinned heap has rows
}
  claim @settings.size == @windows.size and @at_start == need_at_start(@windows, @settings)
  claim every zero in @zeros { zero == 0 }

pub fn NeedCurve.new(windows: [Window], settings: [Settings]) -> NeedCurve {
  from windows, settings
  require windows.size == settings.size
  claim result.windows == windows and result.settings == settings

  var longest: Size = 0
  for heap, each in windows {
    if settings[heap].pin is not none { longest = max(longest, each.lives.size) }
  }

  at_start = total_at_start(windows, settings)
  NeedCurve { windows, settings, at_start, zeros: List.filled(longest, 0) }
}

// The live sizes, but a pinned heap's stays at 0, since its room doesn't follow it.
pub fn NeedCurve.series(self) -> List<Series> {
  claim are_unpinned_sizes(result, @windows, @settings)
  claim every heap in 0..@windows.size {
    every row in 1..@windows[heap].lives.size {
      need_after(@windows, @settings, heap, row) == @at_start + rise_after(result, heap, row)
    }
  }

  sizes = List.filled_by(@windows.size, heap => {
    each = @windows[heap]
    values = if @settings[heap].pin is none { each.lives } else { @zeros[..each.lives.size] }
    Series { times: each.times, values }
  })

  proof all_follow_live_sizes(@windows, @settings, sizes)
  sizes
}

spec fn need_at_start(windows: [Window], settings: [Settings]) -> Int {
  range_list(0, windows.size).sum(heap => minimum_at(windows, settings, heap, 0))
}

fn total_at_start(windows: [Window], settings: [Settings]) -> i128 {
  require windows.size == settings.size
  claim result == need_at_start(windows, settings)

  var total: i128 = 0
  for heap, each in windows { total += settings[heap].need(each.usage(0).live) }

  total
}

spec fn are_unpinned_sizes(series: [Series], windows: [Window], settings: [Settings]) -> Bool {
  series.size == windows.size and every heap, window in windows {
    series[heap].times == window.times and every row in 0..window.lives.size {
      series[heap].values[row] == if settings[heap].pin is none { window.lives[row] } else { 0 }
    }
  }
}

// The need rises and falls with the sum of the live sizes that aren't pinned.
proof fn all_follow_live_sizes(windows: [Window], settings: [Settings], series: [Series]) {
  require settings.size == windows.size, are_unpinned_sizes(series, windows, settings)
  claim every heap in 0..windows.size {
    every row in 1..windows[heap].lives.size {
      need_after(windows, settings, heap, row)
        == need_at_start(windows, settings) + rise_after(series, heap, row)
    }
  } by {
    follows_live_sizes(windows, settings, series, heap, row, windows.size)
  }
}

proof fn follows_live_sizes(
  windows: [Window],
  settings: [Settings],
  series: [Series],
  heap: Int,
  row: Int,
  count: Int,
) {
  require settings.size == windows.size, are_unpinned_sizes(series, windows, settings)
  require is_event(series, heap, row), 0 <= count <= windows.size
  decreases count

  claim range_list(0, count).sum(other => minimum_after(windows, settings, heap, row, other))
    == range_list(0, count).sum(other => minimum_at(windows, settings, other, 0))
      + range_list(0, count).sum(other => moment.other_rise(series, heap, row, other))

  if count > 0 {
    follows_live_sizes(windows, settings, series, heap, row, count - 1)
  }
}
