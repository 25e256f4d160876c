// Turns a finished replay into the text that the user reads.
import ./advice { Profile, Suggestion }
import ./balancing { Balancing, Shortfall }
import ./comparison
import ./feeds { TraceFacts }
import ./layout { columns, moment, size_in_full }
import ./replay { Replay }
import ./settings { Settings, has_pins }
import ./summary
import ./units { Memory, rough_size }

pub fn report(replay: Replay, traces: [TraceFacts]) -> Text {
  names = traces.map(trace => trace.name)
  profiles = advice.profiles(replay)
  verdict = if replay.balancing.shortfall is some(shortfall) {
    shortfall_section(replay, shortfall, profiles, names)
      + large_alloc_hint(shortfall, replay.course.settings, traces)
  } else {
    limits_section(advice.suggest(replay), names)
  }

  [
    summary.summary_section(replay.course, traces),
    verdict,
    measurements_section(replay, profiles, names),
    comparison.work_section(replay, names),
  ].join("\n")
}

pub const moves_heading = "time limit total heap\n"

// A line for each step of the latest handover.
pub fn move_lines(balancing: Balancing, names: [Text]) -> Text {
  var lines = ""
  for move in balancing.balancer.ledger.moves {
    lines.add("{balancing.now} {move.limit} {move.total} {names[move.heap]}\n")
  }

  lines
}

fn limits_section(suggestion: Suggestion, names: [Text]) -> Text {
  match suggestion {
    :steady(limits) => "Suggested limits, safe for the whole trace\n" + limits_table(limits, names)
    :closing(limits, missing) => "Suggested limits, for the end of the trace ONLY\n"
      + limits_table(limits, names)
      + "The heaps peak at different times, so their limits have to keep moving.\n"
      + "Limits that never move would need {size_in_full(missing)} more memory.\n"
  }
}

// The limits are written exactly, since a rounded one could break a rule when it's copied.
fn limits_table(limits: [Memory], names: [Text]) -> Text {
  var rows: List<List<Text>> = [["heap", "limit"]]
  for i, limit in limits { rows.push([names[i], units.exact_size(limit)]) }
  rows.push(["total", units.exact_size(limits.sum())])
  columns(rows)
}

fn measurements_section(replay: Replay, profiles: [Profile], names: [Text]) -> Text {
  milliseconds = replay.course.now - replay.course.start
  var rows: List<List<Text>> = [
    ["heap", "peak live", "reserve", "allocation rate", "collection speed"],
  ]
  for i, profile in profiles {
    rate = if milliseconds == 0 {
      "-"
    } else {
      "{rough_size(i128(profile.allocated) * 1000 / milliseconds)}/s"
    }

    speed = "{rough_size(profile.bytes_per_second)}/s"
    rows.push([
      names[i],
      rough_size(profile.peak_live),
      rough_size(profile.settings.reserve),
      rate,
      speed,
    ])
  }

  "Measurements\n" + columns(rows)
}

fn shortfall_section(
  replay: Replay,
  shortfall: Shortfall,
  profiles: [Profile],
  names: [Text],
) -> Text {
  settings = replay.course.settings
  shows_pins = has_pins(settings)
  var rows: List<List<Text>> = [["heap", "live", "reserve", "minimum"]]
  if shows_pins { rows[0].push("pin") }
  for i, live in shortfall.live_sizes {
    reserve = settings[i].reserve
    rows.push([names[i], rough_size(live), rough_size(reserve), rough_size(live + reserve)])
    if shows_pins {
      rows[i + 1].push(settings[i].pin.map(pin => rough_size(pin)) else "-")
    }
  }

  time = moment(shortfall.time, replay.course.start)
  "SHORTFALL of {size_in_full(shortfall.missing)} at {time}\n"
    + "{cause(shortfall, settings, names)}, so balancing stopped there.\n"
    + columns(rows)
    + "With {remedy(replay, profiles, names)}, the whole trace would fit.\n"
}

fn cause(shortfall: Shortfall, settings: [Settings], names: [Text]) -> Text {
  allocation = shortfall.allocation else {
    return if not has_pins(settings) {
      "The reserves alone don't fit"
    } else {
      "The reserves and pins alone don't fit"
    }
  }

  problem = if not has_pins(settings) {
    "the minimums didn't fit"
  } else if settings[allocation.heap].pin is none {
    "the minimums didn't fit beside the pins"
  } else {
    "its minimum didn't fit its pin"
  }

  "When {names[allocation.heap]} next needed room, {problem}"
}

// No amount of memory helps a heap that outgrows its pin, and a larger pin takes more memory.
fn remedy(replay: Replay, profiles: [Profile], names: [Text]) -> Text {
  var changes = List<Text>(), extra = replay.course.peak_with_pins.bytes - replay.course.machine
  for i, heap in profiles {
    if heap.overflow() == 0 { continue }
    changes.push("{names[i]} pinned at {size_in_full(heap.peak_live + heap.settings.reserve)}")
    extra += heap.overflow()
  }

  if extra > 0 { changes.push("{size_in_full(extra)} more memory") }
  changes.join(" and ")
}

// All that an `alloc` line allocates counts as alive at once. If it was worked out from a counter,
// its objects may never have been. A `sample` line gives the live size itself.
fn large_alloc_hint(shortfall: Shortfall, settings: [Settings], traces: [TraceFacts]) -> Text {
  allocation = shortfall.allocation else return ""
  if traces[allocation.heap].sampling is not none { return "" }
  if allocation.bytes <= settings[allocation.heap].reserve { return "" }
  "The line that didn't fit allocates {rough_size(allocation.bytes)} at once. "
    + "If it's a sample, the real need may be lower.\n"
}
