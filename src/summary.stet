// The report's first paragraph: what was replayed, and what the traces leave in doubt.
import ./course { Course }
import ./feeds { TraceFacts }
import ./layout { moment, size_in_full }
import ./units { rough_size }

pub fn summary_section(course: Course, traces: [TraceFacts]) -> Text {
  var text = totals(course, traces) + gap_warning(traces)
  for heap, trace in traces { text.add(trace_warnings(course, heap, trace)) }
  text
}

fn totals(course: Course, traces: [TraceFacts]) -> Text {
  line_count = course.event_count - traces.sum(trace => trace.sampling?.steps_between else 0)
  events = line_count.with_noun("event", "events").with_commas()
  heaps = traces.size.with_noun("heap", "heaps")
  span = units.clock_text(course.now - course.start)
  machine = rough_size(course.machine)
  peak = course.peak_need
  "Replayed {events} of {heaps} over {span}, on a machine of {machine}.\n"
    + "Live sizes plus reserves peak at {size_in_full(peak.bytes)}, at {moment(peak.time, course.start)}.\n"
}

fn gap_warning(traces: [TraceFacts]) -> Text {
  gaps = traces.map(trace => trace.sampling?.longest_gap else 0)
  heap = gaps.find_max_by(gap => gap) else panic("there's at least one trace")
  if gaps[heap] == 0 { return "" }
  "Peaks between samples can't be seen. "
    + "The longest gap is {units.clock_text(gaps[heap])}, in {traces[heap].name}.\n"
}

// A trace may start this many milliseconds late, or end this many early, without a warning.
const tolerated_offset = 5 * 60 * 1000

// What the replay had to assume about this trace.
fn trace_warnings(course: Course, heap: Size, trace: TraceFacts) -> Text {
  span = course.spans[heap] else panic("a trace with no events is refused")
  (late, early) = (span.first - course.start, course.now - span.last)
  var text = ""
  if late > tolerated_offset {
    text.add("The trace of {trace.name} starts {units.clock_text(late)} late. ")
    text.add("Until then, its heap counts as empty.\n")
  }

  if early > tolerated_offset {
    text.add("The trace of {trace.name} ends {units.clock_text(early)} early. ")
    text.add("After that, its heap counts as unchanged.\n")
  }

  if trace.sampling?.falls is some(falls) {
    times = falls.count.with_noun("time", "times").with_commas()
    first = moment(falls.first_time, course.start)
    text.add("The counter of {trace.name} fell {times}, first at {first}. ")
    text.add("Each fall counts as a restart.\n")
  }

  text
}
