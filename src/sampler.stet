// Reads a sampled trace, and turns its samples into steps as they're needed.
//
// One short line can stand for 10,000 steps, so these traces are paced by their steps and not by
// their bytes. Their lines are few, and are read in order.
import ./backlog { Backlog }
import ./feed { Feed, Opening, bad_trace, opening_piece_bytes }
import ./gap { Gap }
import ./input { Input, Source }
import ./lines { Lines }
import ./trace { BadLine, Event, Parser }
import ./units { Time }

// The samples whose counter was lower than the one before.
pub data Falls { count: Int, first_time: Time }

// What the report has to know of a trace's samples.
pub data Sampling {
  steps_between: Int = 0,  // those that aren't at a sample
  longest_gap: Int = 0,    // in milliseconds, or 0 if there's only one sample
  falls: Falls? = none,
}

fn Sampling.add_fall(edit self, time: Time) {
  falls = @falls else Falls { count: 0, first_time: time }
  @falls = Falls { ..falls, count: falls.count + 1 }
}

pub type Sampler {
  pub readonly sampling: Sampling = Sampling {},
  parser: Parser,
  offset: Size,               // the lines that begin before this have been parsed
  bad_line: BadLine? = none,  // which comes right after the last of `coming`
  reached: Event,             // the last sample that the steps have got to
  coming: Deque<Event> = Deque(),
  steps_taken: Int = 0,  // toward the first of those
}

// Fails if a bad line begins before `checked_to`. That look ahead keeps no samples.
pub fn Sampler.open(
  opening: Opening,
  input: Input,
  edit source: Source,
  checked_to: Size,
) -> Sampler {
  sampler = Sampler { parser: opening.parser, offset: opening.offset, reached: opening.first }

  var trial = copy sampler
  while trial.offset < checked_to and not source.ends_by(trial.offset) {
    trial.read_to(min(trial.offset + opening_piece_bytes, checked_to), input, edit source)
    if trial.bad_line is some(bad) { fail bad_trace(input, bad) }
    trial.coming.clear()
  }

  sampler
}

// Gives the feed this many more steps, if it has fewer than that waiting. The feed learns of a bad
// line, or of the end, only once it has all the steps before that.
pub fn Sampler.top_up(edit self, input: Input, edit feed: Feed, count: Size, piece_bytes: Size) {
  edit progress = feed.progress
  if progress.backlog.count() >= count { return }
  progress.backlog.compact()

  var left = count
  while left > 0 and not progress.has_ended and progress.bad_line is none {
    if @coming.first() is some(later) {
      left -= @step_through(Gap(@reached, later), edit progress.backlog, most: left)
    } else if @bad_line is not none {
      progress.bad_line = @bad_line
    } else if feed.source.ends_by(@offset) {
      progress.has_ended = true
    } else {
      feed.source.forget_before(@offset)
      @read_to(@offset + piece_bytes, input, edit feed.source)
    }
  }

  progress.last_time = progress.backlog.last_event().time
}

// Returns how many steps it took.
fn Sampler.step_through(edit self, gap: Gap, edit backlog: Backlog, most: Size) -> Size {
  taken = @steps_taken
  count = min(gap.step_count - taken, most)
  backlog.extend(count, at => gap.step(taken + at + 1))
  @steps_taken += count
  if @steps_taken == gap.step_count {
    (@reached, @steps_taken) = (gap.later, 0)
    _ = @coming.pop_front()
    @sampling.steps_between += gap.step_count - 1
    @sampling.longest_gap = max(@sampling.longest_gap, gap.milliseconds())
  }

  count
}

// Parses the lines that begin before this offset, as far as the first that's bad.
fn Sampler.read_to(edit self, offset: Size, input: Input, edit source: Source) {
  var lines = Lines(), at: Size = 0
  source.read_lines(input, edit lines, @offset, offset)
  @offset = offset
  loop {
    found = @parser.next_event(lines.text(), edit at) catch bad {
      @bad_line = bad
      return
    }

    sample = found else return
    @coming.push_back(sample)
    if @parser.is_at_fall { @sampling.add_fall(sample.time) }
  }
}
