// One heap's events that have been parsed, but have to wait for the other heaps to catch up.
import ./collector { Usage }
import ./columns { Columns, Row }
import ./run { Run }
import ./trace { Event }

pub type Backlog { columns: Columns, run: Run }

pub fn Backlog.new(first: Event) -> Backlog {
  usage = first.usage
  var columns = Columns {}
  columns.reserve(2)
  columns.set(0, Row { time: -1 })
  columns.set(1, Row {
    time: first.time,
    live: usage.live,
    objects: usage.objects,
    allocated: usage.allocated,
  })

  Backlog {
    columns,
    run: Run { before: 0, last: 1, peak: if usage.live > 0 { usage } else { Usage {} } },
  }
}

pub fn Backlog.count(self) -> Size { @run.count() }

// The latest event that has come through here, whether or not it's still waiting.
pub fn Backlog.last_event(self) -> Event { @run.event(@columns, @run.last) }

// Forgets the events that have been played, but for the last, so that their rows are used again.
pub fn Backlog.compact(edit self) {
  count = @count()
  @columns.move_rows(to: 0, from: @run.before, count: count + 1)
  (@run.before, @run.last) = (0, count)
}

// Adds events that are made here, for a backlog that never takes in a run. Their peak is found when
// `exchange` copies them out.
pub inline fn Backlog.extend(edit self, count: Size, event_at: fn(Size) -> Event) {
  first = @run.last + 1
  @columns.reserve(first + count)
  for at in 0..count {
    event = event_at(at)
    @columns.set(first + at, Row { ..difference(event.usage, @run.origin), time: event.time })
  }

  @run.last += count
}

// Takes in a run, and gives back in its place all the events that are no later than this time.
//
// The run's origin has to be the last event's usage, and it needs a spare row in front for each
// event here, as those are usually far fewer. If it's empty, it gets new rows instead, from
// `free_row` on.
pub fn Backlog.exchange(
  edit self,
  edit run: Run,
  edit columns: Columns,
  free_row: Size,
  latest_time: Int,
) {
  if run.count() == 0 {
    last_due = @run.before + @run.count_up_to(@columns, latest_time)
    run = Run { ..@run, last: last_due }.copy_to(@columns, edit columns, before: free_row)
    @run.before = last_due
    return
  }

  run.before -= @count()
  shift = difference(@run.origin, run.origin)
  columns.copy_rows(to: run.before, @columns, from: @run.before, count: @count() + 1, shift)
  if @run.peak.live >= run.peak.live { run.peak = @run.peak }

  last_due = run.before + run.count_up_to(columns, latest_time)
  @run = Run { ..run, before: last_due }.copy_to(columns, edit @columns, before: 0)
  run.last = last_due
}

fn difference(usage: Usage, origin: Usage) -> Row {
  Row {
    live: usage.live - origin.live,
    objects: usage.objects - origin.objects,
    allocated: usage.allocated - origin.allocated,
  }
}
