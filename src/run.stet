// Holds one heap's events, from when they're parsed until they're played.
import ./ascending { Ascending }
import ./collector { Usage }
import ./columns { Columns, Row }
import ./trace { Event }
import ./window { Window }

// The event in the row `played` is the last that was, and those after it up to `last` are waiting.
pub data Run {
  columns: Columns,
  played: Size = 0,
  last: Size = 0,
  origin: Usage = Usage {},  // what the rows' totals are counted from
  peak: Usage = Usage {},    // when the most was first alive, in those rows or some before them
}

pub fn Run.new() -> Run {
  Run { columns: Columns { times: [-1], lives: [0], objects: [0], allocated: [0] } }
}

pub fn Run.waiting_count(self) -> Size { @last - @played }

pub fn Run.last_time(self) -> Int { @columns.times[@last] }

pub fn Run.next_time(self) -> Int { @columns.times[@played + 1] }

pub fn Run.usage(self, at: Size) -> Usage {
  row = @columns.get(at)
  Usage {
    live: @origin.live + row.live,
    objects: @origin.objects + row.objects,
    allocated: @origin.allocated + row.allocated,
  }
}

pub fn Run.push(edit self, event: Event) {
  @last += 1
  @columns.reserve(@last + 1)
  @columns.set(@last, Row {
    time: event.time,
    live: event.usage.live - @origin.live,
    objects: event.usage.objects - @origin.objects,
    allocated: event.usage.allocated - @origin.allocated,
  })

  if event.usage.live > @peak.live { @peak = event.usage }
}

// How many of the waiting events are no later than this time.
pub fn Run.count_up_to(self, latest_time: Int) -> Size {
  Ascending(@columns.times[@played..=@last]).last_at_most(latest_time, from: 0)
}

// The waiting events.
pub fn Run.window(self) -> Window {
  Window {
    times: Ascending(@columns.times[@played..=@last]),
    allocated: Ascending(@columns.allocated[@played..=@last]),
    lives: @columns.lives[@played..=@last],
    objects: @columns.objects[@played..=@last],
    origin: @origin,
    peak: @peak,
  }
}

pub fn Run.clear(edit self) { @played = @last }

// Puts this run's waiting events together with those of the run that comes next, whose origin has
// to be this one's last usage. They end up in `later` if it has spare rows in front for this run's,
// since those are usually far fewer. Otherwise they end up here, and `later` has none.
pub fn Run.join(edit self, edit later: Run) {
  if later.waiting_count() == 0 { return }
  peak = if later.peak.live > @peak.live { later.peak } else { @peak }
  if @waiting_count() <= later.played {
    later.played -= @waiting_count()
    later.copy_rows(to: later.played, self, from: @played, count: @waiting_count() + 1)
    later.peak = peak
    return
  }

  if @played > @waiting_count() { @set_to(copy self, @played, @last) }
  @copy_rows(to: @last + 1, later, from: later.played + 1, count: later.waiting_count())
  @last += later.waiting_count()
  @peak = peak
  later.clear()
}

// After a `join`, moves the events that are no later than this time to `due`, and the rest here.
pub fn Run.split(edit self, edit due: Run, latest_time: Int) {
  if due.waiting_count() > 0 {
    last_due = due.played + due.count_up_to(latest_time)
    @set_to(due, last_due, due.last)
    due.last = last_due
  } else {
    count = @count_up_to(latest_time)
    due.set_to(self, @played, @played + count)
    @played += count
  }
}

// Replaces this run's events with the other's that are after one row, up to another.
fn Run.set_to(edit self, other: Run, played: Size, last: Size) {
  (@played, @last, @origin) = (0, last - played, other.origin)
  @copy_rows(to: 0, other, from: played, count: @last + 1)
  @find_peak(@columns.lives[..=@last].max() else panic("there's always the row that was played"))
}

pub simd fn Run.find_peak(edit self, highest_live: Int) {
  at = @columns.lives[@played..=@last].find(highest_live) else panic("it's in one of the rows")
  @peak = @usage(@played + at)
}

simd fn Run.copy_rows(edit self, to: Size, source: Run, from: Size, count: Size) {
  @columns.reserve(to + count)
  (columns, origin) = (source.columns, source.origin)
  copy_shifted(edit @columns.times[to..to + count], columns.times[from..], 0)
  copy_shifted(
    edit @columns.lives[to..to + count],
    columns.lives[from..],
    origin.live - @origin.live,
  )
  copy_shifted(
    edit @columns.objects[to..to + count],
    columns.objects[from..],
    origin.objects - @origin.objects,
  )

  copy_shifted(
    edit @columns.allocated[to..to + count],
    columns.allocated[from..],
    origin.allocated - @origin.allocated,
  )
}

inline fn copy_shifted(edit to: [Int], from: [Int], shift: Int) {
  require from.size >= to.size

  for at in 0..to.size { to[at] = from[at] + shift }
}
