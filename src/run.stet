// Holds one heap's events, from when they're parsed until they're played.
import ./ascending { Ascending }
import ./collector { Usage }
import ./trace { Event }
import ./window { Window }

// The event at the row `played` is the last that was, and those after it up to `last` are waiting.
pub type Run {
  times: List<Int> = [-1],
  lives: List<Int> = [0],
  objects: List<Int> = [0],
  allocated: List<Int> = [0],
  played: Size = 0,
  peak: Usage = Usage {},
}

pub fn Run.new() -> Run { Run {} }

pub fn Run.waiting_count(self) -> Size { @times.size - 1 - @played }

pub fn Run.last_time(self) -> Int { @times[@times.size - 1] }

pub fn Run.next_time(self) -> Int { @times[@played + 1] }

pub fn Run.extend(edit self, events: [Event]) {
  @times.remove_range(0, @played)
  @lives.remove_range(0, @played)
  @objects.remove_range(0, @played)
  @allocated.remove_range(0, @played)
  @played = 0
  @peak = Usage { live: @lives[0], objects: @objects[0], allocated: @allocated[0] }
  for row in 1..@lives.size {
    if @lives[row] > @peak.live {
      @peak = Usage { live: @lives[row], objects: @objects[row], allocated: @allocated[row] }
    }
  }

  for event in events {
    @times.push(event.time)
    @lives.push(event.usage.live)
    @objects.push(event.usage.objects)
    @allocated.push(event.usage.allocated)
    if event.usage.live > @peak.live { @peak = event.usage }
  }
}

// The waiting events that are no later than this time.
pub fn Run.window(self, latest_time: Int) -> Window {
  end = @played + @times[@played..].partition_point(time => time <= latest_time)
  Window {
    times: Ascending(@times[@played..end]),
    allocated: Ascending(@allocated[@played..end]),
    lives: @lives[@played..end],
    objects: @objects[@played..end],
    origin: Usage {},
    peak: @peak,
  }
}

pub fn Run.mark_played(edit self, count: Size) {
  require count <= @waiting_count()

  @played += count
}
