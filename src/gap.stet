// The time between two samples, which is played as even steps.
import ./collector { Usage }
import ./slope { Slope, StepCount, max_steps }
import ./trace { Event }

const milliseconds_per_step = 10

// Each end has the running totals at its sample.
pub type Gap {
  pub readonly earlier: Event,
  pub readonly later: Event,
  pub readonly step_count: StepCount,
  time: Slope,
  allocated: Slope,
  freed: Slope,
  objects: Slope,
}
  claim can_follow(@earlier, @later)
  claim @step_count == min((@later.time - @earlier.time + 9) / 10, 10_000)
  claim @time.count == @step_count and @time.amount == @later.time - @earlier.time
  claim @allocated.count == @step_count
    and @allocated.amount == @later.usage.allocated - @earlier.usage.allocated
  claim @freed.count == @step_count
    and @freed.amount == @earlier.usage.live + @allocated.amount - @later.usage.live
  claim @objects.count == @step_count
    and @objects.amount == @later.usage.objects - @earlier.usage.objects

fn can_follow(earlier: Event, later: Event) -> Bool {
  (from, to) = (earlier.usage, later.usage)
  earlier.time < later.time
    and to.objects <= to.live
    and to.allocated - from.allocated >= max(to.live - from.live, 0)
}

pub fn Gap.new(earlier: Event, later: Event) -> Gap {
  require can_follow(earlier, later)
  claim result.earlier == earlier and result.later == later

  (from, to) = (earlier.usage, later.usage)
  (milliseconds, traffic) = (later.time - earlier.time, to.allocated - from.allocated)
  step_count = min(milliseconds.ceil_div(milliseconds_per_step), max_steps)
  Gap {
    earlier,
    later,
    step_count,
    time: Slope(milliseconds, step_count),
    allocated: Slope(traffic, step_count),
    freed: Slope(traffic - (to.live - from.live), step_count),
    objects: Slope(to.objects - from.objects, step_count),
  }
}

pub fn Gap.milliseconds(self) -> Int { @later.time - @earlier.time }

// The totals after this step. The first is number 1.
pub inline fn Gap.step(self, number: StepCount) -> Event {
  require number <= @step_count
  spec first = @earlier.usage
  spec last = @later.usage
  spec steps = @step_count
  spec all_allocated = last.allocated - first.allocated
  spec all_freed = first.live + all_allocated - last.live
  claim result.time == @earlier.time + (@later.time - @earlier.time) * number / steps
  claim result.usage.allocated == first.allocated + all_allocated * number / steps
  claim result.usage.live
    == first.live + all_allocated * number / steps - all_freed * number / steps
  claim result.usage.objects
    == min((first.objects * (steps - number) + last.objects * number) / steps, result.usage.live)

  // No memory is invented or lost.
  claim min(first.live, last.live) <= result.usage.live <= max(first.live, last.live)
  claim if number == steps { result == @later }

  proof parts_are_no_further_apart(all_allocated, all_freed, number, steps)
  proof parts_are_no_further_apart(all_freed, all_allocated, number, steps)
  proof slope.wholes_come_out(first.objects, (last.objects - first.objects) * number, steps)
  prove first.objects * (steps - number) + last.objects * number >= 0
  from = @earlier.usage
  allocated = @allocated.up_to(number)
  live = from.live + allocated - @freed.up_to(number)
  objects = from.objects + @objects.up_to(number)
  Event {
    time: @earlier.time + @time.up_to(number),
    usage: Usage { live, objects: min(objects, live), allocated: from.allocated + allocated },
  }
}

proof fn parts_are_no_further_apart(one: Int, other: Int, number: Int, count: Int) {
  require one >= 0, other >= 0, 1 <= number <= count
  claim one * number / count - other * number / count <= max(one - other, 0)
}
