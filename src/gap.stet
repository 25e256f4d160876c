// The time between two samples, which is played as even steps.
import ./collector { Usage }
import ./trace { Event }

const milliseconds_per_step = 10
const max_steps = 10_000

pub type StepCount = Int where 1 <= it <= max_steps

// Each end has the running totals at its sample.
pub data Gap { earlier: Event, later: Event }
  where earlier.time < later.time
    and later.usage.objects <= later.usage.live
    and later.usage.allocated - earlier.usage.allocated
      >= max(later.usage.live - earlier.usage.live, 0)

pub fn Gap.milliseconds(self) -> Int { @later.time - @earlier.time }

pub fn Gap.step_count(self) -> StepCount {
  claim result == min((@later.time - @earlier.time + 9) / 10, 10_000)

  min(@milliseconds().ceil_div(milliseconds_per_step), max_steps)
}

// The totals after this step. The first is number 1.
pub inline fn Gap.step(self, number: StepCount) -> Event {
  require number <= @step_count()
  spec first = @earlier.usage
  spec last = @later.usage
  spec steps = @step_count()
  spec all_allocated = last.allocated - first.allocated
  spec all_freed = first.live + all_allocated - last.live
  claim result.time == @earlier.time + (@later.time - @earlier.time) * number / steps
  claim result.usage.allocated == first.allocated + all_allocated * number / steps
  claim result.usage.live
    == first.live + all_allocated * number / steps - all_freed * number / steps
  claim result.usage.objects
    == min((first.objects * (steps - number) + last.objects * number) / steps, result.usage.live)

  // No memory is invented or lost.
  claim min(first.live, last.live) <= result.usage.live <= max(first.live, last.live)
  claim if number == steps { result == @later }

  proof parts_are_no_further_apart(all_allocated, all_freed, number, steps)
  proof parts_are_no_further_apart(all_freed, all_allocated, number, steps)
  (from, to, count) = (@earlier.usage, @later.usage, @step_count())
  traffic = to.allocated - from.allocated
  allocated = part_of(traffic, number, count)
  live = from.live + allocated - part_of(traffic - (to.live - from.live), number, count)
  objects = (from.objects * (count - number) + to.objects * number) / count
  Event {
    time: @earlier.time + part_of(@milliseconds(), number, count),
    usage: Usage { live, objects: min(objects, live), allocated: from.allocated + allocated },
  }
}

// The amount is divided first, since its product with the number may not fit in an Int.
inline fn part_of(amount: Int, number: StepCount, count: StepCount) -> Int {
  require amount >= 0, number <= count
  claim result == amount * number / count

  amount / count * number + amount % count * number / count
}

proof fn parts_are_no_further_apart(one: Int, other: Int, number: Int, count: Int) {
  require one >= 0, other >= 0, 1 <= number <= count
  claim one * number / count - other * number / count <= max(one - other, 0)

  prove one * number <= other * number + max(one - other, 0) * count
}
