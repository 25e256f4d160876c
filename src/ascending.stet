// Searches a column of times or running totals, which usually rise at a steady pace.
import masks

// This many items around a guess are compared at once.
const probe_size = 16

// The slope is a fixed-point number with this many bits after the point.
const slope_bits = 32

// The items never go down, and are at most 2^62 apart.
pub type Ascending { pub readonly items: [Int], highest: Int, items_per_unit: Int }
  where items.size > 0

pub fn Ascending.new(items: [Int]) -> Ascending {
  require items.size > 0

  highest = items[items.size - 1]
  Ascending {
    items,
    highest,
    items_per_unit: (items.size << slope_bits) / max(highest - items[0], 1),
  }
}

// About how many items it takes to rise this far, which may be no further than they do rise.
pub inline fn Ascending.steps_for(self, rise: Int) -> Int { (rise * @items_per_unit) >> slope_bits }

pub inline fn Ascending.exceeds(self, value: Int) -> Bool { @highest > value }

// Returns the position of the last item that's at most `value`. The item at `from` has to be one.
pub inline fn Ascending.last_at_most(self, value: Int, from: Size) -> Size {
  if not @exceeds(value) { return @items.size - 1 }
  @last_at_most_near(value, from + @steps_for(value - @items[from]))
}

// The first item has to be at most `value`, and the last above it.
pub inline fn Ascending.last_at_most_near(self, value: Int, guess: Int) -> Size {
  probe(@items, value, guess) else @search_again(value, guess)
}

simd fn Ascending.search_again(self, value: Int, guess: Int) -> Size {
  if @items.size < probe_size { return @items.count(item => item <= value) - 1 }

  at = guess.clamp(0, @items.size - 1)
  probe(@items, value, at + @steps_for(value - @items[at])) else {
    bisect(@items, value, if @items[at] <= value { at } else { 0 })
  }
}

// Returns the answer if it's near the guess.
inline fn probe(items: [Int], value: Int, guess: Int) -> Size? {
  start = min(max(guess - probe_size / 2 + 1, 0), items.size - probe_size)
  if start < 0 { return none }
  nearby = items[start..start + probe_size]
  count = masks.bitmask_x16(k => nearby[k] <= value).count_ones()
  if 0 < count < probe_size { start + count - 1 } else { none }
}

// The answer is often close by, so this takes longer and longer strides until it has passed it.
fn bisect(items: [Int], value: Int, from: Size) -> Size {
  var low = from, stride = probe_size
  while low + stride < items.size and items[low + stride] <= value {
    low += stride
    stride *= 4
  }

  low + items[low + 1..min(low + stride, items.size)].partition_point(item => item <= value)
}

test "a search agrees with a scan, however unevenly the items rise" (steps: List<(u8, u8)>) {
  var items: List<Int> = [-1]
  for (shift, count) in steps.first_items(12) {
    step = (1 << (shift % 52)) / 2
    for _ in 0..count % 40 { items.push(items[items.size - 1] + step) }
  }

  column = Ascending(items)
  for at, item in items {
    for value in [item, item + 1, item + (1 << 61)] {
      expected = items.count(each => each <= value) - 1
      for from in [0, at / 2, at] { expect column.last_at_most(value, from) == expected }
    }
  }
}
