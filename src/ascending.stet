// Searches a column of times or running totals, which usually rise at a steady pace.
import masks

// This many items around a guess are compared at once.
const probe_size = 16

// The slope is a fixed-point number with this many bits after the point.
const slope_bits = 32

// The items never go down, and are at most 2^62 apart.
pub type Ascending { pub readonly items: [Int], items_per_unit: Int } where items.size > 0

pub fn Ascending.new(items: [Int]) -> Ascending {
  require items.size > 0

  span = items[items.size - 1] - items[0]
  Ascending { items, items_per_unit: (items.size << slope_bits) / max(span, 1) }
}

// Returns the position of the last item that's at most `value`. The item at `from` has to be one.
pub inline fn Ascending.last_at_most(self, value: Int, from: Size) -> Size {
  last = @items.size - 1
  if @items[last] <= value { return last }

  if @items.size >= probe_size {
    guess = from + (((value - @items[from]) * @items_per_unit) >> slope_bits)
    start = max(0, min(guess - probe_size / 2 + 1, @items.size - probe_size))
    count = count_at_most(@items[start..start + probe_size], value)
    if 0 < count < probe_size { return start + count - 1 }
  }

  bisect(@items, value, from)
}

inline fn count_at_most(items: [Int], value: Int) -> Int {
  require items.size == probe_size

  masks.bitmask_x16(k => items[k] <= value).count_ones()
}

// The answer is often close by, so this takes longer and longer strides until it has passed it.
fn bisect(items: [Int], value: Int, from: Size) -> Size {
  var low = from, stride = probe_size
  while low + stride < items.size and items[low + stride] <= value {
    low += stride
    stride *= 4
  }

  low + items[low + 1..min(low + stride, items.size)].partition_point(item => item <= value)
}

test "a search agrees with a scan, however unevenly the items rise" (steps: List<(u8, u8)>) {
  var items: List<Int> = [-1]
  for (shift, count) in steps.first_items(12) {
    step = (1 << (shift % 52)) / 2
    for _ in 0..count % 40 { items.push(items[items.size - 1] + step) }
  }

  column = Ascending(items)
  for at, item in items {
    for value in [item, item + 1, item + (1 << 61)] {
      expected = items.count(each => each <= value) - 1
      for from in [0, at / 2, at] { expect column.last_at_most(value, from) == expected }
    }
  }
}
