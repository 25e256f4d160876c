// Searches a column of times or running totals, which usually rise at a steady pace.
import masks
import cpu/simd512

// This many items around a guess are compared at once.
const probe_size = 16

// The slope is a fixed-point number with this many bits after the point.
const slope_bits = 32

// The items are at most 2^62 apart. None is the largest Int, which callers use for "never".
pub type Ascending { pub readonly items: [Int], highest: Int, items_per_unit: Int }
  where items.size > 0
  claim never_falls(@items) and @highest == @items[@items.size - 1] < Int.max_value()

pub spec fn never_falls(items: [Int]) -> Bool {
  every later in 0..items.size {
    every earlier in 0..later { items[earlier] <= items[later] }
  }
}

// The readers aren't proved, so the order is checked here. A search would otherwise skip events.
pub fn Ascending.new(items: [Int]) -> Ascending {
  require items.size > 0, items[items.size - 1] < Int.max_value(), is_in_order(items)
  claim result.items == items

  indexed(items)
}

pub fn Ascending.up_to(self, last: Size) -> Ascending {
  require last < @items.size
  claim result.items == @items[..last + 1]

  indexed(@items[..=last])
}

fn indexed(items: [Int]) -> Ascending {
  require items.size > 0
  proved require never_falls(items) and items[items.size - 1] < Int.max_value()

  highest = items[items.size - 1]
  Ascending {
    items,
    highest,
    items_per_unit: (items.size << slope_bits) / max(highest - items[0], 1),
  }
}

// Unlike `is_sorted`, this doesn't stop early, so it runs in vectors.
simd fn is_in_order(items: [Int]) -> Bool {
  require items.size > 0
  claim result == never_falls(items)

  simd512.enable()
  var has_fallen = false
  for at in 1..items.size { has_fallen |= items[at] < items[at - 1] }

  not has_fallen
}

// The position of the last item that's at most this value, or 0 if none is.
pub spec fn Ascending.position_of(self, value: Int) -> Int {
  opaque

  claim is_position(@items, value, result)
  claim every at in 1..@items.size { (at <= result) == (@items[at] <= value) }

  @items[1..].find_where(item => item > value) else @items.size - 1
}

spec fn is_position(items: [Int], value: Int, at: Int) -> Bool {
  0 <= at < items.size
    and (at == 0 or items[at] <= value)
    and (at == items.size - 1 or items[at + 1] > value)
}

// About how many items it takes to rise this far, which may be no further than they do rise.
pub inline fn Ascending.steps_for(self, rise: Int) -> Int { (rise * @items_per_unit) >> slope_bits }

pub inline fn Ascending.exceeds(self, value: Int) -> Bool { @highest > value }

// The search is quickest if the item at `from` is a little below the value.
pub inline fn Ascending.last_at_most(self, value: Int, from: Size) -> Size {
  claim result == @position_of(value)

  if not @exceeds(value) { return @items.size - 1 }
  @last_at_most_near(value, from + @steps_for(value - @items[from]))
}

// The value should be within the items' range, or the slope may overflow.
pub inline fn Ascending.last_at_most_near(self, value: Int, guess: Int) -> Size {
  claim result == @position_of(value)

  probe(@items, value, guess) else @search_again(value, guess)
}

simd fn Ascending.search_again(self, value: Int, guess: Int) -> Size {
  claim result == @position_of(value)

  if @items.size < probe_size { return @items[1..].count(item => item <= value) }

  at = guess.clamp(0, @items.size - 1)
  probe(@items, value, at + @steps_for(value - @items[at])) else {
    bisect(@items, value, if @items[at] <= value { at } else { 0 })
  }
}

// Returns the answer if it's near the guess.
inline fn probe(items: [Int], value: Int, guess: Int) -> Size? {
  proved require never_falls(items)
  claim if result is some(at) { is_position(items, value, at) }

  start = min(max(guess - probe_size / 2 + 1, 0), items.size - probe_size)
  if start < 0 { return none }
  nearby = items[start..start + probe_size]
  count = masks.bitmask_x16(k => nearby[k] <= value).count_ones()
  if 0 < count < probe_size { start + count - 1 } else { none }
}

// The answer is often close by, so this takes longer and longer strides until it has passed it.
fn bisect(items: [Int], value: Int, from: Size) -> Size {
  proved require from < items.size and (from == 0 or items[from] <= value)
  claim is_position(items, value, result)

  var low = from, stride = probe_size
  while low + stride < items.size and items[low + stride] <= value {
    low += stride
    stride *= 4
  }

  low + items[low + 1..min(low + stride, items.size)].partition_point(item => item <= value)
}

test "a search agrees with a scan, however unevenly the items rise" (steps: List<(u8, u8)>) {
  var items: List<Int> = [-1]
  for (shift, count) in steps.first_items(12) {
    step = (1 << (shift % 52)) / 2
    for _ in 0..count % 40 { items.push(items[items.size - 1] + step) }
  }

  column = Ascending(items)
  for at, item in items {
    for value in [item, item + 1, item + (1 << 61)] {
      expected = items.count(each => each <= value) - 1
      for from in [0, at / 2, at] { expect column.last_at_most(value, from) == expected }
    }
  }
}

test "a fall is noticed wherever it is" {
  var items = List.filled_by(70, at => Int(at / 2))
  expect is_in_order(items)

  at = each(1..70)
  items[at] = items[at - 1] - 1
  expect not is_in_order(items)
}
