// Spreads an amount evenly over some steps, with no division for each.

pub const max_steps = 10_000

pub type StepCount = Int where 1 <= it <= max_steps

// The fraction is rounded up to this many parts. That's over max_steps squared, so the error never
// adds up to enough to change a result.
const fraction_parts = 1 << 32

type Fraction = Int where 0 <= it <= fraction_parts

// Each step gets the whole and the fraction.
pub type Slope {
  pub readonly amount: Int,
  pub readonly count: StepCount,
  whole: Int,
  fraction: Fraction,
}
  claim @whole == @amount.floor_div(@count)
  claim @fraction == @amount.floor_mod(@count) * fraction_parts / @count + 1

pub fn Slope.new(amount: Int, count: StepCount) -> Slope {
  claim result.amount == amount and result.count == count

  Slope {
    amount,
    count,
    whole: amount.floor_div(count),
    fraction: amount.floor_mod(count) * fraction_parts / count + 1,
  }
}

// How much of the amount the steps up to this one have had, rounded down.
pub inline fn Slope.up_to(self, number: StepCount) -> Int {
  proved require number <= @count
  claim result == (@amount * number).floor_div(@count)

  proof fraction_is_exact(@amount.floor_mod(@count), @fraction, number, @count)
  proof wholes_come_out(@whole * number, @amount.floor_mod(@count) * number, @count)
  @whole * number + @fraction * number / fraction_parts
}

proof fn fraction_is_exact(rest: Int, fraction: Int, number: Int, count: Int) {
  require rest >= 0,
    1 <= number <= count <= max_steps,
    fraction == rest * fraction_parts / count + 1
  claim fraction * number / fraction_parts == rest * number / count

  spec error = fraction * count - rest * fraction_parts
  prove 0 < error * number < fraction_parts
}

pub proof fn wholes_come_out(wholes: Int, rest: Int, count: Int) {
  require count > 0
  claim (wholes * count + rest).floor_div(count) == wholes + rest.floor_div(count)
}

test "every step's part is exact, where the fraction has least to spare" {
  count = each(1, 3, 4096, 9973, max_steps)
  for amount in [0, 1, -1, count - 1, count, (1 << 62) + (1 << 48) - 1, -(1 << 48)] {
    slope = Slope(amount, count)
    for number in 1..=count {
      expect slope.up_to(number) == (i128(amount) * number).floor_div(count)
    }
  }
}
