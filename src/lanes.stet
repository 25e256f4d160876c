// Vector arithmetic for parsing sixteen lines side by side.
import ./digits { each_byte }

// Eight bytes of text from each of eight lines. A word's last byte is its highest.
//
// Sixteen lines are dealt out in pairs, so that `low` has 0, 1, 4, 5 and so on, and `high` has 2,
// 3, 6 and 7. That's the order in which the processor's cheapest shuffles join two vectors.
pub type Words = [u64; 8]

// A number from each of sixteen lines.
pub type Numbers = [i32; 16]

pub inline fn bytes_of(words: Words) -> [u8; 64] {
  var bytes = [u8(0); 64]
  for k in 0..8 { bytes.store_le64(8 * k, words[k]) }
  bytes
}

// Each byte of the words has to be from 0 to 9. This joins neighbors: digits to pairs, to fours and
// to all eight.
pub inline fn decimal_values(low: Words, high: Words) -> Numbers {
  (low_fours, high_fours) = (fours_of(low), fours_of(high))
  var fours = [i16(0); 32], values = [i32(0); 16]
  for k in 0..32 {
    four = if k % 8 < 4 { low_fours[k / 8 * 4 + k % 4] } else { high_fours[k / 8 * 4 + k % 4] }
    fours[k] = narrowed(four)
  }

  for k in 0..16 {
    values[k] = i32(fours[2 * k]) * 10_000 + i32(fours[2 * k + 1])
  }

  values
}

inline fn fours_of(words: Words) -> Numbers {
  bytes = bytes_of(words)
  var weights = [i8(0); 64]
  for k in 0..64 {
    weights[k] = if k % 2 == 0 { 10 } else { 1 }
  }

  var pairs = [i16(0); 32], fours = [i32(0); 16]
  for k in 0..32 {
    tens = i32(bytes[2 * k]) * i32(weights[2 * k])
    pairs[k] = narrowed(tens + i32(bytes[2 * k + 1]) * i32(weights[2 * k + 1]))
  }

  for k in 0..16 { fours[k] = i32(pairs[2 * k]) * 100 + i32(pairs[2 * k + 1]) }
  fours
}

// The clamp never takes effect on digits, but it's part of the instructions that are wanted.
inline fn narrowed(number: i32) -> i16 { i16(number.clamp(-32768, 32767)) }

pub inline fn low_halves(low: Words, high: Words) -> Numbers {
  var halves = [i32(0); 16]
  for k in 0..16 {
    halves[k] = i32.wrap(if k % 4 < 2 { low[k / 4 * 2 + k % 2] } else { high[k / 4 * 2 + k % 2] })
  }

  halves
}

pub inline fn high_halves(low: Words, high: Words) -> Numbers {
  var halves = [i32(0); 16]
  for k in 0..16 {
    halves[k] =
      i32.wrap((if k % 4 < 2 { low[k / 4 * 2 + k % 2] } else { high[k / 4 * 2 + k % 2] }) >> 32)
  }

  halves
}

// Sixteen numbers of eight digits add up to less than 2^31, so these sums never wrap.
pub inline fn running_sums(take sums: Numbers) -> Numbers {
  add_shifted(edit sums, 1)
  add_shifted(edit sums, 2)
  add_shifted(edit sums, 4)
  add_shifted(edit sums, 8)
  sums
}

inline fn add_shifted(edit sums: Numbers, distance: Size) {
  var shifted = [i32(0); 16]
  for k in 0..16 {
    shifted[k] = if k >= distance { sums[k - distance] } else { 0 }
  }

  for k in 0..16 { sums[k] = sums[k] +% shifted[k] }
}

test "the largest numbers are read, and added up" {
  nines = decimal_values([each_byte * 9; 8], [0x0807_0605_0403_0201; 8])
  expect nines[1] == 99_999_999 and nines[2] == 12_345_678
  expect running_sums([99_999_999; 16])[15] == 1_599_999_984
}
