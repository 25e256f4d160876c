// Reads decimal numbers eight digits at a time, where their length isn't known in advance.

// How many bytes `read_number` may look at.
pub const lookahead = 16

pub const each_byte: u64 = 0x0101_0101_0101_0101
const powers_of_ten = [1, 10, 100, 1000, 10_000, 100_000, 1_000_000, 10_000_000]

// Returns the number that begins at `at`, and where it ends, if it has from 1 to 15 digits.
pub inline fn read_number(text: [u8], at: Size) -> (Int, Size)? {
  require at + lookahead <= text.size

  first = text.load_le64(at) ^ (each_byte * '0')
  first_count = digit_count(first)
  if first_count == 0 { return none }
  if first_count < 8 { return (value_of(first, first_count), at + first_count) }

  second = text.load_le64(at + 8) ^ (each_byte * '0')
  second_count = digit_count(second)
  if second_count == 0 { return (value_of(first, 8), at + 8) }
  if second_count == 8 { return none }
  value = value_of(first, 8) * powers_of_ten[second_count] + value_of(second, second_count)
  (value, at + 8 + second_count)
}

// How many of the word's low bytes in a row are under 10. Adding 118 sets the top bit of any other,
// and a carry can only come out of a byte that has already ended the run.
fn digit_count(word: u64) -> Int {
  claim 0 <= result <= 8 and every k in 0..8 {
    if k <= result { (byte_of(word, k) < 10) == (k < result) }
  } by bits

  (((word +% each_byte * 118) | word) & (each_byte * 128)).trailing_zeros() / 8
}

spec fn byte_of(word: u64, at: Int) -> u64 {
  require 0 <= at < 8

  (word >> (8 * at)) & 0xff
}

// The number in the word's low bytes, read a digit at a time.
spec fn plain_value(word: u64, count: Int) -> Int {
  require count <= 8
  decreases count

  if count <= 0 {
    0
  } else {
    10 * plain_value(word, count - 1) + Int(byte_of(word, count - 1))
  }
}

// Shifts in leading zeros, and then joins neighbors: digits to pairs, to fours and to all eight.
fn value_of(word: u64, count: Int) -> Int {
  require 1 <= count <= 8
  claim if every k in 0..8 {
    if k < count { byte_of(word, k) < 10 }
  } {
    result == plain_value(word, count)
  }

  digits = word <<% (64 - 8 * count)
  pairs = ((digits *% (1 + (10 << 8))) >> 8) & 0x00ff_00ff_00ff_00ff
  fours = ((pairs *% (1 + (100 << 16))) >> 16) & 0x0000_ffff_0000_ffff
  Int((fours *% (1 + (10_000 << 32))) >> 32)
}

test "every length is read, whatever byte ends it" {
  for digits in ["98765432109876543", "99999999999999999", "00000000000000001"] {
    for count in 0..=16 {
      for ending in (List.filled_by(256, byte => u8(byte))).filter(byte => not byte.is_digit()) {
        text = concat(["x", digits[..count], [ending], "7".repeat(lookahead)])
        expected = if count <= 15 { digits[..count].parse_digits(10) } else { none }
        expect read_number(text, 1) == expected.map(value => (value, Size(1 + count)))
      }
    }
  }
}

test "any number reads back" (number: u64, shift: u8) {
  value = Int((number >> (shift % 64)) % 1_000_000_000_000_000)
  expect read_number("{value}" + " ".repeat(lookahead), 0) == (value, "{value}".size)
}
