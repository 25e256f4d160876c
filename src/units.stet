// The quantities that the program deals in, and how people read and write them.
import settings

pub const kibibyte = 1 << 10
pub const mebibyte = 1 << 20

// 256 TiB is all that a 64-bit process can usually address.
pub const max_bytes = 1 << 48

pub const max_traffic = 1 << 62

// An amount of memory.
pub type Memory = Int where 0 <= it <= max_bytes

// All the bytes that a service has allocated over some time, which can be far more than fits in it.
pub type Traffic = Int where 0 <= it <= max_traffic

pub const max_time = 1 << 48

// A time in a trace, in milliseconds. The range is enough for Unix time.
pub type Time = Int where 0 <= it <= max_time

// How long one collection takes, in nanoseconds.
pub type Cost = Int where 0 <= it <= 1 << 53

// Reads a size such as 4096, 64M or 1.5G, in powers of 1,024.
pub fn parse_size(text: Str) -> Memory? { Memory.of(try settings.SizeBase.binary.parse_size(text)) }

// Writes a size with nothing rounded off, in a form that `parse_size` reads.
pub fn exact_size(bytes: Memory) -> Text {
  if bytes > 0 and bytes % mebibyte == 0 { return "{bytes / mebibyte}M" }
  if bytes > 0 and bytes % kibibyte == 0 { return "{bytes / kibibyte}K" }
  "{bytes}"
}

pub fn rough_size(bytes: i128) -> Text {
  if bytes < kibibyte { return "{bytes} B" }
  var amount = F64(bytes) / 1024.0
  for unit in ["KiB", "MiB", "GiB"] {
    if amount < 1023.95 { return "{amount.to_fixed(1)} {unit}" }
    amount /= 1024.0
  }

  "{amount.to_fixed(1)} TiB"
}

// Writes milliseconds as hours, minutes and seconds. The hours go on past 24.
pub fn clock_text(milliseconds: Int) -> Text {
  require milliseconds >= 0

  seconds = milliseconds / 1000
  hours_and_minutes = "{(seconds / 3600).zero_pad(2)}:{(seconds / 60 % 60).zero_pad(2)}"
  "{hours_and_minutes}:{(seconds % 60).zero_pad(2)}.{(milliseconds % 1000).zero_pad(3)}"
}

pub fn work_text(nanoseconds: i128) -> Text { "{(F64(nanoseconds) / 1e9).to_fixed(3)} s" }
