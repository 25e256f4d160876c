test "sizes are in powers of 1,024" {
  expect parse_size("4096") == 4096
  expect parse_size("64M") == 64 << 20
  expect parse_size("1.5GiB") == 3 << 29
  expect parse_size("256T") == max_bytes
  expect parse_size(each("", "-1", "lots", "257T", "99999999999999999999")) is none
}

test "an exact size reads back the same" (count: Memory, shift: u8) {
  bytes = count >> (shift % 32) << (shift % 32)
  expect parse_size(exact_size(bytes)) == bytes
}

expect exact_size(3 << 29) == "1536M" and exact_size(2048) == "2K" and exact_size(1025) == "1025"

expect rough_size(1023) == "1023 B" and rough_size(1536) == "1.5 KiB"
expect rough_size(mebibyte - 1) == "1.0 MiB" and rough_size(max_bytes) == "256.0 TiB"

expect clock_text(0) == "00:00:00.000" and clock_text(93_784_005) == "26:03:04.005"
expect work_text(1_234_600_000) == "1.235 s"
