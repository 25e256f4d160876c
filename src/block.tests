import ./plain

// Returns how many lines were parsed, after checking that they're what the plain parser finds.
fn parsed_count(text: [u8]) -> Size {
  window = concat(["9".repeat(lead_bytes), text, "9\n".repeat(window_bytes / 2)])
  var scratch = Scratch(), columns = Columns {}, extremes = Extremes { peak_is_from: 0 }
  columns.reserve(1)
  (count, size) =
    parse(window[..window_bytes], text.size, edit scratch, edit columns, 0, edit extremes)

  if count == 0 { return 0 }

  // A line that goes back in time is still parsed, so each is compared by itself.
  start = "0 alloc 2000000000 1000000000\n"
  lines = text[..size - 1].split('\n').list()
  expect lines.size == count
  for at, line in lines {
    (events, bad) = plain.parse(concat([start, line, "\n"]))
    expect bad is none and events.size == 2
    (before, row) = (columns.get(at), columns.get(at + 1))
    expect row.time == events[1].time
    expect row.live - before.live == events[1].usage.live - events[0].usage.live
    expect row.objects - before.objects == events[1].usage.objects - events[0].usage.objects
    expect row.allocated - before.allocated == events[1].usage.allocated - events[0].usage.allocated
  }

  var expected = Extremes { peak_is_from: 0 }
  expected.include(columns, 0, count)
  expect Extremes { ..extremes, peak_is_from: 0 } == expected
  expect columns.lives[..=count].find(expected.highest_live) is some(at)
    and at >= extremes.peak_is_from
  count
}

test "usual blocks are taken, with times and numbers of every length that they may have" {
  ending = each("\n", "\r\n")
  for time_digits in 1..=15 {
    time = "123456789012345"[..time_digits]
    var text = ""
    for bytes in 1..=8 {
      for objects in 0..=7 {
        change = ("98765432"[..bytes] + " " + "1234567"[..objects]).trim_end()
        text.add(
          "{time} {if (bytes + objects) % 3 == 0 { "free" } else { "alloc" }} {change}{ending}"
        )
      }
    }

    expect parsed_count(text + text[..100]) == 64
  }
}

test "a block is refused or read rightly, whichever byte of a line is changed, dropped or added" {
  (time, ending) = each(("123", "\n"), ("12345678", "\r\n"), ("1234567890", "\n"))
  line = concat([time, each(" alloc 12345678 25", " free 4096", " free 7 1"), ending])
  usual = "{time} alloc 5 1{ending}"
  (before, after) = (usual.repeat(each(0, 9)), usual.repeat(16))
  for at in 0..line.size {
    _ = parsed_count(concat([before, line[..at], line[at + 1..], after]))
    for byte in concat(["09 \n\r\t!/:?@acfp", [0, 0x10, 0x19, 0x7f, 0xa0, 0xb0, 0xff]]) {
      _ = parsed_count(concat([before, line[..at], [byte], line[at + 1..], after]))
      _ = parsed_count(concat([before, line[..at], [byte], line[at..], after]))
    }
  }
}

test "numbers that are too long are left to the scalar parser, and so are times near the limit" {
  line =
    each("1 alloc 123456789", "1 alloc 123456789 1", "1 alloc 1 12345678", "281474976710657 free 1")
  expect parsed_count("{line}\n".repeat(16)) == 0
}

test "the text may be full of the shortest lines, or of blank ones" {
  expect parsed_count("0 free 0\n".repeat(max_text_bytes / 9)) == max_text_bytes / 9 / 16 * 16
  expect parsed_count("\n".repeat(max_text_bytes)) == 0
  expect parsed_count("0 free \n".repeat(max_text_bytes / 8)) == 0
}

test "the blocks before one that's refused are kept" {
  expect parsed_count(
    "1 alloc 1\n".repeat(500) + "\n".repeat(each(1, 20)) + "1 alloc 1\n".repeat(500)
  ) == 64 + 128 + 256
}
