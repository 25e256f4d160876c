// Decides how much of each trace to read next, so that all the pieces end at about the same time.
// Events past the earliest of those ends have to wait, so a bad guess costs time, and nothing else.

// Where the reading of one trace is expected to have got to, and how dense the trace is there.
pub data Outlook { heap: Size, time: F64, bytes_per_millisecond: F64 }
  where bytes_per_millisecond > 0.0

pub data Share { heap: Size, bytes: Size }

// Divides about this many bytes among the traces that are furthest behind, as water would fill
// them. The one that's last always gets some.
pub fn shares(take outlooks: List<Outlook>, bytes: Size, least_bytes: Size) -> List<Share> {
  require 0 < least_bytes <= bytes

  outlooks.sort_by(outlook => outlook.time)
  var level = 0.0, density = 0.0, bytes_left = F64(bytes), count = 0
  for outlook in outlooks {
    needed = (outlook.time - level) * density
    if needed >= bytes_left { break }
    (level, density) = (outlook.time, density + outlook.bytes_per_millisecond)
    bytes_left -= needed
    count += 1
  }

  outlooks[..count].map(outlook => {
    wanted = (level - outlook.time + bytes_left / density) * outlook.bytes_per_millisecond
    Share { heap: outlook.heap, bytes: wanted.to_int_clamped(least_bytes, bytes) }
  })
}

fn bytes_for(traces: [(F64, F64)]) -> List<(Size, Size)> {
  outlooks = List.filled_by(traces.size, heap => {
    Outlook { heap, time: traces[heap].0, bytes_per_millisecond: traces[heap].1 }
  })

  shares(outlooks, 1000, least_bytes: 10).map(share => (share.heap, share.bytes))
}

test "a denser trace gets more, and one that's behind catches up" {
  expect bytes_for([(5.0, 1.0), (5.0, 3.0)]) == [(0, 250), (1, 750)]
  expect bytes_for([(205.0, 1.0), (5.0, 3.0)]) == [(1, 900), (0, 100)]
}

test "a trace that's far ahead gets nothing, and a sparse one gets enough to be worth a read" {
  expect bytes_for([(1e14, 1e6), (0.0, 1.0)]) == [(1, 1000)]
  expect bytes_for([(0.0, 1e-9), (0.0, 1e9)])[0] == (0, 10)
  expect bytes_for([]).is_empty()
}
