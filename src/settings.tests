// Settings for heaps that have only a reserve.
pub fn with_reserves(reserves: [Memory]) -> List<Settings> {
  reserves.map(reserve => Settings { reserve })
}

pub fn first_pinned(reserves: [Memory], pin: Memory?) -> List<Settings> {
  var settings = with_reserves(reserves)
  settings[0].pin = pin
  settings
}

test "only a pinned heap can overflow" {
  pinned = Settings { reserve: 10, pin: 100 }
  expect pinned.overflow(90) == 0 and pinned.overflow(91) == 1
  expect Settings { reserve: 10 }.overflow(91) == 0
}
