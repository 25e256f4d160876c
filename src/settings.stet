// What's fixed about a heap before the replay begins.
import ./units { Memory }

pub data Settings {
  reserve: Memory,
  pin: Memory? = none,       // a limit that the user has chosen, and that the balancer may not move
  initial_live: Memory = 0,  // the live bytes at its first sample, or 0 if the trace has no samples
}

// The least of the machine that the heap takes, with this much alive.
pub inline fn Settings.need(self, live: Memory) -> Int { @pin else (live + @reserve) }

// How far this live size plus the reserve is over the pin, if there is one.
pub fn Settings.overflow(self, live: Memory) -> Int {
  claim result == overflow_of(@pin, live + @reserve)

  size = @pin else return 0
  max(live + @reserve - size, 0)
}

pub spec fn overflow_of(pin: Memory?, minimum: Int) -> Int {
  if pin is some(size) and minimum > size { minimum - size } else { 0 }
}

pub fn has_pins(settings: [Settings]) -> Bool { settings.any(each => each.pin is not none) }

pub fn without_pins(settings: [Settings]) -> List<Settings> {
  claim result.size == settings.size
  claim every heap, each in result { each == Settings { ..settings[heap], pin: none } }

  settings.map(each => Settings { ..each, pin: none })
}
