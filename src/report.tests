import ./collector { Usage }
import ./settings { first_pinned }
import ./stepping
import ./trace { Event }

// On a machine of 1,000 bytes, with reserves of 10, vendor grows to 290 bytes and then web to 600.
fn verdict_with_pin(pin: Memory) -> Text {
  var replay = Replay(1000, first_pinned([10, 10], pin), chosen: 2.0, start: 0)
  stepping.play(edit replay, 0, Event { time: 1, usage: Usage { live: 290, allocated: 290 } })
  stepping.play(edit replay, 1, Event { time: 2, usage: Usage { live: 600, allocated: 600 } })
  shortfall = replay.balancing.shortfall else return "none"
  shortfall_section(replay, shortfall, advice.profiles(replay), ["vendor", "web"])
}

test "a pin may be anything from its heap's minimum to all that the others leave" {
  expect verdict_with_pin(each(300, 390)) == "none"
}

test "a heap that outgrows its pin is told what pin would do" {
  expect verdict_with_pin(299) == """
    SHORTFALL of 1 B at time 1 (00:00:00.001 in)
    When vendor next needed room, its minimum didn't fit its pin, so balancing stopped there.
      heap     live  reserve  minimum    pin
      vendor  290 B     10 B    300 B  299 B
      web       0 B     10 B     10 B      -
    With vendor pinned at 300 B, the whole trace would fit.

    """
}

test "a pin that leaves the others too little counts in the memory that would do" {
  expect verdict_with_pin(391) == """
    SHORTFALL of 1 B at time 2 (00:00:00.002 in)
    When web next needed room, the minimums didn't fit beside the pins, so balancing stopped there.
      heap     live  reserve  minimum    pin
      vendor  290 B     10 B    300 B  391 B
      web     600 B     10 B    610 B      -
    With 1 B more memory, the whole trace would fit.

    """
}

test "a pin that's larger than the machine is a shortfall at the start" {
  expect verdict_with_pin(1001) == """
    SHORTFALL of 11 B at time 0 (00:00:00.000 in)
    The reserves and pins alone don't fit, so balancing stopped there.
      heap    live  reserve  minimum     pin
      vendor   0 B     10 B     10 B  1001 B
      web      0 B     10 B     10 B       -
    With 611 B more memory, the whole trace would fit.

    """
}
