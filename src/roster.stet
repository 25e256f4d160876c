// Decides which cores take turns, and in what order.
//
// Every core waits for the one ahead of it, so one that has to share its processor slows them all.
// When turns are being delayed, a core therefore leaves. The others come back one at a time, and
// ever more seldom while that keeps bringing the delays back.

// A core leaves once the delays are this much more than the part of the time that's tolerated.
const most_delay = 2ms
const time_per_tolerated_delay = 4

// No delay, and no time between two turns, counts for more than this. So one long pause of the
// whole machine doesn't make a core leave, and doesn't excuse the delays before it either.
const longest_step = 1ms

// If a core has to leave this soon after one came back, there was no processor for that one.
const trial = 20ms

const least_pause = 4ms
const most_pause = 256ms
const pause_growth = 4

// Turns are numbered from 0, and a core holds one of them until it leaves.
pub port type Roster {
  next_turn: Int = 0,
  first_judged_turn: Int = 0,  // the earlier ones were given out before a core last left
  delay: Duration = 0ms,
  delay_as_of: MonotonicTime,
  pause: Duration = least_pause,
  next_return: MonotonicTime,
  is_on_trial: Bool = false,  // until `next_return`
  is_ended: Bool = false,
}

pub fn Roster.new(now: MonotonicTime) -> Roster { Roster { delay_as_of: now, next_return: now } }

pub fn Roster.join(edit self) -> Int {
  @next_turn += 1
  @next_turn - 1
}

// Takes a core's turn and the delay that it has caused since its last, and gives it its next turn.
// Returns none if it has to leave.
pub fn Roster.renew(edit self, turn: Int, delay: Duration, now: MonotonicTime) -> Int? {
  // A core only leaves if another has a later turn, so the work never stops.
  claim result is not none or turn + 1 < @next_turn

  if turn >= @first_judged_turn {
    tolerated = min(now - @delay_as_of, longest_step) / time_per_tolerated_delay
    @delay = max(@delay + min(delay, longest_step) - tolerated, 0ms)
    @delay_as_of = now
  }

  if @delay <= most_delay { return @join() }
  @delay = 0ms
  if turn + 1 >= @next_turn { return @join() }

  has_failed_trial = @is_on_trial and now < @next_return
  if has_failed_trial {
    @pause = min(@pause * pause_growth, most_pause)
  } else if @is_on_trial {
    @pause = least_pause
  }

  (@first_judged_turn, @next_return, @is_on_trial) = (@next_turn, now + @pause, false)
  none
}

pub type Return = turn(Int) | wait(Duration)

// Gives a core that has left a turn, or says how long it should wait before it asks again.
pub fn Roster.rejoin(edit self, now: MonotonicTime) -> Return {
  if now < @next_return { return :wait(@next_return - now) }
  (@next_return, @is_on_trial) = (now + trial, true)
  :turn(@join())
}

// Says that the last job has been lined up.
pub fn Roster.end(edit self) { @is_ended = true }

pub fn Roster.has_ended(self) -> Bool { @is_ended }
