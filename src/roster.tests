import ./roster { Roster }

type CoreCount = Int where 1 <= it <= 8

// Cores that take their turns in order, 100 µs apart. Those that have left ask to come back each
// time.
type Ring {
  roster: Roster,
  now: MonotonicTime,
  turns: List<Int>,
  core_count: Size,
  played: Int = 0,
}

fn Ring.new(core_count: Size) -> Ring {
  now = Clock.monotonic()
  var roster = Roster(now)
  turns = List.filled_by(core_count, _ => roster.join())
  Ring { roster, now, turns, core_count }
}

fn Ring.play_turn(edit self, delay: Duration) {
  turn = @turns.remove(0)
  expect turn == @played
  @played += 1
  @now += 100us + delay
  if @roster.renew(turn, delay, @now) is some(next) { @turns.push(next) }
  if @turns.size < @core_count and @roster.rejoin(@now) is :turn(next) { @turns.push(next) }
}

// Plays for this long, and returns the percentage of the time that each number of cores was in the
// ring. With more cores than processors, each turn waits a while for its core.
fn Ring.play_for(edit self, time: Duration, processors: Size) -> List<Int> {
  var times = List.filled(@core_count + 1, 0ms)
  end = @now + time
  while @now < end {
    (count, start) = (@turns.size, @now)
    @play_turn(if count > processors { 3ms } else { 0ms })
    times[count] += @now - start
  }

  times.map(part => part * 100 / time)
}

test "whatever the delays, every turn is held by one core, in order" (
  core_count: CoreCount,
  delays: List<u8>,
) {
  var ring = Ring(core_count)
  for delay in delays.repeat(10) {
    ring.play_turn(50us * Int(delay))
    expect 1 <= ring.turns.size <= core_count
  }
}

test "short delays and a rare long one make no core leave" {
  var ring = Ring(4)
  for turn in 0..1000 {
    ring.play_turn(if turn % 100 == 0 { 1s } else { 5us })
    expect ring.turns.size == 4
  }
}

test "nearly all the time, there are as many cores as free processors" {
  processors = each(1, 2, 3, 4)
  var ring = Ring(4)
  expect ring.play_for(3s, processors)[processors] >= 90
}

test "the cores come back when the other work ends" {
  var ring = Ring(4)
  _ = ring.play_for(3s, processors: 1)
  _ = ring.play_for(300ms, processors: 4)
  expect ring.turns.size == 4

  // The long wait is then forgotten.
  _ = ring.play_for(50ms, processors: 4)
  while ring.turns.size == 4 { ring.play_turn(3ms) }
  _ = ring.play_for(5ms, processors: 4)
  expect ring.turns.size == 4
}
