import random
import system { FakeDisk }
import ./fake_input { inputs_of }
import ./feed { BadTrace }
import ./feeds { Sizes }
import ./ledger { Move }
import ./plain
import ./random_traces
import ./settings { Settings }
import ./units { Memory, Time }

with Fs, Disk, FileInfo, FileControl = FakeDisk.new()

locked port Moves = MoveLog

port type MoveLog { moves: List<(Time, Move)> }

pub fn MoveLog.add(edit self, take moves: List<(Time, Move)>) { @moves.append(moves) }
pub fn MoveLog.all(self) -> List<(Time, Move)> { @moves }

const small = Sizes { job: 300, least_piece: 20, checked_first: 0 }

// The cores run in a different order each time, and go to sleep almost at once. The simulation also
// wakes them late, as a busy machine does, so they leave the ring and come back.
fn outcome_on_cores(inputs: [Input], machine: Memory, core_count: Size) -> plain.Outcome {
  feeds = Feeds.open(inputs, small)
  start = Replay(machine, feeds.settings(default_reserve: 10), chosen: 2.0, feeds.start())
  with Moves = MoveLog { moves: plain.moves_of(start.balancing) } {
    crew = Crew { core_count, looks_before_sleep: 2 }
    (replay, _) = simulate(only: [], () => {
      play(inputs, feeds, start, crew, moved => Moves.add(plain.moves_of(moved)))
    })

    plain.outcome_of(replay, Moves.all())
  }
}

test "any number of cores get the plain program's answer" (seed: u64) {
  var rng = random.new(seed)
  traces =
    List.filled_by(1 + rng.below(4), _ => random_traces.random_events(edit rng, 0, 100, most: 80))
  texts = traces.map(events => random_traces.text_of(edit rng, events))
  inputs = inputs_of(texts, piped: each<List<Int>>([], [0]))
  machine = 200 << rng.below(5)
  expect outcome_on_cores(inputs, machine, core_count: 1 + rng.below(4))
    == plain.play(machine, List.filled(traces.size, Settings { reserve: 10 }), 2.0, traces)
}

test "any number of cores get the plain program's answer for sampled traces too" (seed: u64) {
  var rng = random.new(seed)
  traces =
    List.filled_by(1 + rng.below(4), _ => random_traces.random_trace(edit rng, 100, most: 80))
  inputs = inputs_of(traces.map(each => each.text), piped: each<List<Int>>([], [0]))
  machine = 200 << rng.below(5)
  settings = traces.map(each => Settings { reserve: 10, initial_live: each.initial_live })
  expect outcome_on_cores(inputs, machine, core_count: 1 + rng.below(4))
    == plain.play(machine, settings, 2.0, traces.map(each => each.events))
}

test "a bad line stops every core" {
  inputs = inputs_of(
    ["1 alloc 1\n".repeat(100) + "wrong\n", "2 alloc 1\n".repeat(500)],
    piped: each<List<Int>>([], [0], [1]),
  )
  expect outcome_on_cores(inputs, 1000, core_count: 3) fails BadTrace { .. }
}

type Lost {}

test "a handover that can't be listed stops every core" {
  inputs = inputs_of([List.filled_by(200, time => "{time} alloc 400\n{time} free 400\n").join("")])
  feeds = Feeds.open(inputs, small)
  start = Replay(1000, feeds.settings(default_reserve: 10), chosen: 2.0, feeds.start())
  expect simulate(only: [], () => {
    play(inputs, feeds, start, Crew { core_count: 3, looks_before_sleep: 2 }, moved => {
      if moved.now > 100 { fail Lost {} }
    })
  }) fails Lost {}
}
