// Runs the replay on several cores.
//
// Each core reads and parses a job by itself. The cores then take turns, in a ring, to hold the
// Session, play their own job's events and plan their next. So the events never leave the cache of
// the core that parsed them, and only the replay's small state travels.
import cores
import net { ProcessCounters }
import serving
import tasks
import ./feeds { Feeds }
import ./input { Input }
import ./job { Job }
import ./replay { Replay }

// With more than this, the cores would only wait longer for their turns.
const most_cores = 8

// A turn usually comes sooner than a sleeping core could be woken, so a core first looks for it a
// number of times.
pub data Crew { core_count: Size, looks_before_sleep: Size = 100_000 }

pub data Session { feeds: Feeds, replay: Replay, has_ended: Bool = false }

const counters = serving.Counters.new(1)
const turns_ended = counters.id(0)
const turn_ended = tasks.Notify.new()

// Holds the session between turns.
locked port Table = Baton

port type Baton { session: Box<Session>?, turn: Int = 0 }

pub fn Baton.pick_up(edit self, turn: Int) -> Box<Session>? {
  if turn == @turn { @session.take() } else { none }
}

pub fn Baton.put_down(edit self, take session: Box<Session>) {
  @session = session
  @turn += 1
}

// A core is only worth starting if it will get a few jobs. A stream may be of any length.
pub fn Crew.for_inputs(inputs: [Input], job_bytes: Size) -> Crew {
  bytes_per_core = 2 * job_bytes
  enough = most_cores * bytes_per_core
  busy_cores = inputs.sum(input => min(input.size else enough, enough)) / bytes_per_core
  Crew { core_count: max(1, min(busy_cores, min(cores.count(), most_cores))) }
}

// Plays all the events, and calls `on_handover` after each handover, on any core.
pub fn play<E: Copy>(
  inputs: [Input],
  take session: Session,
  crew: Crew,
  on_handover: concurrent fn(Replay) fails E,
) -> Replay {
  first_turn = ProcessCounters.count(turns_ended)
  with Table = Baton { session: Box.of(session), turn: first_turn } {
    cores.each(crew.core_count, core => work(inputs, first_turn + core, crew, on_handover))
    (Table.pick_up(ProcessCounters.count(turns_ended)) else panic("every core puts it down")).replay
  }
}

fn work<E>(inputs: [Input], first_turn: Int, crew: Crew, on_handover: fn(Replay) fails E) {
  var job = Job(inputs.size), turn = first_turn
  loop {
    var held = wait_for(turn, crew.looks_before_sleep) else return
    edit session = held.value
    if not session.has_ended {
      edit replay = session.replay
      session.has_ended =
        not session.feeds.play(inputs, edit job, windows => replay.play(windows, on_handover))
      session.feeds.plan(inputs, edit job)
    }

    has_ended = session.has_ended
    Table.put_down(held)
    _ = ProcessCounters.take(turns_ended, 1, Int.max_value())
    ProcessCounters.keep(turns_ended, 1)
    turn_ended.wake_all()
    if has_ended { return }

    job.parse(inputs)
    turn += crew.core_count
  }
}

// Returns none if another core has failed.
fn wait_for(turn: Int, looks_before_sleep: Size) -> Box<Session>? {
  for _ in 0..looks_before_sleep {
    if ProcessCounters.count(turns_ended) == turn { return Table.pick_up(turn) }
  }

  :ok(session) = take turn_ended.wait_for_item(() => Table.pick_up(turn)) else return none
  session
}
