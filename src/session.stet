// Runs the replay on several cores.
//
// Each core reads and parses a job by itself, and then plays it in four stages. A stage's state is
// passed around the cores in a ring, so that it sees the jobs in order. The events never leave the
// cache of the core that parsed them, and only those small states travel. On a busy machine, the
// roster takes cores out of the ring.
import cores
import serving
import tasks
import ./balancing { Balancing }
import ./course { Course }
import ./feeds { Feeds, Sequel, TraceFacts }
import ./fixed { Rivals }
import ./input { Input }
import ./job { Job }
import ./relay { Baton, Bell, in_turn }
import ./replay { Replay }
import ./roster { Roster }

// With more than this, the cores would only wait longer for their turns.
const most_cores = 8

// The looks take about half a millisecond. In a virtual machine, one core that sleeps can make the
// next wait long enough to sleep too, and so on, so fewer made the demo's day three times slower.
pub data Crew { core_count: Size, looks_before_sleep: Size = 100_000 }

locked port Turns = Roster
locked port ReadingStage = Baton<Feeds>
locked port CourseStage = Baton<Course>
locked port RivalsStage = Baton<Rivals>
locked port BalancingStage = Baton<Balancing>

type Stage = reading | course | rivals | balancing

const bell_counters = serving.Counters.new(Stage.all.size * relay.counter_spacing)

type Bells { by_stage: List<Bell> }

fn Bells.new(looks_before_sleep: Size) -> Bells {
  Bells { by_stage: Stage.all.map(stage => Bell(bell_counters, Int(stage), looks_before_sleep)) }
}

fn Bells.of(self, stage: Stage) -> read Bell { @by_stage[Int(stage)] }

// A core is only worth starting if it will get a few jobs. A stream may be of any length.
pub fn Crew.for_inputs(inputs: [Input], job_bytes: Size) -> Crew {
  bytes_per_core = 2 * job_bytes
  enough = most_cores * bytes_per_core
  busy_cores = inputs.sum(input => min(input.size else enough, enough)) / bytes_per_core
  Crew { core_count: max(1, min(busy_cores, min(cores.count(), most_cores))) }
}

// Plays all the events, and calls `on_handover` after each handover, in order but on any core.
pub fn play<E: Copy>(
  inputs: [Input],
  take feeds: Feeds,
  take replay: Replay,
  crew: Crew,
  on_handover: concurrent fn(Balancing) fails E,
) -> (Replay, List<TraceFacts>) {
  job_bytes = feeds.sizes.job
  bells = Bells(crew.looks_before_sleep)
  ending = tasks.Notify.new()
  with Turns = Roster(Clock.monotonic()),
      ReadingStage = Baton.new(feeds),
      CourseStage = Baton.new(take replay.course),
      RivalsStage = Baton.new(take replay.rivals),
      BalancingStage = Baton.new(take replay.balancing) {
    cores.each(crew.core_count, _ => {
      work(inputs, bells, ending, Job(inputs.size, job_bytes), on_handover)
    })

    finished = Replay {
      course: CourseStage.finish(),
      rivals: RivalsStage.finish(),
      balancing: BalancingStage.finish(),
    }

    (finished, ReadingStage.finish().facts())
  }
}

// A core's first job is empty, and so is its first after a rest. It stops early if another core has
// failed, or has had the last job.
fn work<E>(
  inputs: [Input],
  bells: Bells,
  ending: tasks.Notify,
  take job: Job,
  on_handover: fn(Balancing) fails E,
) {
  var turn = Turns.join(), delay = 0ms
  loop {
    last_delay = replace(edit delay, 0ms)
    outcome = in_turn(ReadingStage, bells.of(:reading), turn, edit delay, (edit feeds) => {
      line_up(edit feeds, inputs, edit job, turn, last_delay)
    })

    some(some((sequel, next_turn))) = outcome else return
    if sequel is not :more { ending.wake_all() }

    // The windows are made between turns, so that no other core waits for that.
    windows = job.windows()
    stretch = in_turn(
      CourseStage,
      bells.of(:course),
      turn,
      edit delay,
      (edit course) => course.play(windows),
    ) else return
    _ = in_turn(
      RivalsStage,
      bells.of(:rivals),
      turn,
      edit delay,
      (edit rivals) => rivals.play(stretch),
    ) else return
    _ = in_turn(
      BalancingStage,
      bells.of(:balancing),
      turn,
      edit delay,
      (edit balancing) => balancing.play(stretch, on_handover),
    ) else return

    match sequel {
      :more => job.parse(inputs)
      :end => return
      :bad_line(bad) => fail bad
    }

    if next_turn is none { delay = 0ms }
    turn = next_turn else (rest(ending) else return)
  }
}

// Also plans the core's next job, if it gets another turn. Doing both in this stage keeps the jobs
// in the order of their turns. Returns none if an earlier job was the last.
fn line_up(
  edit feeds: Feeds,
  inputs: [Input],
  edit job: Job,
  turn: Int,
  delay: Duration,
) -> (Sequel, Int?)? {
  if Turns.has_ended() { return none }
  sequel = feeds.line_up(inputs, edit job)
  if sequel is not :more {
    Turns.end()
    return (sequel, none)
  }

  next_turn = Turns.renew(turn, delay, Clock.monotonic())
  if next_turn is not none { feeds.plan(inputs, edit job) }
  (sequel, next_turn)
}

// Sleeps until the core gets a turn again. Returns none if the replay ends first.
fn rest(ending: tasks.Notify) -> Int? {
  loop {
    match Turns.rejoin(Clock.monotonic()) {
      :turn(turn) => return turn
      :wait(time) => if ending.wait_until(time, () => Turns.has_ended()) or tasks.is_canceled() {
        return none
      }
    }
  }
}
