// Runs the replay on several cores.
//
// Each core reads and parses a job by itself, and then plays it in four stages. A stage's state is
// passed around the cores in a ring, so that it sees the jobs in order. The events never leave the
// cache of the core that parsed them, and only those small states travel.
import cores
import ./balancing { Balancing }
import ./course { Course }
import ./feeds { Feeds, Sequel }
import ./fixed { Rivals }
import ./input { Input }
import ./job { Job }
import ./relay { Baton, Bell, in_turn }
import ./replay { Replay }

// With more than this, the cores would only wait longer for their turns.
const most_cores = 8

// The looks take about half a millisecond. Fewer would suit a machine that's busy with other work.
// But in a virtual machine, one core that sleeps can make the next wait long enough to sleep too,
// and so on, which made the demo's day three times slower.
pub data Crew { core_count: Size, looks_before_sleep: Size = 100_000 }

data Reading { feeds: Feeds, has_ended: Bool = false }

locked port ReadingStage = Baton<Reading>
locked port CourseStage = Baton<Course>
locked port RivalsStage = Baton<Rivals>
locked port BalancingStage = Baton<Balancing>

// A core is only worth starting if it will get a few jobs. A stream may be of any length.
pub fn Crew.for_inputs(inputs: [Input], job_bytes: Size) -> Crew {
  bytes_per_core = 2 * job_bytes
  enough = most_cores * bytes_per_core
  busy_cores = inputs.sum(input => min(input.size else enough, enough)) / bytes_per_core
  Crew { core_count: max(1, min(busy_cores, min(cores.count(), most_cores))) }
}

// Plays all the events, and calls `on_handover` after each handover, in order but on any core.
pub fn play<E: Copy>(
  inputs: [Input],
  take feeds: Feeds,
  take replay: Replay,
  crew: Crew,
  on_handover: concurrent fn(Balancing) fails E,
) -> Replay {
  job_bytes = feeds.sizes.job
  bells = List.filled_by(4, stage => Bell(stage, crew.looks_before_sleep))
  with ReadingStage = Baton.new(Reading { feeds }),
      CourseStage = Baton.new(take replay.course),
      RivalsStage = Baton.new(take replay.rivals),
      BalancingStage = Baton.new(take replay.balancing) {
    cores.each(crew.core_count, core => {
      work(inputs, bells, Job(inputs.size, job_bytes), core, crew.core_count, on_handover)
    })

    Replay {
      course: CourseStage.finish(),
      rivals: RivalsStage.finish(),
      balancing: BalancingStage.finish(),
    }
  }
}

// A core's first job is empty. It stops early if another core has failed, or has had the last job.
fn work<E>(
  inputs: [Input],
  bells: [Bell],
  take job: Job,
  core: Int,
  core_count: Size,
  on_handover: fn(Balancing) fails E,
) {
  var turn = core
  loop {
    outcome =
      in_turn(ReadingStage, bells[0], turn, (edit reading) => reading.line_up(inputs, edit job))
    some(some(sequel)) = outcome else return

    // The windows are made between turns, so that no other core waits for that.
    windows = job.windows()
    stretch =
      in_turn(CourseStage, bells[1], turn, (edit course) => course.play(windows)) else return
    _ = in_turn(RivalsStage, bells[2], turn, (edit rivals) => rivals.play(stretch)) else return
    _ = in_turn(
      BalancingStage,
      bells[3],
      turn,
      (edit balancing) => balancing.play(stretch, on_handover),
    ) else return

    match sequel {
      :more => job.parse(inputs)
      :end => return
      :bad_line(bad) => fail bad
    }

    turn += core_count
  }
}

// Also plans the core's next job. Returns none if an earlier job was the last.
fn Reading.line_up(edit self, inputs: [Input], edit job: Job) -> Sequel? {
  if @has_ended { return none }
  sequel = @feeds.line_up(inputs, edit job)
  @has_ended = sequel is not :more
  if not @has_ended { @feeds.plan(inputs, edit job) }
  sequel
}
