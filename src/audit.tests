// Checks what the command prints against the rules, as a wary user would. It goes by the text of
// the traces and of the output, and imports nothing of the program's.
import random
import ./counters { Sample }

// Adds these bytes to a heap's live size, or takes them off. `traffic` is what counts in its rate.
pub data Line { time: Int, heap: Size, bytes: Int, traffic: Int }

// A heap that has samples has a Line for the first of them, and one for each step.
pub data Case {
  machine: Int,
  reserves: List<Int>,
  lines: List<Line>,
  samples: Map<Int, List<Sample>>,
  pins: Map<Int, Int> = Map(),
}

const most_bytes = 1 << 48
const five_minutes = 300_000

// Times and sizes go from tiny to the largest allowed.
pub fn random_case(seed: u64) -> Case {
  var rng = random.new(seed)
  (heap_count, scale, pace) = (1 + rng.below(4), 1 << rng.below(45), 1 << (4 * rng.below(9)))
  var lives = List.filled(heap_count, 0), lines = List<Line>()
  var time = if rng.below(4) == 0 { (1 << 48) - 200 * pace } else { 0 }
  for at in 0..heap_count + rng.below(150) {
    heap = if at < heap_count { at } else { rng.below(heap_count) }
    time += rng.below(pace + 1)
    bytes = rng.below(3 * scale + 1) - lives[heap]
    lives[heap] += bytes
    lines.push(Line { time, heap, bytes, traffic: max(bytes, 0) })
  }

  case_around(edit rng, heap_count, scale, lines, samples: Map())
}

// The first heap has samples, and so do most others. They may begin in any of a few periods.
pub fn random_sampled_case(seed: u64) -> Case {
  var rng = random.new(seed), lines = List<Line>(), samples = Map<Int, List<Sample>>()
  (heap_count, scale, spread) = (1 + rng.below(4), 1 << rng.below(45), 1 << rng.below(18))
  for heap in 0..heap_count {
    found = counters.random_samples(edit rng, rng.below(spread), scale, longest_gap: 150, most: 8)
      .map(sample => Sample { ..sample, objects: 0 })
    is_sampled = heap == 0 or rng.below(3) > 0
    if is_sampled { samples[heap] = found }

    var live = 0
    for at, step in counters.steps_of(found) {
      bytes = step.live - replace(edit live, step.live)
      traffic = if not is_sampled { max(bytes, 0) } else if at == 0 { 0 } else { step.bytes }
      lines.push(Line { time: step.time, heap, bytes, traffic })
    }
  }

  case_around(edit rng, heap_count, scale, lines, samples)
}

pub fn random_pinned_case(seed: u64) -> Case {
  with_pins(if seed % 2 == 0 { random_case(seed) } else { random_sampled_case(seed) }, seed)
}

// One heap is pinned, and so are some others, at or around the least that would do for them.
pub fn with_pins(unpinned: Case, seed: u64) -> Case {
  var rng = random.new(~seed), case = copy unpinned
  chosen = rng.below(case.reserves.size)
  for heap, peak in case.peak_minimums() {
    if heap != chosen and rng.below(4) > 0 { continue }
    sizes = [peak / 3, peak - 1, peak, peak, peak + 1, peak * 5 / 4, peak * 2, peak * 3]
    case.pins[heap] = sizes[rng.below(sizes.size)].clamp(0, most_bytes)
  }

  case.choose_machine(edit rng)
  case
}

fn case_around(
  edit rng: random.Rng,
  heap_count: Size,
  scale: Int,
  lines: [Line],
  take samples: Map<Int, List<Sample>>,
) -> Case {
  // A heap can only grow into its reserve without filling up if that's large.
  most_reserve = scale << (4 * rng.below(2))
  reserves = List.filled_by(heap_count, _ => Int(rng.below(most_reserve + 1)))
  var case = Case { machine: 0, reserves, lines: as_played(lines), samples }
  case.choose_machine(edit rng)
  case
}

// The machine is at or around one of the sizes at which the verdict changes.
fn Case.choose_machine(edit self, edit rng: random.Rng) {
  (need, peaks) = (@highest_with_pins(), @total_with_pins(@peak_minimums()))
  machines = [need / 5, need * 3 / 4, need - 1, need, peaks - 1, peaks, peaks * 3]
  @machine = machines[rng.below(machines.size)].clamp(0, most_bytes)
}

// The same case, but each trace starts up to ten minutes after the first, and often at about five.
pub fn with_new_starts(original: Case, seed: u64) -> Case {
  var rng = random.new(seed +% 1), case = copy original
  for heap in 0..case.reserves.size {
    start = [0, 0, five_minutes, five_minutes + 1, rng.below(2 * five_minutes)][rng.below(5)]
    shift = start - original.times_of(heap)[0]
    for edit line in case.lines {
      if line.heap == heap { line.time += shift }
    }

    edit samples = case.samples.get(heap) else continue
    for edit sample in samples { sample.time += shift }
  }

  Case { ..case, lines: as_played(case.lines) }
}

fn Case.times_of(self, heap: Size) -> List<Int> {
  @lines.filter(line => line.heap == heap).map(line => line.time)
}

fn as_played(lines: [Line]) -> List<Line> { lines.sorted_by(line => (line.time, line.heap)) }

pub fn Case.trace(self, heap: Size) -> Text {
  var text = "reserve {@reserves[heap]}\n"
  if @samples.get(heap) is some(samples) { return text + counters.text_of(samples) }
  for line in @lines.filter(line => line.heap == heap) {
    text.add("{line.time} {if line.bytes < 0 { "free" } else { "alloc" }} {line.bytes.abs()} 0\n")
  }

  text
}

// Each heap's live size plus its reserve, at the start and after each line.
fn Case.minimums(self) -> List<(Int, List<Int>)> {
  var minimums = copy @reserves, moments: List<(Int, List<Int>)> = [(@lines[0].time, minimums)]
  for line in @lines {
    minimums[line.heap] += line.bytes
    moments.push((line.time, minimums))
  }

  moments
}

fn Case.highest_need(self) -> Int { @minimums().map(moment => moment.1.sum()).max() else 0 }

fn Case.total_with_pins(self, minimums: [Int]) -> Int {
  List.filled_by(minimums.size, heap => @pins.get(heap) else minimums[heap]).sum()
}

fn Case.highest_with_pins(self) -> Int {
  @minimums().map(moment => @total_with_pins(moment.1)).max() else 0
}

// How many bytes have no room, in the machine or in a pin.
fn Case.missing(self, minimums: [Int]) -> Int {
  var bytes = max(@total_with_pins(minimums) - @machine, 0)
  for heap, pin in @pins { bytes += max(minimums[heap] - pin, 0) }
  bytes
}

fn Case.peak_minimums(self) -> List<Int> {
  moments = @minimums()
  List.filled_by(@reserves.size, heap => moments.map(moment => moment.1[heap]).max() else 0)
}

// The same case, but nothing is allocated or freed from the first line that doesn't fit. Samples
// can't be cut like that.
pub fn Case.stopping_before_shortfall(self) -> Case {
  var case = copy self
  at = @minimums().find_where(moment => @missing(moment.1) > 0) else return case
  for edit line in case.lines[max(at - 1, 0)..] { (line.bytes, line.traffic) = (0, 0) }
  case
}

pub type Verdict = shortfall | closing | closing_afresh | steady

// The traces' names have to be their heaps' numbers, and the output has to list the moves.
pub fn Case.check(self, exit_code: Int, output: Str) -> Verdict {
  last_limits = @check_moves(output)
  @check_summary(output)
  @check_caveats(output)
  @check_work_labels(output)
  if @minimums().first_where(moment => @missing(moment.1) > 0) is some((time, minimums)) {
    expect exit_code == 1 and not output.contains("Suggested")
    (amount, moment) = text_after("SHORTFALL of ", output).cut_text(" at time ")
    expect exact_bytes(amount) == @missing(minimums) and moment?.cut(' ').0 == "{time}"
    @check_remedy(output)
    @check_hint(output)

    // Nothing is known to fit past that moment.
    for line in output.lines().filter(each => each.starts_with("Against ")) {
      expect line.contains("OVER the machine") or line.contains("until the shortfall")
    }

    return :shortfall
  }

  expect exit_code == 0 and not output.lower_ascii().contains("shortfall")
  (limits, peaks) = (@suggested_limits(output), @peak_minimums())
  expect limits.sum() <= @machine
  for heap, pin in @pins { expect limits[heap] == pin }
  expect output.contains("safe for the whole trace") == (@total_with_pins(peaks) <= @machine)
  if @total_with_pins(peaks) <= @machine {
    for heap, limit in limits { expect limit >= peaks[heap] }
    peak_lives = List.filled_by(peaks.size, heap => peaks[heap] - @reserves[heap])
    expect_rounded_from(limits, @square_root_limits(peak_lives, since: 0))
    return :steady
  }

  expect exact_bytes(text_after("Limits that never move would need ", output))
    == @total_with_pins(peaks) - @machine
  lives = List.filled_by(limits.size, heap => {
    @lines.sum(line => if line.heap == heap { line.bytes } else { 0 })
  })

  var are_afresh = false
  for heap, limit in limits {
    expect limit >= lives[heap] + @reserves[heap]
    if last_limits[heap] < lives[heap] + @reserves[heap] { are_afresh = true }
  }

  (start, end) = (@lines[0].time, @lines[@lines.size - 1].time)
  exact_limits = if are_afresh {
    @square_root_limits(lives, since: start + ((end - start) / 30_000 - 1) * 30_000)
  } else {
    last_limits.map(each => F64(each))
  }

  expect_rounded_from(limits, exact_limits)
  if are_afresh { :closing_afresh } else { :closing }
}

fn expect_rounded_from(limits: [Int], exact_limits: [F64]) {
  for heap, exact in exact_limits {
    expect 0.989 * exact - 1.0 <= F64(limits[heap]) <= 1.001 * exact
  }
}

// The rule as README.md gives it, for heaps that are collected at these live sizes. It rounds
// nothing, and the program rounds each root, which is at least 1,000, and each share.
fn Case.square_root_limits(self, lives: [Int], since: Int) -> List<F64> {
  roots = List.filled_by(lives.size, heap => {
    recent = @lines.filter(line => line.heap == heap and line.time >= since)
    if @pins.has(heap) { return 0.0 }
    (F64(recent.sum(line => line.traffic)) * F64(1_000_000 + lives[heap] / 4)).sqrt()
  })

  minimums = List.filled_by(lives.size, heap => lives[heap] + @reserves[heap])
  (spare, sharers) = (F64(@machine - @total_with_pins(minimums)), F64(lives.size - @pins.size))
  List.filled_by(lives.size, heap => {
    if @pins.get(heap) is some(pin) { return F64(pin) }
    part = if roots.sum() > 0.0 { roots[heap] / roots.sum() } else { 1.0 / sharers }
    F64(minimums[heap]) + spare * part
  })
}

// The report asks for the least pins and memory with which the whole trace fits.
fn Case.check_remedy(self, output: Str) {
  var mended = copy self, wanted = List<(Text, Int)>()
  for heap, peak in @peak_minimums() {
    if peak <= (@pins.get(heap) else peak) { continue }
    mended.pins[heap] = peak
    wanted.push(("{heap}", peak))
  }

  extra = mended.highest_with_pins() - @machine
  if extra > 0 { wanted.push(("memory", extra)) }

  changes = text_after("With ", output).split_text(" and ").map(change => {
    (name, size) = change.cut_text(" pinned at ")
    if size is some(text) {
      (Text(name), exact_bytes(text))
    } else {
      ("memory", exact_bytes(change))
    }
  })

  expect changes == wanted
}

// Samples count as events, and steps don't. The first of the longest gaps is named.
fn Case.check_summary(self, output: Str) {
  var count = @lines.count(line => not @samples.has(line.heap)), longest = 0, warning: Text? = none
  for heap, samples in @samples {
    count += samples.size
    for at in 1..samples.size {
      gap = samples[at].time - samples[at - 1].time
      if gap <= longest { continue }
      (longest, warning) = (gap, "The longest gap is 00:00:00.{gap.zero_pad(3)}, in {heap}.")
    }
  }

  expect number(text_after("Replayed ", output).cut(' ').0.replace(",", "")) == count
  expect exact_bytes(text_after("Live sizes plus reserves peak at ", output).cut_text(", at ").0)
    == @highest_need()
  expect output.contains(unseen_peaks) == (warning is not none)
  if warning is some(text) { expect text_after(unseen_peaks, output) == text }
}

const unseen_peaks = "Peaks between samples can't be seen. "

// After the lines that `check_summary` knows, the first paragraph has just what's doubtful about
// each trace, whatever the verdict is.
fn Case.check_caveats(self, output: Str) {
  (start, end) = (@lines[0].time, @lines[@lines.size - 1].time)
  var wanted = List<Text>()
  for heap in 0..@reserves.size {
    times = @times_of(heap)
    (late, early) = (times[0] - start, end - times[times.size - 1])
    if late > five_minutes {
      wanted.push(
        "The trace of {heap} starts {clock(late)} late. Until then, its heap counts as empty."
      )
    }

    if early > five_minutes {
      wanted.push(
        "The trace of {heap} ends {clock(early)} early. After that, its heap counts as unchanged."
      )
    }

    falls = counters.fall_times(@samples.get(heap) else continue)
    first = falls.first() else continue
    wanted.push(
      "The counter of {heap} fell {falls.size} time{if falls.size == 1 { "" } else { "s" }}, "
        + "first at time {first} ({clock(first - start)} in). Each fall counts as a restart."
    )
  }

  paragraph = output.split_text("\n\n")[1].lines().map(line => Text(line))
  expect paragraph[2 + output.count(unseen_peaks)..] == wanted
}

fn clock(milliseconds: Int) -> Text {
  parts = [milliseconds / 3_600_000, milliseconds / 60_000 % 60, milliseconds / 1000 % 60]
  "{parts.map(part => part.zero_pad(2)).join(":")}.{(milliseconds % 1000).zero_pad(3)}"
}

// Limits are said to move only if there are two to move memory between, and otherwise none does.
// The work of moving ones is never the last word on limits that are called safe.
fn Case.check_work_labels(self, output: Str) {
  can_move = @reserves.size - @pins.size >= 2
  expect text_after("Collection work, ", output)
    == if output.contains("SHORTFALL") {
      "up to the shortfall"
    } else if can_move {
      "with the limits moving as the trace plays"
    } else {
      "with limits that never move"
    }

  movers = output.cut_text("\n\n").0.lines()[1..].map(line => line.words().last())
  if not can_move {
    expect movers.all(heap => movers.count(each => each == heap) == 1)
  }

  has_note = can_move and output.contains("safe for the whole trace")
  expect output.count(moving_note) == Int(has_note)
  if has_note { expect output.ends_with(".\n{moving_note}\n") }
}

pub const moving_note =
  "That work is for moving limits. To cost the suggested ones, run again with each as a --pin."

// A shortfall gets the hint exactly if the line that didn't fit is larger than its heap's reserve,
// and isn't from a sampled trace.
fn Case.check_hint(self, output: Str) {
  at = @minimums().find_where(moment => @missing(moment.1) > 0) else panic("there's a shortfall")
  has_hint = at > 0
    and @lines[at - 1].bytes > @reserves[@lines[at - 1].heap]
    and not @samples.has(@lines[at - 1].heap)
  expect output.replace(unseen_peaks, "").count("sample") == Int(has_hint)
  if not has_hint { return }

  hint = output.cut_text("would fit.\nThe line that didn't fit allocates ").1
  [amount, unit, ..] =
    (hint else panic("it's out of place")).words().list()[..] else panic("a size has two words")
  power = ["B", "KiB", "MiB", "GiB", "TiB"].find(unit) else panic("it should be a unit")
  exact = F64(@lines[at - 1].bytes) / F64(1024.pow(power))
  expect amount.to_float() is some(printed) and (printed - exact).abs() < 0.0501
}

// The limits fit the machine after every move. Once all that happens at one time is done, each
// covers what's alive in its heap. Returns the last limits.
fn Case.check_moves(self, output: Str) -> List<Int> {
  var limits = List.filled(@reserves.size, 0)
  moves = output.cut_text("\n\n").0.lines()[1..].map(line => line.words().map(word => number(word)))
  var made = 0
  moments = @minimums()
  for at, (time, minimums) in moments {
    if @missing(minimums) > 0 { break }
    while made < moves.size and moves[made][0] <= time {
      [_, limit, total, heap] = moves[made][..] else panic("a move has four numbers")
      if @pins.get(heap) is some(pin) { expect limit == pin and limits[heap] == 0 }
      limits[heap] = limit
      expect limits.sum() == total and total <= @machine and limit >= @reserves[heap]
      made += 1
    }

    for heap, pin in @pins { expect limits[heap] == pin }
    if moments.get(at + 1)?.0 == time { continue }
    for heap, limit in limits { expect limit >= minimums[heap] - @reserves[heap] }
  }

  expect made == moves.size
  limits
}

pub fn Case.suggested_limits(self, output: Str) -> List<Int> {
  table = output.cut_text("Suggested limits").1 else panic("there's no shortfall")
  table.lines()[2..2 + @reserves.size].map(row => {
    size = row.words().last() else panic("a row has a name and a size")
    if size.strip_suffix("M") is some(count) { return number(count) << 20 }
    if size.strip_suffix("K") is some(count) { return number(count) << 10 }
    number(size)
  })
}

fn text_after(start: Str, output: Str) -> Text {
  line = output.lines().first_where(each => each.starts_with(start)) else panic("a line is missing")
  line[start.size..]
}

// Reads "5 B" or "1.0 KiB (1,024 bytes)".
fn exact_bytes(text: Str) -> Int {
  number((text.cut('(').1 else text).cut(' ').0.replace(",", ""))
}

fn number(text: Str) -> Int { text.to_int() else panic("it should be a number") }
