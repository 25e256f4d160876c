// The part of the report that sets the balancer's work beside the fixed multiples'.
import ./advice
import ./collector { Collector }
import ./fixed { FixedPolicy }
import ./layout { columns }
import ./replay { Replay }
import ./units { Memory, rough_size, work_text }

const moving_note =
  "That work is for moving limits. To cost the suggested ones, run again with each as a --pin.\n"

pub fn work_section(replay: Replay, names: [Text]) -> Text {
  body = work_and_savings(replay, names)
  if replay.balancing.shortfall is not none {
    return "Collection work, up to the shortfall\n{body}"
  }

  if not can_move_limits(replay) {
    return "Collection work, with limits that never move\n{body}"
  }

  // The saving would otherwise read as that of the limits that are safe for the whole trace.
  note = if advice.suggest(replay) is :steady(_) { moving_note } else { "" }
  "Collection work, with the limits moving as the trace plays\n{body}{note}"
}

// A heap that's the only one unpinned has all that the pins leave, from start to end.
fn can_move_limits(replay: Replay) -> Bool {
  replay.course.settings.count(each => each.pin is none) >= 2
}

// The table, and a line on each fixed multiple in it.
fn work_and_savings(replay: Replay, names: [Text]) -> Text {
  (machine, chosen) = (replay.course.machine, replay.rivals.chosen)
  var shown = replay.rivals.policies.filter(policy => policy.multiple == chosen)
  best = fixed.best_that_fits(replay.rivals.policies, machine)
  if best is some(policy) and policy.multiple != chosen { shown.push(policy) }

  var rows: List<List<Text>> = [["heap", "square root"]]
  for name in names { rows.push([name]) }
  rows.append([["total"], ["collections"]])
  add_column(edit rows, replay.balancing.balancer.collectors)
  for policy in shown {
    rows[0].push(label(policy))
    add_column(edit rows, policy.collectors)
  }

  is_whole_trace = replay.balancing.shortfall is none
  var text = columns(rows)
  work = collector.total_work(replay.balancing.balancer.collectors)
  for policy in shown {
    fit = fit_text(policy, machine, is_best: best?.multiple == policy.multiple, is_whole_trace)
    text.add("Against {label(policy)}, {fit}: {difference(work, policy.work())}.\n")
  }

  if best is none {
    text.add("No fixed multiple that was tried fits this machine.\n")
  }

  text
}

fn add_column(edit rows: [List<Text>], collectors: [Collector]) {
  for i, each in collectors { rows[i + 1].push(work_text(each.work)) }
  rows[collectors.size + 1].push(work_text(collector.total_work(collectors)))
  rows[collectors.size + 2].push(collectors.sum(each => each.collections).with_commas())
}

fn label(policy: FixedPolicy) -> Text { "fixed {policy.multiple.text().without_trailing_zeros()}x" }

fn fit_text(policy: FixedPolicy, machine: Memory, is_best: Bool, is_whole_trace: Bool) -> Text {
  if policy.highest_total > machine {
    return "which goes {rough_size(policy.highest_total - machine)} OVER the machine"
  }

  usage = "which uses up to {rough_size(policy.highest_total)}"
  span = if is_whole_trace { "" } else { " until the shortfall" }
  if is_best { "the best that fits{span}, {usage}" } else { "{usage}{span}" }
}

fn difference(work: i128, baseline: i128) -> Text {
  if work == baseline { return "the same work" }
  if baseline == 0 { return "{work_text(work)} more work" }
  percent = F64((work - baseline).abs()) * 100.0 / F64(baseline)
  direction = if work < baseline { "less" } else { "more" }
  "{percent.to_fixed(1)}% {direction} work"
}

expect difference(75, 100) == "25.0% less work" and difference(300, 100) == "200.0% more work"
expect difference(0, 0) == "the same work" and difference(1_000_000, 0) == "0.001 s more work"
