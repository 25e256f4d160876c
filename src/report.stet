// Turns a finished replay into the text that the user reads.
import unicode
import ./replay { Replay, Shortfall }
import ./units { Time, rough_size }

pub fn report(replay: Replay, names: [Text]) -> Text {
  var sections: List<Text> = [summary(replay)]
  if replay.shortfall is some(shortfall) {
    sections.push(shortfall_section(replay, shortfall, names))
  }

  sections.join("\n")
}

fn summary(replay: Replay) -> Text {
  """
    Replayed {replay.event_count.with_commas()} events of {replay.services.size.with_noun("heap", "heaps")} over {units.clock_text(replay.now - replay.start)}, on a machine of {rough_size(replay.balancer.ledger.machine)}.
    Live sizes plus reserves peak at {size_in_full(replay.peak_need.bytes)}, at {moment(replay, replay.peak_need.time)}.

    """
}

fn shortfall_section(replay: Replay, shortfall: Shortfall, names: [Text]) -> Text {
  cause = if shortfall.allocating_heap is some(heap) {
    "When {names[heap]} next needed room, the minimums didn't fit"
  } else {
    "The reserves alone don't fit"
  }

  var rows: List<List<Text>> = [["heap", "live", "reserve", "minimum"]]
  for i, live in shortfall.live_sizes {
    reserve = replay.services[i].reserve
    rows.push([names[i], rough_size(live), rough_size(reserve), rough_size(live + reserve)])
  }

  extra = replay.peak_need.bytes - replay.balancer.ledger.machine
  "SHORTFALL of {size_in_full(shortfall.missing)} at {moment(replay, shortfall.time)}\n"
    + "{cause}, so balancing stopped there.\n"
    + columns(rows)
    + "With {size_in_full(extra)} more memory, the whole trace would fit.\n"
}

fn moment(replay: Replay, time: Time) -> Text {
  "time {time} ({units.clock_text(time - replay.start)} in)"
}

fn size_in_full(bytes: i128) -> Text {
  if bytes < units.kibibyte { return rough_size(bytes) }
  "{rough_size(bytes)} ({bytes.text().with_commas()} bytes)"
}

// A table whose first column has names, and whose others have numbers.
fn columns(rows: [List<Text>]) -> Text {
  alignments = List.filled_by(rows[0].size, i => if i == 0 { unicode.Align.left } else { :right })
  unicode.format_table(rows, alignments).lines().map(line => "  {line}\n").join("")
}
