// heap-budget --memory SIZE TRACE...
import cli
import io
import system
import ./feed { BadTrace }
import ./feeds { Feeds, Sizes }
import ./fixed { Multiple }
import ./input { Input }
import ./replay { Replay }
import ./report
import ./session { Crew }
import ./settings { Settings }
import ./units { Memory }

const exit_shortfall = 1
const exit_bad_input = 2
const exit_output_lost = 3

// Replays allocation traces, dividing one machine's memory among their heaps by a square-root rule.
// Exits with 1 if the heaps' minimums don't fit at some moment, in the machine or in their pins.
data Options {
  memory: SizeOption,  // what all the heaps may use together, such as 8G
  reserve: SizeOption = SizeOption { bytes: 16 * units.mebibyte },  // for a trace that sets none
  pins: List<PinOption>,  // keep the limit of the heap that the report calls NAME at SIZE
  multiple: Multiple = 2.0,  // the fixed multiple of live size to compare with
  moves: Bool,  // list every change of a limit, ahead of the report
  traces: TraceFiles,  // one file for each service
}

Options is cli.Cli {
  memory as "-m --memory SIZE",
  reserve as "--reserve SIZE",
  pins as "--pin NAME=SIZE",
  multiple as "--multiple N",
  traces as "TRACE"
}

type TraceFiles = List<cli.File> where it.size > 0

data SizeOption { bytes: Memory }

SizeOption is Shown {
  fn text(self) -> Text { units.exact_size(@bytes) }
}

SizeOption is FromText {
  misfit = "must be a size up to 256T, such as 512M or 1.5G"
  fn read(text: Str) -> SizeOption? { SizeOption { bytes: try units.parse_size(text) } }
}

data PinOption { name: Text, size: Memory }

PinOption is Shown {
  fn text(self) -> Text { "{@name}={units.exact_size(@size)}" }
}

PinOption is FromText {
  misfit = "must be a heap's name, then = and a size up to 256T, such as web=512M"

  fn read(text: Str) -> PinOption? {
    (name, size) = text.cut_last('=')
    if name.is_empty() { return none }
    PinOption { name, size: try units.parse_size(try size) }
  }
}

type BadPin { message: Text }
type OutputLost { message: Text }

fn add_pin(edit settings: [Settings], pin: PinOption, names: [Text]) {
  // The heap with that name gets the pin, and nothing else changes.
  claim if succeeds {
    every heap, before in old settings {
      settings[heap]
        == if names.find(pin.name) == heap { Settings { ..before, pin: pin.size } } else { before }
    }
  }

  heap = names.find(pin.name) else fail BadPin { message: "--pin: no heap is named {pin.name}" }
  if settings[heap].pin is not none { fail BadPin { message: "--pin: {pin.name} is pinned twice" } }
  settings[heap].pin = pin.size
}

fn run(options: Options) -> u8 {
  inputs = options.traces.map(file => Input.open(file.text(), file.path()))
  sizes = Sizes {}
  feeds = Feeds.open(inputs, sizes)
  names = copy feeds.names
  var settings = feeds.settings(default_reserve: options.reserve.bytes)
  for pin in options.pins { add_pin(edit settings, pin, names) }

  start = Replay(options.memory.bytes, settings, options.multiple, feeds.start())
  if options.moves {
    print(report.moves_heading + report.move_lines(start.balancing, names))
  }

  crew = Crew.for_inputs(inputs, sizes.job)
  (replay, traces) = session.play(inputs, feeds, start, crew, moved => {
    if options.moves { print(report.move_lines(moved, names)) }
  })

  if options.moves { print("\n") }
  print(report.report(replay, traces))
  if replay.balancing.shortfall is none { 0 } else { exit_shortfall }
}

fn print(text: Str) {
  io.with_stdout(add => add(text)) catch e { fail OutputLost { message: "{e}" } }
}

fn report_error(exit_code: u8, message: Str) -> u8 {
  io.report(exit_code, "heap-budget: {system.unquoted_line(message)}")
}

fn main() -> u8 {
  options = cli.read<Options>("heap-budget") catch e { return cli.report(e) }
  run(options) catch e {
    match e {
      BadTrace(bad) => report_error(exit_bad_input, bad.message)
      BadPin(bad) => report_error(exit_bad_input, bad.message)
      io.Error(error) => report_error(exit_bad_input, "{error}")
      OutputLost(lost) => report_error(exit_output_lost, "the output is incomplete: {lost.message}")
    }
  }
}
