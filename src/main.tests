// Runs the real main on a simulated machine. The tests here are about its options and its output
// stream. Those on every other subject are in command/, and share these helpers.
import server/scenarios { CommandResult, run_command, start_command, write_file }
import ./audit

// api keeps 1,000 bytes alive and churns through more. cache grows from 2,000 bytes to 5,000.
pub const api = """
  reserve 100
  1000 alloc 1000 10
  2000 alloc 900
  2000 free 900
  3000 alloc 900
  3000 free 900
  4000 alloc 900
  4000 free 900
  5000 alloc 900
  5000 free 900

  """

const cache = """
  name cache
  reserve 200
  1500 alloc 2000
  3000 alloc 1000
  6000 alloc 2000

  """

pub fn with_tool(scene: fn()) {
  scenarios.run(main, autostart: false, files: [("logs/api.trace", api), ("b", cache)], scene)
}

pub fn refused(message: Str) -> CommandResult {
  CommandResult { exit_code: 2, stderr: "heap-budget: {message}\n" }
}

// Keeps some MiB alive, and ten times allocates some more and frees it 50 ms later.
fn churning_trace(kept: Int, objects: Int, start: Int, churned: Int) -> Text {
  var text = "0 alloc {kept << 20} {objects}\n"
  for time in start..start + 1000 by 100 {
    text.add("{time} alloc {churned << 20} 100\n{time + 50} free {churned << 20} 100\n")
  }

  text
}

pub fn write_churning_traces() {
  write_file("web.trace", churning_trace(kept: 40, objects: 1000, start: 100, churned: 60))
  write_file("api.trace", churning_trace(kept: 100, objects: 5000, start: 120, churned: 20))
  write_file(
    "svc.trace",
    "name billing\n" + churning_trace(kept: 120, objects: 2000, start: 140, churned: 30),
  )
}

pub fn run_case(case: audit.Case) -> CommandResult {
  names = List.filled_by(case.reserves.size, heap => "{heap}")
  for heap, name in names { write_file(name, case.trace(heap)) }
  pins = case.pins.map((heap, size) => "--pin {heap}={size} ").join("")
  run_command("-m {case.machine} --moves {pins}{names.join(" ")}")
}

pub fn run_audited(case: audit.Case) -> audit.Verdict {
  result = run_case(case)
  case.check(result.exit_code, result.stdout)
}

test "the default reserve is 16M" with scenarios {
  with_tool(() => {
    write_file("plain", "0 alloc 1\n")
    expect run_command("-m 15M plain").stdout.contains(
      "SHORTFALL of 1.0 MiB (1,048,576 bytes) at time 0 (00:00:00.000 in)\nThe reserves alone"
    )
  })
}

test "bad options are refused" with scenarios {
  with_tool(() => {
    result = run_command(
      each("b", "-m 1G", "-m lots b", "-m 257T b", "-m 1G --reserve=-1 b", "-m 1G --multiple 0.9 b")
    )
    expect result.exit_code == 2 and result.stdout == ""
  })
}

test "a reader that goes away ends the tool with 141" with scenarios {
  with_tool(() => {
    process = start_command("-m 1G b")
    process.close_output()
    expect process.wait_for_exit(1m) == 141
  })
}
