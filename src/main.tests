// Tests of the command as a whole, and the helpers for those in cases/, which has a file for each
// topic. Each test writes out its options, in the order of --help. The outputs that are written out
// come from tickets, or were worked out by hand.
import server/scenarios { CommandResult, run_command }
import ./audits/figures
import ./draws { Draw, Trouble }

with scenarios

// Runs the real main on a machine of its own.
pub fn ringsim(arguments: Str) -> CommandResult {
  var outcome: CommandResult? = none
  scenarios.run(main, autostart: false, () => { outcome = run_command(arguments) })
  outcome else panic("a scene runs to its end")
}

pub fn printed(report: Str, exit_code: Int = 0) -> CommandResult {
  CommandResult { exit_code, stdout: "{report}\n" }
}

// Chunks arrive at 10, 20 and 30, and the last is processed by 35.
test "a consumer that keeps up needs one request and one buffer" {
  arguments =
    "--connections 1 --chunks 3 --chunk-size 100 --gap 10us --consumers 1 --work 5us --jitter 0"
  expect ringsim(arguments) == printed("""
    time         0.035 ms, simulated
    received     300 bytes in 3 buffers
    throughput   8.57 MB/s, 85,714 buffers/s
    connections  1 closed, 0 canceled
    requests     1: 1 closed, 0 out of buffers, 0 canceled
    stalls       none
    buffers      at most 1 in use
    ring         at most 2 slots in use, 0 waits for a slot
    arrived      300 bytes in 3 chunks, 0 bytes left queued
    queues       at most 100 bytes, on connection 0
    drops        none
    latency      median 0.005 ms, p99 0.005 ms, longest 0.005 ms
    misuse       none
    """)
}

test "a large chunk is split, and a run may take no time" {
  arguments = "--connections 1 --chunks 3 --chunk-size 100 --gap 10us --buffer-size 40 "
    + "--consumers 1 --jitter 0"
  expect ringsim(arguments).stdout.contains("300 bytes in 9 buffers")
  expect ringsim("--chunks 0").stdout.contains("throughput   not measured")
}

// This one wasn't worked out by hand. It holds the defaults, the dice and the order of ties steady.
test "a run with jitter gives the same report in every release" {
  arguments = "--buffers 4"
  expect ringsim(arguments) == printed("""
    time         50.707 ms, simulated
    received     4,116,827 bytes in 4,000 buffers
    throughput   81.19 MB/s, 78,884 buffers/s
    connections  4 closed, 0 canceled
    requests     460: 4 closed, 456 out of buffers, 0 canceled
    stalls       454: 13.281 ms in all, longest 0.065 ms
    buffers      at most 4 in use
    ring         at most 4 slots in use, 0 waits for a slot
    arrived      4,116,827 bytes in 4,000 chunks, 0 bytes left queued
    queues       at most 2,894 bytes, on connection 2
    drops        none
    latency      median 0.034 ms, p99 0.091 ms, longest 0.130 ms
    misuse       none
    """)
}

test "an option that's given twice has its last value" {
  expect ringsim("--chunks 3 --chunks 2") == ringsim("--chunks 2")
}

test "a value out of range is refused, by its option's name" {
  (option, value) = each(
    ("--ring", "3"),
    ("--ring", "12"),
    ("--ring", "65536"),
    ("--buffers", "65537"),
    ("--consumers", "0"),
    ("--connections", "9223372036854775807"),
    ("--batch", "9223372036854775807"),
    ("--chunk-size", "0"),
    ("--chunks", "-1"),
    ("--gap", "-1ms"),
    ("--queue", "0"),
    ("--jitter", "100"),
    ("--misuse", "other"),
    ("--misuse-every", "0"),
  )

  outcome = ringsim("{option}={value}")
  expect outcome.exit_code == 2 and outcome.stdout == "" and outcome.stderr.contains(option)
}

shared type Recorder { events: List<(Time, Event)> = [] }

Recorder is Journal {
  fn add(edit self, time: Time, event: Event) { @events.push((time, event)) }
}

fn command_line(chosen: Options) -> Text {
  var words: List<Text> = [
    "--connections {chosen.connections} --chunks {chosen.chunks} --chunk-size {chosen.chunk_size}",
    "--gap {chosen.gap.micros()}us --jitter {chosen.jitter} --seed={chosen.seed}",
    "--groups {chosen.groups} --buffers {chosen.buffers} --buffer-size {chosen.buffer_size}",
    "--ring {chosen.ring} --ring-start {chosen.ring_start} --batch {chosen.batch}",
    "--consumers {chosen.consumers} --work {chosen.work.micros()}us",
    "--misuse-every {chosen.misuse_every}",
  ]
  for kind in chosen.misuse { words.push("--misuse {kind.name.replace("_", "-")}") }
  if chosen.coalesce { words.push("--coalesce") }
  if chosen.queue is some(limit) { words.push("--queue {limit}") }
  if chosen.cancel_at is some(delay) { words.push("--cancel-at {delay.micros()}us") }
  words.join(" ")
}

test "any command prints its run's figures, and exits with 1 just if there was misuse" (
  draw: Draw,
  trouble: Trouble,
) {
  chosen = trouble.added_to(draw.options())
  var recorder = Recorder {}
  with Journal = edit recorder { simulation.run(chosen) }

  report = figures.report_lines(chosen, recorder.events).join("\n")
  has_misuse = recorder.events.any(((_, event)) => figures.misuse_in(event) is not none)
  expect ringsim(command_line(chosen)) == printed(report, if has_misuse { 1 } else { 0 })
}
