// Words a run's totals as the lines of its report.
import ./completion { Ending }
import ./misuse { Misuse }
import ./timeline { Time }
import ./totals { Incidents, Totals }
import ./totals/counters { Tally }
import ./totals/latencies { Latencies, Summary }
import ./totals/queues { QueueTotals }
import ./totals/stalls { StallTotals }

pub fn lines(totals: Totals) -> List<Text> {
  var rows: List<(Text, Text)> = [
    ("time", "{milliseconds(totals.end_time)}, simulated"),
    ("received", bytes_in(totals.received, "buffer")),
    ("throughput", throughput(totals.received, totals.end_time)),
    ("connections", connections(totals)),
    ("requests", requests(totals)),
    ("stalls", stall_times(totals.stalls)),
    ("buffers", "at most {totals.buffers_in_use.peak.text().with_commas()} in use"),
    ("ring", ring(totals)),
    ("arrived", arrived(totals.queues)),
    ("queues", fullest_queue(totals.queues)),
    ("drops", drops(totals.queues)),
    ("latency", latency(totals.latencies)),
  ]
  if not totals.has_misuse() { rows.push(("misuse", "none")) }
  for kind, incidents in totals.misuse { rows.push(("misuse", misuse_count(kind, incidents))) }
  rows.map(((label, value)) => "{label.pad_end(13)}{value}")
}

fn throughput(received: Tally, time: Time) -> Text {
  if time == 0 { return "not measured, since no time passed" }

  // A byte per microsecond is a megabyte per second.
  megabytes = F64(received.bytes) / F64(time)
  buffers = i128(received.count) * 1_000_000 / time
  "{megabytes.to_fixed(2)} MB/s, {counted(buffers, "buffer")}/s"
}

fn connections(totals: Totals) -> Text {
  canceled = totals.ended(:canceled) + totals.given_up_count
  text = "{totals.ended(:closed).with_commas()} closed, {canceled.with_commas()} canceled"
  if totals.stalls.starved_count == 0 { return text }
  "{text}, {totals.stalls.starved_count.with_commas()} starved by the loss of a whole group"
}

fn requests(totals: Totals) -> Text {
  parts = Ending.all.map(ending => "{totals.ended(ending).with_commas()} {ending.description}")
  "{totals.request_count.with_commas()}: {parts.join(", ")}"
}

fn stall_times(stalls: StallTotals) -> Text {
  if stalls.count == 0 { return "none" }
  "{stalls.count.with_commas()}: {milliseconds(stalls.total)} in all, "
    + "longest {milliseconds(stalls.longest)}"
}

fn ring(totals: Totals) -> Text {
  "at most {counted(totals.slots_in_use.peak, "slot")} in use, "
    + "{counted(totals.slot_waits, "wait")} for a slot"
}

fn arrived(queues: QueueTotals) -> Text {
  "{bytes_in(queues.arrived, "chunk")}, {counted(queues.left_queued(), "byte")} left queued"
}

fn fullest_queue(queues: QueueTotals) -> Text {
  (bytes, connection) = queues.fullest() else return "none"
  "at most {counted(bytes, "byte")}, on connection {connection}"
}

fn drops(queues: QueueTotals) -> Text {
  (chunks, connection) = queues.worst_drops() else return "none"
  "{bytes_in(queues.dropped, "chunk")}, worst {chunks.with_commas()} on connection {connection}"
}

fn latency(latencies: Latencies) -> Text {
  Summary { median, p99, longest } = latencies.summary() else return "none"
  "median {milliseconds(median)}, p99 {milliseconds(p99)}, longest {milliseconds(longest)}"
}

fn misuse_count(kind: Misuse, incidents: Incidents) -> Text {
  "{kind.description}: {counted(incidents.count, "time")}, "
    + "first at {milliseconds(incidents.first_time)}"
}

fn bytes_in(tally: Tally, noun: Str) -> Text {
  "{counted(tally.bytes, "byte")} in {counted(tally.count, noun)}"
}

fn counted(count: i128, noun: Str) -> Text {
  "{count.text().with_commas()} {noun}{if count == 1 { "" } else { "s" }}"
}

fn milliseconds(time: Time) -> Text { "{time / 1000}.{Int(time % 1000).zero_pad(3)} ms" }
