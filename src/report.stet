// Adds up a run's events, and words the result.
import ./completion { Completion, Ending }
import ./journal { Event }
import ./misuse { Misuse }
import ./timeline { Time }
import ./totals/counters { Gauge, Tally }
import ./totals/latencies { Latencies, Summary }
import ./totals/queues { QueueTotals }
import ./totals/stalls { StallTotals }

data Incidents { count: Int = 0, first_time: Time }

pub type Report {
  end_time: Time = 0,
  received: Tally = Tally {},  // It counts buffers, once they're processed.
  request_count: Int = 0,
  endings: Map<Ending, Int> = Map(),
  given_up_count: Int = 0,
  stalls: StallTotals = StallTotals(),
  buffers_in_use: Gauge = Gauge {},
  slots_in_use: Gauge = Gauge {},
  slot_waits: Int = 0,
  queues: QueueTotals = QueueTotals(),
  pub readonly latencies: Latencies = Latencies(),
  misuse: Map<Misuse, Incidents> = Map(),
}

pub fn Report.new() -> Report { Report {} }

pub fn Report.add(edit self, time: Time, event: Event) {
  @end_time = time
  match event {
    :requested(_, _) => @request_count += 1
    :canceled(request) => @stalls.end(request.connection, time)
    :gave_up(connection) => {
      @given_up_count += 1
      @stalls.end(connection, time)
    }
    :queued(connection, length) => @queues.add_queued(connection, length)
    :dropped(connection, length) => @queues.add_dropped(connection, length)
    :posted(completion) => @add_posted(time, completion)
    :dequeued(loan, arrival) => @latencies.begin(loan, arrival)
    :joined_slot_line(_) => @slot_waits += 1
    :reaped(_, batch) => @slots_in_use.add(-batch.size)
    :processed(_, loan, length) => {
      @latencies.end(loan, time)
      @received.add(length)
    }
    :returned(_, _) => @buffers_in_use.add(-1)
    :lost(_, _) => @add_misuse(time, :leak)  // Its buffer stays in use.
    :refused(kind) => @add_misuse(time, kind)
  }
}

fn Report.add_posted(edit self, time: Time, completion: Completion) {
  connection = completion.request.connection
  @slots_in_use.add(1)
  match completion.outcome {
    :data(_, _, length) => {
      @buffers_in_use.add(1)
      @queues.add_posted(connection, length)
    }
    :final(ending) => @endings.increment(ending)
  }

  if completion.outcome is :final(:out_of_buffers) {
    @stalls.begin(connection, time)
  } else {
    @stalls.end(connection, time)
  }
}

fn Report.add_misuse(edit self, time: Time, kind: Misuse) {
  @misuse.get_or_insert(kind, Incidents { first_time: time }).count += 1
}

// Call this when the run is over.
pub fn Report.finish(edit self) { @stalls.finish(@end_time) }

pub fn Report.has_misuse(self) -> Bool { not @misuse.is_empty() }

fn Report.ended(self, ending: Ending) -> Int { @endings.get(ending) else 0 }

pub fn Report.lines(self) -> List<Text> {
  var rows: List<(Text, Text)> = [
    ("time", "{milliseconds(@end_time)}, simulated"),
    ("received", bytes_in(@received, "buffer")),
    ("throughput", throughput(@received, @end_time)),
    ("connections", @connections()),
    ("requests", @requests()),
    ("stalls", stall_times(@stalls)),
    ("buffers", "at most {@buffers_in_use.peak.text().with_commas()} in use"),
    ("ring", @ring()),
    ("arrived", arrived(@queues)),
    ("queues", fullest_queue(@queues)),
    ("drops", drops(@queues)),
    ("latency", latency(@latencies)),
  ]
  if not @has_misuse() { rows.push(("misuse", "none")) }
  for kind, incidents in @misuse { rows.push(("misuse", misuse_count(kind, incidents))) }
  rows.map(((label, value)) => "{label.pad_end(13)}{value}")
}

fn throughput(received: Tally, time: Time) -> Text {
  if time == 0 { return "not measured, since no time passed" }

  // A byte per microsecond is a megabyte per second.
  megabytes = F64(received.bytes) / F64(time)
  buffers = i128(received.count) * 1_000_000 / time
  "{megabytes.to_fixed(2)} MB/s, {counted(buffers, "buffer")}/s"
}

fn Report.connections(self) -> Text {
  canceled = @ended(:canceled) + @given_up_count
  text = "{@ended(:closed).with_commas()} closed, {canceled.with_commas()} canceled"
  if @stalls.starved_count == 0 { return text }
  "{text}, {@stalls.starved_count.with_commas()} starved by the loss of a whole group"
}

fn Report.requests(self) -> Text {
  parts = Ending.all.map(ending => "{@ended(ending).with_commas()} {ending.description}")
  "{@request_count.with_commas()}: {parts.join(", ")}"
}

fn stall_times(totals: StallTotals) -> Text {
  if totals.count == 0 { return "none" }
  "{totals.count.with_commas()}: {milliseconds(totals.total)} in all, "
    + "longest {milliseconds(totals.longest)}"
}

fn Report.ring(self) -> Text {
  "at most {counted(@slots_in_use.peak, "slot")} in use, {counted(@slot_waits, "wait")} for a slot"
}

fn arrived(totals: QueueTotals) -> Text {
  "{bytes_in(totals.arrived, "chunk")}, {counted(totals.left_queued(), "byte")} left queued"
}

fn fullest_queue(totals: QueueTotals) -> Text {
  (bytes, connection) = totals.fullest() else return "none"
  "at most {counted(bytes, "byte")}, on connection {connection}"
}

fn drops(totals: QueueTotals) -> Text {
  (chunks, connection) = totals.worst_drops() else return "none"
  "{bytes_in(totals.dropped, "chunk")}, worst {chunks.with_commas()} on connection {connection}"
}

fn latency(all: Latencies) -> Text {
  Summary { median, p99, longest } = all.summary() else return "none"
  "median {milliseconds(median)}, p99 {milliseconds(p99)}, longest {milliseconds(longest)}"
}

fn misuse_count(kind: Misuse, incidents: Incidents) -> Text {
  "{kind.description}: {counted(incidents.count, "time")}, "
    + "first at {milliseconds(incidents.first_time)}"
}

fn bytes_in(tally: Tally, noun: Str) -> Text {
  "{counted(tally.bytes, "byte")} in {counted(tally.count, noun)}"
}

fn counted(count: i128, noun: Str) -> Text {
  "{count.text().with_commas()} {noun}{if count == 1 { "" } else { "s" }}"
}

fn milliseconds(time: Time) -> Text { "{time / 1000}.{Int(time % 1000).zero_pad(3)} ms" }
