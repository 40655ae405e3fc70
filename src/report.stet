// Adds up a run's events, and words the result.
import ./completion { ByteCount, Completion, Ending, Loan }
import ./journal { Event }
import ./latencies { Latencies, Summary }
import ./misuse { Misuse }
import ./timeline { Time }

// A level that rises and falls, and the highest that it has been.
data Gauge { level: i128 = 0, peak: i128 = 0 }

fn Gauge.add(edit self, change: Int) {
  @level += change
  @peak = max(@peak, @level)
}

data Tally { bytes: ByteCount = 0, chunks: Int = 0 }

fn Tally.add(edit self, length: Int) {
  @bytes += length
  @chunks += 1
}

data Incidents { count: Int = 0, first_time: Time }

pub type Report {
  end_time: Time = 0,
  bytes: Int = 0,
  buffers_processed: Int = 0,
  request_count: Int = 0,
  endings: Map<Ending, Int> = Map(),
  given_up_count: Int = 0,
  slots_in_use: Gauge = Gauge {},
  buffers_in_use: Gauge = Gauge {},
  slot_waits: Int = 0,
  misuse: Map<Misuse, Incidents> = Map(),
  starved_count: Int = 0,
  arrived: Tally = Tally {},
  dropped: Tally = Tally {},
  drop_counts: List<Int> = [],                   // In chunks, by connection.
  queues: List<Gauge> = [],                      // In bytes, by connection.
  arrival_times: Map<Loan, List<Time>> = Map(),  // Of the chunks in each unprocessed buffer.
  pub readonly latencies: Latencies = Latencies(),

  // A stall lasts from when data finds its group dry until it gets a buffer, or is canceled. It may
  // span several requests, since others can reach a returned buffer first.
  stall_count: Int = 0,
  stalled_since: Map<Int, Time> = Map(),
  total_stall: Time = 0,
  longest_stall: Time = 0,
}

pub fn Report.new() -> Report { Report {} }

pub fn Report.add(edit self, time: Time, event: Event) {
  @end_time = time
  match event {
    :requested(_, _) => @request_count += 1
    :canceled(request) => @end_stall(request.connection)
    :gave_up(connection) => {
      @given_up_count += 1
      @end_stall(connection)
    }
    :queued(connection, length) => {
      @arrived.add(length)
      @change_queue(connection, length)
    }
    :dropped(connection, length) => {
      @arrived.add(length)
      @dropped.add(length)
      @drop_counts.grow_to(connection + 1, 0)
      @drop_counts[connection] += 1
    }
    :posted(completion) => @add_posted(completion)
    :dequeued(loan, arrival) => @arrival_times.get_or_insert(loan, []).push(arrival)
    :joined_slot_line(_) => @slot_waits += 1
    :reaped(_, batch) => @slots_in_use.add(-batch.size)
    :processed(_, loan, length) => {
      arrivals = @arrival_times.swap_remove(loan) else panic("a buffer's bytes came from a queue")
      for arrival in arrivals { @latencies.add(time - arrival) }
      @bytes += length
      @buffers_processed += 1
    }
    :returned(_, _) => @buffers_in_use.add(-1)
    :lost(_, _) => @add_misuse(:leak)  // Its buffer stays in use.
    :refused(kind) => @add_misuse(kind)
  }
}

// Call this when the run is over. A connection that's still stalled then has starved.
pub fn Report.finish(edit self) {
  for connection in @stalled_since.keys() {
    @starved_count += 1
    @end_stall(connection)
  }
}

pub fn Report.has_misuse(self) -> Bool { not @misuse.is_empty() }

fn Report.add_misuse(edit self, kind: Misuse) {
  @misuse.get_or_insert(kind, Incidents { first_time: @end_time }).count += 1
}

fn Report.add_posted(edit self, completion: Completion) {
  connection = completion.request.connection
  @slots_in_use.add(1)
  match completion.outcome {
    :data(_, _, length) => {
      @buffers_in_use.add(1)
      @change_queue(connection, -length)
    }
    :final(ending) => @endings.increment(ending)
  }

  if completion.outcome is :final(:out_of_buffers) {
    @begin_stall(connection)
  } else {
    @end_stall(connection)
  }
}

fn Report.change_queue(edit self, connection: Int, bytes: Int) {
  @queues.grow_to(connection + 1, Gauge {})
  @queues[connection].add(bytes)
}

fn Report.begin_stall(edit self, connection: Int) {
  if @stalled_since.has(connection) { return }
  @stalled_since[connection] = @end_time
  @stall_count += 1
}

fn Report.end_stall(edit self, connection: Int) {
  since = @stalled_since.swap_remove(connection) else return
  @total_stall += @end_time - since
  @longest_stall = max(@longest_stall, @end_time - since)
}

pub fn Report.lines(self) -> List<Text> {
  var rows: List<(Text, Text)> = [
    ("time", "{milliseconds(@end_time)}, simulated"),
    ("received", "{counted(@bytes, "byte")} in {counted(@buffers_processed, "buffer")}"),
    ("throughput", @throughput()),
    ("connections", @connections()),
    ("requests", @requests()),
    ("stalls", @stalls()),
    ("buffers", "at most {@buffers_in_use.peak.text().with_commas()} in use"),
    ("ring", @ring()),
    ("arrived", @arrivals()),
    ("queues", @fullest_queue()),
    ("drops", @drops()),
    ("latency", @latency()),
  ]
  if not @has_misuse() { rows.push(("misuse", "none")) }
  for kind, incidents in @misuse { rows.push(("misuse", incidents.text(kind))) }
  rows.map(((label, value)) => "{label.pad_end(13)}{value}")
}

fn Report.throughput(self) -> Text {
  if @end_time == 0 { return "not measured, since no time passed" }

  // A byte per microsecond is a megabyte per second.
  megabytes = F64(@bytes) / F64(@end_time)
  buffers = Int(i128(@buffers_processed) * 1_000_000 / @end_time)
  "{megabytes.to_fixed(2)} MB/s, {counted(buffers, "buffer")}/s"
}

fn Report.ended(self, ending: Ending) -> Int { @endings.get(ending) else 0 }

fn Report.connections(self) -> Text {
  canceled = @ended(:canceled) + @given_up_count
  text = "{@ended(:closed).with_commas()} closed, {canceled.with_commas()} canceled"
  if @starved_count == 0 { return text }
  "{text}, {@starved_count.with_commas()} starved by the loss of a whole group"
}

fn Report.requests(self) -> Text {
  parts = Ending.all.map(ending => "{@ended(ending).with_commas()} {ending.description}")
  "{@request_count.with_commas()}: {parts.join(", ")}"
}

fn Report.stalls(self) -> Text {
  if @stall_count == 0 { return "none" }
  "{@stall_count.with_commas()}: {milliseconds(@total_stall)} in all, longest {milliseconds(@longest_stall)}"
}

fn Report.ring(self) -> Text {
  "at most {counted(@slots_in_use.peak, "slot")} in use, {counted(@slot_waits, "wait")} for a slot"
}

fn Report.arrivals(self) -> Text {
  "{@arrived.text()}, {counted(@queues.sum(queue => queue.level), "byte")} left queued"
}

fn Report.fullest_queue(self) -> Text {
  connection = @queues.find_max_by(queue => queue.peak) else return "none"
  "at most {counted(@queues[connection].peak, "byte")}, on connection {connection}"
}

fn Report.drops(self) -> Text {
  connection = @drop_counts.find_max_by(count => count) else return "none"
  "{@dropped.text()}, worst {@drop_counts[connection].with_commas()} on connection {connection}"
}

fn Report.latency(self) -> Text {
  Summary { median, p99, longest } = @latencies.summary() else return "none"
  "median {milliseconds(median)}, p99 {milliseconds(p99)}, longest {milliseconds(longest)}"
}

fn Tally.text(self) -> Text { "{counted(@bytes, "byte")} in {counted(@chunks, "chunk")}" }

fn Incidents.text(self, kind: Misuse) -> Text {
  "{kind.description}: {counted(@count, "time")}, first at {milliseconds(@first_time)}"
}

fn counted(count: i128, noun: Str) -> Text {
  "{count.text().with_commas()} {noun}{if count == 1 { "" } else { "s" }}"
}

fn milliseconds(time: Time) -> Text { "{time / 1000}.{Int(time % 1000).zero_pad(3)} ms" }
