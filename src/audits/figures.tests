// Works out the report that a run should have. It looks over the whole run for each figure, and
// shares no code with the program, which keeps running totals.
import ../completion { Completion, Ending, Loan }
import ../journal { Event }
import ../misuse { Misuse }
import ../options { Options }
import ../timeline { Time }
import ./cancel
import ./queues

pub fn report_lines(options: Options, events: [(Time, Event)]) -> List<Text> {
  (end, _) = events.last() else panic("every run posts a request")
  posted = events.filter_map(((_, event)) => if event is :posted(it) { it } else { none })
  lengths = posted.filter_map(it => if it.outcome is :data(_, _, length) { length } else { none })
  closed = count_ended(posted, :closed)
  unclosed_count = options.connections - closed
  was_canceled = cancel.has_come(options, end)  // A cancel after the end of the run is no cancel.
  stalls_end = min(end, cancel.time(options) else end)
  waits = events.count(((_, event)) => event is :joined_slot_line(_))
  arrived = events.filter_map(((time, event)) => queues.arrival_in(time, event)?.length)
  left = List
    .filled_by(
      options.connections,
      connection => events.sum(((_, it)) => bytes_queued(it, connection)),
    )
    .sum()

  lines: List<Text> = [
    "time         {in_ms(end)}, simulated",
    "received     {with_noun(lengths.sum(), "byte")} in {with_noun(lengths.size, "buffer")}",
    "throughput   {throughput(lengths, Int(end))}",
    "connections  {closed.with_commas()} closed, {unclosed(unclosed_count, was_canceled)}",
    "requests     {requests(posted)}",
    "stalls       {stalls(stall_lengths(events, stalls_end))}",
    "buffers      at most {peak(events, buffers_taken).with_commas()} in use",
    "ring         at most {with_noun(peak(events, slots_taken), "slot")} in use, "
      + "{with_noun(waits, "wait")} for a slot",
    "arrived      {in_chunks(arrived)}, {with_noun(left, "byte")} left queued",
    "queues       {fullest_queue(options, events)}",
    "drops        {drops(options, events)}",
    "latency      {latency(latencies(events))}",
  ]
  lines + misuse_lines(events)
}

fn throughput(lengths: [Int], micros: Int) -> Text {
  if micros == 0 { return "not measured, since no time passed" }
  megabytes = F64(lengths.sum()) / F64(micros)
  "{megabytes.to_fixed(2)} MB/s, {with_noun(lengths.size * 1_000_000 / micros, "buffer")}/s"
}

// A connection that didn't close was canceled, if there was a cancel, and otherwise it starved.
fn unclosed(count: Int, was_canceled: Bool) -> Text {
  if was_canceled or count == 0 { return "{count.with_commas()} canceled" }
  "0 canceled, {count.with_commas()} starved by the loss of a whole group"
}

// Every request has one final completion, so this counts those.
fn requests(posted: [Completion]) -> Text {
  "{posted.count(it => it.is_final()).with_commas()}: "
    + "{count_ended(posted, :closed).with_commas()} closed, "
    + "{count_ended(posted, :out_of_buffers).with_commas()} out of buffers, "
    + "{count_ended(posted, :canceled).with_commas()} canceled"
}

fn count_ended(posted: [Completion], ending: Ending) -> Int {
  posted.count(it => it.outcome == :final(ending))
}

// How long each stall lasted: until its data got a buffer, or else until `end`.
fn stall_lengths(events: [(Time, Event)], end: Time) -> List<Time> {
  var since = Map<Int, Time>(), lengths = List<Time>()
  for (time, event) in events {
    :posted(Completion { request, outcome, dropped: _ }) = event else continue
    if outcome is :final(:out_of_buffers) { _ = since.get_or_insert(request.connection, time) }
    if outcome is :data(_, _, _) and since.swap_remove(request.connection) is some(start) {
      lengths.push(time - start)
    }
  }

  lengths + since.values().map(start => end - start)
}

fn stalls(lengths: [Time]) -> Text {
  longest = lengths.max() else return "none"
  "{lengths.size.with_commas()}: {in_ms(lengths.sum())} in all, longest {in_ms(longest)}"
}

fn peak(events: [(Time, Event)], change: fn(Event) -> Int) -> Int {
  var level = 0, highest = 0
  for (_, event) in events {
    level += change(event)
    highest = max(highest, level)
  }

  highest
}

// A lost buffer stays in use.
fn buffers_taken(event: Event) -> Int {
  match event {
    :posted(completion) if not completion.is_final() => 1
    :returned(_, _) => -1
    else => 0
  }
}

fn slots_taken(event: Event) -> Int {
  match event {
    :posted(_) => 1
    :reaped(_, batch) => -batch.size
    else => 0
  }
}

fn bytes_queued(event: Event, connection: Int) -> Int {
  match event {
    :queued(owner, length) if owner == connection => length
    :posted(it) if it.request.connection == connection and it.outcome is :data(_, _, length) =>
      -length
    else => 0
  }
}

// The most that each connection's queue held.
pub fn queue_peaks(options: Options, events: [(Time, Event)]) -> List<Int> {
  List.filled_by(
    options.connections,
    connection => peak(events, it => bytes_queued(it, connection)),
  )
}

fn fullest_queue(options: Options, events: [(Time, Event)]) -> Text {
  (most, connection) = first_highest(queue_peaks(options, events))
  if most == 0 {
    "none"
  } else {
    "at most {with_noun(most, "byte")}, on connection {connection}"
  }
}

// The lengths of the chunks that the connection dropped.
pub fn dropped_by(events: [(Time, Event)], connection: Int) -> List<Int> {
  events.filter_map(((_, event)) => match event {
    :dropped(owner, length) if owner == connection => length
    else => none
  })
}

fn drops(options: Options, events: [(Time, Event)]) -> Text {
  dropped = List.filled_by(options.connections, connection => dropped_by(events, connection))
  (worst, connection) = first_highest(dropped.map(lengths => lengths.size))
  if worst == 0 { return "none" }
  "{in_chunks(dropped.flat_map(it => it))}, worst {worst.with_commas()} on connection {connection}"
}

// The highest count, and the first connection that has it.
fn first_highest(counts: [Int]) -> (Int, Int) {
  highest = counts.max() else panic("every run has a connection")
  (highest, counts.find(highest) else panic("the highest is among them"))
}

// Chunks may arrive together, so they're told apart by the indexes of their events.
data Origin { index: Int, arrival: Time }

// It follows each byte from its chunk, through its queue, to its buffer. A processed buffer has a
// latency for each chunk that any of its bytes came from.
pub fn latencies(events: [(Time, Event)]) -> List<Time> {
  var queued = Map<Int, Deque<Origin>>(), held = Map<Loan, Set<Origin>>(), found = List<Time>()
  for index, (time, event) in events {
    if event is :queued(connection, length) {
      edit queue = queued.get_or_insert(connection, Deque())
      for _ in 0..length { queue.push_back(Origin { index, arrival: time }) }
    } else if event is :posted(it) and it.outcome is :data(loan, _, length) {
      edit queue = queued.get(it.request.connection) else panic("data is queued first")
      origins = List.filled_by(length, _ => queue.pop_front() else panic("data is queued first"))
      held[loan] = Set.of(origins)
    } else if event is :processed(_, loan, _) {
      origins = held.get(loan) else panic("data is posted first")
      for origin in origins { found.push(time - origin.arrival) }
    }
  }

  found
}

fn latency(times: [Time]) -> Text {
  longest = times.max() else return "none"
  "median {in_ms(percentile(times, 50))}, p99 {in_ms(percentile(times, 99))}, "
    + "longest {in_ms(longest)}"
}

fn percentile(times: [Time], percent: Int) -> Time {
  times.sorted()[(times.size * percent).ceil_div(100) - 1]
}

fn in_chunks(lengths: [Int]) -> Text {
  "{with_noun(lengths.sum(), "byte")} in {with_noun(lengths.size, "chunk")}"
}

pub fn misuse_in(event: Event) -> Misuse? {
  match event {
    :lost(_, _) => :leak
    :refused(kind) => kind
    else => none
  }
}

// A line for each kind, in the order that they first happened.
fn misuse_lines(events: [(Time, Event)]) -> List<Text> {
  kinds = events.filter_map(((_, event)) => misuse_in(event))
  if kinds.is_empty() { return ["misuse       none"] }
  Set.of(kinds).keys().map(kind => {
    times = events.filter(((_, event)) => misuse_in(event) == kind).map(((time, _)) => time)
    "misuse       {kind.description}: {with_noun(times.size, "time")}, first at {in_ms(times[0])}"
  })
}

fn with_noun(count: Int, noun: Str) -> Text { count.with_noun(noun, "{noun}s") }

fn in_ms(time: Time) -> Text { "{(F64(Int(time)) / 1000.0).to_fixed(3)} ms" }
