// Whole runs, judged by an auditor that follows their events and knows only the spec's rules.
import sim { always }
import ./audits/consumers
import ./audits/deliveries
import ./audits/figures
import ./audits/queues
import ./completion { Completion, Ending, Loan, RequestId }
import ./draws { Crowd, Draw, Few, Some }
import ./journal { Event, Journal }
import ./latencies { Latencies }
import ./misuse { Misuse }
import ./report { Report }
import ./timeline { Time }

type Holder = ring | consumer(Int) | lost

shared type Auditor {
  options: Options,
  events: List<(Time, Event)> = [],
  groups: Map<RequestId, Int> = Map(),
  endings: Map<RequestId, Ending> = Map(),
  ring: Deque<Completion> = Deque(),
  holders: Map<(Int, Int), Holder> = Map(),    // By group and buffer id.
  bytes_posted: Map<Int, Int> = Map(),         // By connection.
  bytes_told_dropped: Map<Int, i128> = Map(),  // By connection.
  finished: Set<Int> = Set(),                  // The connections that have closed or been canceled.
  returned_ids: Map<Int, List<Int>> = Map(),   // By group, those that haven't been used again.
  bytes_processed: Int = 0,
  has_posted_after_final: Bool = false,
}

Auditor is Journal {
  fn add(edit self, time: Time, event: Event) {
    if @events.last() is some((previous, _)) {
      expect previous <= time

      // Time only passes with a canceled request unanswered if there's no room for its completion.
      if previous < time and @is_canceled_by(previous) and @first_unanswered() is not none {
        expect @ring.size == @options.ring
      }
    }

    @events.push((time, event))
    @check_cancel(time, event)
    match event {
      :requested(request, group) => {
        if @options.cancel_at is some(limit) { expect time <= limit.micros() }
        expect not @finished.has(request.connection)
        @groups[request] = group
      }
      :canceled(request) => {
        expect @options.cancel_at is some(delay) and time == delay.micros()
        expect @groups.has(request) and not @endings.has(request)
      }
      :gave_up(connection) => {
        expect @options.cancel_at is some(delay) and time == delay.micros()
        expect @groups.keys()
          .all(request => request.connection != connection or @endings.has(request))
        expect @finished.add(connection)
      }
      :queued(_, _) | :dropped(_, _) => {}  // The audit of queues follows the arrivals.
      :posted(completion) => @check_posted(completion)
      :dequeued(_, _) => {}       // The audit of the figures works out each latency without this.
      :joined_slot_line(_) => {}  // The audit of deliveries follows the line for a slot.
      :reaped(consumer, batch) => @check_reaped(consumer, batch)
      :processed(consumer, loan, length) => {
        expect @holders.get((loan.group, loan.id)) == :consumer(consumer)
        @bytes_processed += length
      }
      :lost(consumer, loan) => {
        expect @holders.get((loan.group, loan.id)) == :consumer(consumer)
        @holders[(loan.group, loan.id)] = :lost
      }
      :refused(kind) => expect @options.misuse.has(kind)
      :returned(consumer, loan) => {
        expect @holders.swap_remove((loan.group, loan.id)) == :consumer(consumer)
        @returned_ids.get_or_insert(loan.group, []).push(loan.id)
      }
    }
  }
}

fn Auditor.is_canceled_by(self, time: Time) -> Bool {
  @options.cancel_at is some(delay) and delay.micros() <= time
}

fn Auditor.end_time(self) -> Time {
  (time, _) = @events.last() else panic("every run posts a request")
  time
}

// Of the requests that have no final completion yet, the one on the lowest connection.
fn Auditor.first_unanswered(self) -> RequestId? {
  @groups.keys().filter(request => not @endings.has(request)).min_by(request => request.connection)
}

// From the cancel time on, all that's posted or waits for a slot is each request's "canceled", in
// order of connection. None comes before that time.
fn Auditor.check_cancel(self, time: Time, event: Event) {
  is_canceled = @is_canceled_by(time)
  if event is :posted(completion) {
    expect (completion.outcome is :final(:canceled)) == is_canceled
    if is_canceled { expect @first_unanswered() == completion.request }
  }

  if is_canceled and event is :joined_slot_line(connection) {
    expect @first_unanswered()?.connection == connection
    expect @events.count(((at, other)) => other == event and @is_canceled_by(at)) == 1
  }
}

fn Auditor.check_posted(edit self, completion: Completion) {
  Completion { request, outcome, dropped } = completion
  @bytes_told_dropped.get_or_insert(request.connection, 0) += dropped
  if @endings.has(request) { @has_posted_after_final = true }
  @ring.push_back(completion)
  expect @ring.size <= @options.ring

  match outcome {
    :data(loan, offset, length) => {
      expect @groups.get(request) == loan.group and 0 <= loan.id < @options.buffers
      expect not @holders.has((loan.group, loan.id))
      @holders[(loan.group, loan.id)] = :ring
      if @returned_ids.get_or_insert(loan.group, []).pop() is some(latest) {
        expect loan.id == latest
      }

      edit posted = @bytes_posted.get_or_insert(request.connection, 0)
      expect offset == posted + @bytes_told_dropped.get_or_insert(request.connection, 0)
      expect 1 <= length <= @options.buffer_size
      posted += length
    }
    :final(ending) => {
      @endings[request] = ending
      if ending is :out_of_buffers {
        expect @holders.keys().count(key => @groups.get(request) == key.0) == @options.buffers
      } else {
        expect @finished.add(request.connection)
      }
    }
  }
}

fn Auditor.check_reaped(edit self, consumer: Int, batch: [Completion]) {
  expect batch.size == min(@options.batch, @ring.size)
  for completion in batch {
    expect @ring.pop_front() == completion
    if completion.loan() is some(loan) { @holders[(loan.group, loan.id)] = :consumer(consumer) }
  }
}

// Every request has had its final completion, and every completion has been dealt with.
fn Auditor.expect_settled(self) {
  expect @endings.size == @groups.size and @ring.is_empty()
  expect @holders.values().all(holder => holder is :lost and @options.misuse.has(:leak))
  expect @bytes_processed == @bytes_posted.values().sum()
}

// All that was sent, that is, apart from drops that the program was told of.
fn Auditor.expect_all_received(self) {
  for connection in 0..@options.connections {
    sent = queues.chunks_sent(@options, connection).sum(chunk => chunk.length)
    dropped = figures.dropped_by(@events, connection).sum()
    expect (@bytes_posted.get(connection) else 0) == sent - dropped
    expect (@bytes_told_dropped.get(connection) else 0) == dropped
  }

  expect @endings.values().count(ending => ending is :closed) == @options.connections
}

// Each mistake that was asked for is made at its first chance, and then at one in `misuse_every`.
fn Auditor.expect_mistakes_on_schedule(self) {
  for kind in @options.misuse {
    chances = @times_of(event => is_chance(kind, event))
    expect @times_of(event => figures.misuse_in(event) == kind)
      == chances.chunks(@options.misuse_every).map(times => times[0])
  }
}

fn Auditor.times_of(self, is_wanted: fn(Event) -> Bool) -> List<Time> {
  @events.filter(((_, event)) => is_wanted(event)).map(((time, _)) => time)
}

fn is_chance(kind: Misuse, event: Event) -> Bool {
  match kind {
    :leak => event is :processed(_, _, _)
    :double_return | :late_read => event is :returned(_, _)
    :double_post | :unknown_group => event is :requested(_, _)
  }
}

fn report_of(events: [(Time, Event)]) -> Report {
  var report = Report()
  for (time, event) in events { report.add(time, event) }
  report.finish()
  report
}

fn Auditor.expect_reported(self) {
  report = report_of(@events)
  expect report.lines() == figures.report_lines(@options, @events)

  // The report only shows three of the latencies, which could hide one that's missed or repeated.
  var expected = Latencies()
  for latency in figures.latencies(@events) { expected.add(latency) }
  expect report.latencies == expected
}

fn audit(options: Options) -> Auditor {
  var auditor = Auditor { options }
  with Journal = edit auditor {
    always(() => not Journal.has_posted_after_final, () => run(options))
  }

  queues.expect_on_time(options, auditor.events)
  queues.expect_right_drops(options, auditor.events)
  deliveries.expect_on_time(options, auditor.events)
  consumers.expect_on_time(options, auditor.events)
  auditor.expect_mistakes_on_schedule()
  auditor.expect_reported()
  auditor
}

test "any run keeps the rules, and receives all that it doesn't drop" (draw: Draw) {
  auditor = audit(draw.options())
  auditor.expect_settled()
  auditor.expect_all_received()
}

test "a cancel at any time stops every connection, and loses nothing that was posted" (
  draw: Draw,
  at: Some,
) {
  auditor = audit(Options { ..draw.options(), cancel_at: at * 3us })
  auditor.expect_settled()
  expect auditor.finished.size == draw.connections
}

test "whatever the misuse, a connection only starves if its whole group is lost" (
  draw: Draw,
  misuse: List<Misuse>,
  misuse_every: Few,
  at: Some?,
) {
  chosen = Options { ..draw.options(), misuse, misuse_every, cancel_at: at.map(n => n * 3us) }
  auditor = audit(chosen)
  auditor.expect_settled()
  if at is none and not misuse.has(:leak) { auditor.expect_all_received() }

  was_canceled = auditor.is_canceled_by(auditor.end_time())
  for connection in 0..chosen.connections {
    lost_count = auditor.holders.keys().count(key => key.0 == connection % chosen.groups)
    expect auditor.finished.has(connection) or (not was_canceled and lost_count == chosen.buffers)
  }
}

test "misuse that's refused changes nothing else" (
  draw: Draw,
  misuse: List<Misuse>,
  misuse_every: Few,
  at: Some?,
) {
  chosen = Options { ..draw.options(), misuse, misuse_every, cancel_at: at.map(n => n * 3us) }
  expect audit(chosen).events.filter(((_, event)) => event is not :refused(_))
    == audit(Options { ..chosen, misuse: misuse.filter(kind => kind is :leak) }).events
}

test "a cancel changes nothing before its time, and stops all unless it's after the end" (
  draw: Draw,
  misuse: List<Misuse>,
  misuse_every: Few,
  at: Some,
) {
  chosen = Options { ..draw.options(), misuse: each([], misuse), misuse_every }
  whole = audit(chosen)
  end = Int(whole.end_time())
  cancel_time = each(end * at / 8, end, end + 1)
  canceled = audit(Options { ..chosen, cancel_at: cancel_time * 1us })
  expect canceled.events.filter(((time, _)) => time < cancel_time)
    == whole.events.filter(((time, _)) => time < cancel_time)
  if cancel_time > end {
    expect canceled.events == whole.events
  } else {
    expect canceled.finished.size == chosen.connections
  }
}

test "a limit at the unlimited run's peak changes nothing, and any lower one drops something" (
  draw: Draw,
  misuse: List<Misuse>,
  misuse_every: Few,
  at: Some?,
  share: Some,
) {
  chosen = Options { ..draw.unlimited(), misuse, misuse_every, cancel_at: at.map(n => n * 3us) }
  events = audit(chosen).events
  peak = figures.queue_peaks(chosen, events).max() else panic("every run has a connection")
  limit = max(1, each(peak, peak - 1, peak * share / 8))
  limited = audit(Options { ..chosen, queue: limit }).events
  if limit >= peak {
    expect limited == events
  } else {
    expect limited.any(((_, event)) => event is :dropped(_, _))
  }
}

test "coalescing changes nothing until a queue holds parts of two chunks" (
  draw: Draw,
  misuse: List<Misuse>,
  misuse_every: Few,
  at: Some?,
) {
  chosen = Options { ..draw.options(), misuse, misuse_every, cancel_at: at.map(n => n * 3us) }
  events = audit(chosen).events
  other = audit(Options { ..chosen, coalesce: not chosen.coalesce }).events
  if queues.first_backlog(chosen, events) is some(index) {
    expect other.first_items(index + 1) == events[..=index]
  } else {
    expect other == events
  }
}

// The usual draws have buffers about as small as their chunks, and short backlogs.
test "many chunks share a buffer, and none is lost" (draw: Draw, buffer_size: Crowd, room: Some) {
  auditor = audit(Options {
    ..draw.unlimited(),
    chunks: 3 * draw.chunks,
    buffer_size,
    queue: each(none, buffer_size + room),
  })

  auditor.expect_settled()
  auditor.expect_all_received()
}

// How long each chunk took, by connection and then in the order they were sent. Each has to be one
// byte, so that its place in the stream says which chunk it is, and none may be dropped.
fn Auditor.chunk_times(self) -> List<Time> {
  var done_at = Map<Loan, Time>(), done = List.filled(@options.connections, List<Time>())
  for (time, event) in @events {
    if event is :processed(_, loan, _) { done_at[loan] = time }
  }

  for (_, event) in @events {
    if event is :posted(it) and it.outcome is :data(loan, _, length) {
      done[it.request.connection].grow_by(length, done_at.get(loan) else panic("all is processed"))
    }
  }

  var times = List<Time>()
  for connection, ends in done {
    for place, chunk in queues.chunks_sent(@options, connection) {
      times.push(ends[place] - chunk.arrival)
    }
  }

  times
}

// Whatever the rule for latency, it mustn't lead anyone to choose the slower design.
test "a design that's slower for no chunk never reports a higher latency" (
  draw: Draw,
  buffer_size: Crowd,
) {
  chosen = Options { ..draw.unlimited(), chunks: 1 + 2 * draw.chunks, chunk_size: 1, buffer_size }
  designs = [
    chosen,
    Options { ..chosen, buffers: 4 * chosen.buffers },
    Options { ..chosen, consumers: chosen.consumers + 1 },
    Options { ..chosen, buffer_size: 2 },
  ].map(design => {
    var auditor = Auditor { options: design }
    with Journal = edit auditor { run(design) }
    (auditor.chunk_times(), report_of(auditor.events).latencies.summary() else panic("it has data"))
  })

  for (times, summary) in designs {
    for (other_times, other) in designs {
      if (every i in 0..times.size { times[i] <= other_times[i] }) {
        expect summary.median <= other.median
        expect summary.p99 <= other.p99 and summary.longest <= other.longest
      }
    }
  }
}

// It takes long lines, and several reaps in one microsecond, to tell most wrong orders from the
// right one.
test "a crowd takes fair turns" (
  draw: Draw,
  connections: Crowd,
  misuse: List<Misuse>,
  misuse_every: Few,
  at: Some,
) {
  auditor = audit(Options {
    ..draw.options(),
    connections,
    misuse: each([], misuse),
    misuse_every,
    cancel_at: each(none, at * 5us),
  })

  auditor.expect_settled()
}

const crowded = Options {
  connections: 3,
  chunks: 4,
  gap: 5us,
  buffers: 3,
  ring: 2,
  ring_start: 65_533,
  consumers: 2,
}

test "a run is the same in every order of its tasks" with Journal = Auditor { options: crowded } {
  always(() => not Journal.has_posted_after_final, () => simulate(() => run(crowded)))
  expect Journal.events == audit(crowded).events
  expect Journal.endings.values().has(:out_of_buffers)
  expect Journal.events.any(((_, event)) => event is :joined_slot_line(_))
}

test "a cancel gets through a full ring, whenever it comes" {
  auditor = audit(Options { ..crowded, ring: each(1, 2), cancel_at: each(0..200) * 1us })
  auditor.expect_settled()
  expect auditor.finished.size == crowded.connections
}

// Drawn runs are short. In this one the counts pass 1,000, and the times pass a millisecond.
test "a longer run keeps the rules too" {
  auditor = audit(Options {
    connections: 5,
    chunks: 250,
    groups: 2,
    buffers: 3,
    buffer_size: 16,
    chunk_size: 12,
    ring: 4,
    batch: 3,
    cancel_at: each(none, 12ms),
    queue: each(none, 20),
  })

  auditor.expect_settled()
  expect auditor.endings.size > 100
    and auditor.events.count(((_, it)) => it is :processed(_, _, _)) > 1000
}
