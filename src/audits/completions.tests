// Audits the spec's own rules for requests, completions and buffers, and what a cancel does to
// them. It follows a run as its Journal, and keeps the events for the other audits.
import ../completion { Completion, Ending, RequestId }
import ../journal { Event, Journal }
import ../options { Options }
import ../timeline { Time }
import ./cancel
import ./figures
import ./queues

pub type Holder = ring | consumer(Int) | lost

pub shared type Auditor {
  pub readonly events: List<(Time, Event)> = [],
  pub readonly endings: Map<RequestId, Ending> = Map(),
  pub readonly holders: Map<(Int, Int), Holder> = Map(),  // By group and buffer id.
  pub readonly finished: Set<Int> = Set(),  // The connections that have closed or been canceled.
  pub readonly has_posted_after_final: Bool = false,

  options: Options,
  groups: Map<RequestId, Int> = Map(),
  ring: Deque<Completion> = Deque(),
  bytes_posted: Map<Int, Int> = Map(),         // By connection.
  bytes_told_dropped: Map<Int, i128> = Map(),  // By connection.
  returned_ids: Map<Int, List<Int>> = Map(),   // By group, those that haven't been used again.
  bytes_processed: Int = 0,
}

pub fn Auditor.new(options: Options) -> Auditor { Auditor { options } }

pub Auditor is Journal {
  fn add(edit self, time: Time, event: Event) {
    if @events.last() is some((previous, _)) {
      expect previous <= time

      // Time only passes with a canceled request unanswered if there's no room for its completion.
      if previous < time
          and cancel.has_come(@options, previous)
          and @first_unanswered() is not none {
        expect @ring.size == @options.ring
      }
    }

    @events.push((time, event))
    @check_cancel(time, event)
    match event {
      :requested(request, group) => {
        if cancel.time(@options) is some(limit) { expect time <= limit }
        expect not @finished.has(request.connection)
        @groups[request] = group
      }
      :canceled(request) => {
        expect cancel.time(@options) == time
        expect @groups.has(request) and not @endings.has(request)
      }
      :gave_up(connection) => {
        expect cancel.time(@options) == time
        expect @groups.keys()
          .all(request => request.connection != connection or @endings.has(request))
        expect @finished.add(connection)
      }
      :queued(_, _) | :dropped(_, _) => {}  // The audit of queues follows the arrivals.
      :posted(completion) => @check_posted(completion)
      :dequeued(_, _) => {}       // The audit of the figures works out each latency without this.
      :joined_slot_line(_) => {}  // The audit of deliveries follows the line for a slot.
      :reaped(consumer, batch) => @check_reaped(consumer, batch)
      :processed(consumer, loan, length) => {
        expect @holders.get((loan.group, loan.id)) == :consumer(consumer)
        @bytes_processed += length
      }
      :lost(consumer, loan) => {
        expect @holders.get((loan.group, loan.id)) == :consumer(consumer)
        @holders[(loan.group, loan.id)] = :lost
      }
      :refused(kind) => expect @options.misuse.has(kind)
      :returned(consumer, loan) => {
        expect @holders.swap_remove((loan.group, loan.id)) == :consumer(consumer)
        @returned_ids.get_or_insert(loan.group, []).push(loan.id)
      }
    }
  }
}

pub fn Auditor.end_time(self) -> Time {
  (time, _) = @events.last() else panic("every run posts a request")
  time
}

// Of the requests that have no final completion yet, the one on the lowest connection.
fn Auditor.first_unanswered(self) -> RequestId? {
  @groups.keys().filter(request => not @endings.has(request)).min_by(request => request.connection)
}

// From the cancel time on, all that's posted or waits for a slot is each request's "canceled", in
// order of connection. None comes before that time.
fn Auditor.check_cancel(self, time: Time, event: Event) {
  is_canceled = cancel.has_come(@options, time)
  if event is :posted(completion) {
    expect (completion.outcome is :final(:canceled)) == is_canceled
    if is_canceled { expect @first_unanswered() == completion.request }
  }

  if is_canceled and event is :joined_slot_line(connection) {
    expect @first_unanswered()?.connection == connection
    expect @events.count(((at, other)) => other == event and cancel.has_come(@options, at)) == 1
  }
}

fn Auditor.check_posted(edit self, completion: Completion) {
  Completion { request, outcome, dropped } = completion
  @bytes_told_dropped.get_or_insert(request.connection, 0) += dropped
  if @endings.has(request) { @has_posted_after_final = true }
  @ring.push_back(completion)
  expect @ring.size <= @options.ring

  match outcome {
    :data(loan, offset, length) => {
      expect @groups.get(request) == loan.group and 0 <= loan.id < @options.buffers
      expect not @holders.has((loan.group, loan.id))
      @holders[(loan.group, loan.id)] = :ring
      if @returned_ids.get_or_insert(loan.group, []).pop() is some(latest) {
        expect loan.id == latest
      }

      edit posted = @bytes_posted.get_or_insert(request.connection, 0)
      expect offset == posted + @bytes_told_dropped.get_or_insert(request.connection, 0)
      expect 1 <= length <= @options.buffer_size
      posted += length
    }
    :final(ending) => {
      @endings[request] = ending
      if ending is :out_of_buffers {
        expect @holders.keys().count(key => @groups.get(request) == key.0) == @options.buffers
      } else {
        expect @finished.add(request.connection)
      }
    }
  }
}

fn Auditor.check_reaped(edit self, consumer: Int, batch: [Completion]) {
  expect batch.size == min(@options.batch, @ring.size)
  for completion in batch {
    expect @ring.pop_front() == completion
    if completion.loan() is some(loan) { @holders[(loan.group, loan.id)] = :consumer(consumer) }
  }
}

// Every request has had its final completion, and every completion has been dealt with.
pub fn Auditor.expect_settled(self) {
  expect @endings.size == @groups.size and @ring.is_empty()
  expect @holders.values().all(holder => holder is :lost and @options.misuse.has(:leak))
  expect @bytes_processed == @bytes_posted.values().sum()
}

// All that was sent, that is, apart from drops that the program was told of.
pub fn Auditor.expect_all_received(self) {
  for connection in 0..@options.connections {
    sent = queues.chunks_sent(@options, connection).sum(chunk => chunk.length)
    dropped = figures.dropped_by(@events, connection).sum()
    expect (@bytes_posted.get(connection) else 0) == sent - dropped
    expect (@bytes_told_dropped.get(connection) else 0) == dropped
  }

  expect @endings.values().count(ending => ending is :closed) == @options.connections
}
