// Adds up a run's events. report.stet words the result.
import ./completion { Completion, Ending }
import ./journal { Event }
import ./misuse { Misuse }
import ./timeline { Time }
import ./totals/counters { Gauge, Tally }
import ./totals/latencies { Latencies }
import ./totals/queues { QueueTotals }
import ./totals/stalls { StallTotals }

pub data Incidents { count: Int = 0, first_time: Time }

pub type Totals {
  pub readonly end_time: Time = 0,
  pub readonly received: Tally = Tally {},  // It counts buffers, once they're processed.
  pub readonly request_count: Int = 0,
  endings: Map<Ending, Int> = Map(),
  pub readonly given_up_count: Int = 0,  // The connections that were canceled with no request.
  pub readonly stalls: StallTotals = StallTotals(),
  pub readonly buffers_in_use: Gauge = Gauge {},
  pub readonly slots_in_use: Gauge = Gauge {},
  pub readonly slot_waits: Int = 0,
  pub readonly queues: QueueTotals = QueueTotals(),
  pub readonly latencies: Latencies = Latencies(),
  pub readonly misuse: Map<Misuse, Incidents> = Map(),
}

pub fn Totals.new() -> Totals { Totals {} }

pub fn Totals.add(edit self, time: Time, event: Event) {
  @end_time = time
  match event {
    :requested(_, _) => @request_count += 1
    :canceled(request) => @stalls.end(request.connection, time)
    :gave_up(connection) => {
      @given_up_count += 1
      @stalls.end(connection, time)
    }
    :queued(connection, length) => @queues.add_queued(connection, length)
    :dropped(connection, length) => @queues.add_dropped(connection, length)
    :posted(completion) => @add_posted(time, completion)
    :dequeued(loan, arrival) => @latencies.begin(loan, arrival)
    :joined_slot_line(_) => @slot_waits += 1
    :reaped(_, batch) => @slots_in_use.add(-batch.size)
    :processed(_, loan, length) => {
      @latencies.end(loan, time)
      @received.add(length)
    }
    :returned(_, _) => @buffers_in_use.add(-1)
    :lost(_, _) => @add_misuse(time, :leak)  // Its buffer stays in use.
    :refused(kind) => @add_misuse(time, kind)
  }
}

fn Totals.add_posted(edit self, time: Time, completion: Completion) {
  connection = completion.request.connection
  @slots_in_use.add(1)
  match completion.outcome {
    :data(_, _, length) => {
      @buffers_in_use.add(1)
      @queues.add_posted(connection, length)
    }
    :final(ending) => @endings.increment(ending)
  }

  if completion.outcome is :final(:out_of_buffers) {
    @stalls.begin(connection, time)
  } else {
    @stalls.end(connection, time)
  }
}

fn Totals.add_misuse(edit self, time: Time, kind: Misuse) {
  @misuse.get_or_insert(kind, Incidents { first_time: time }).count += 1
}

// Call this when the run is over.
pub fn Totals.finish(edit self) { @stalls.finish(@end_time) }

pub fn Totals.has_misuse(self) -> Bool { not @misuse.is_empty() }

pub fn Totals.ended(self, ending: Ending) -> Int { @endings.get(ending) else 0 }
