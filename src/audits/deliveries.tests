// Audits when each connection's completions are posted: never before their data has arrived, and
// never later than a request and their turn for a slot allow.
import ../completion { Completion }
import ../journal { Event }
import ../options { Options }
import ../timeline { Time }
import ./queues { Sent }

// Bytes of one chunk. Without coalescing, it's as many as go in one buffer. With it, any byte may
// end a completion, so each is a piece.
data Piece { arrival: Time, length: Int }

fn pieces_of(options: Options, chunks: [Sent]) -> Deque<Piece> {
  most = if options.coalesce { 1 } else { options.buffer_size }
  var pieces = Deque<Piece>()
  for chunk in chunks {
    Sent { arrival, length: size, connection: _ } = chunk
    for _ in 0..size / most { pieces.push_back(Piece { arrival, length: most }) }

    rest = size % most
    if rest > 0 { pieces.push_back(Piece { arrival, length: rest }) }
  }

  pieces
}

type Deliveries {
  coalesces: Bool,
  free_slots: Int,

  // These are by connection.
  unposted: List<Deque<Piece>>,
  last_arrival: List<Time>,  // Even if that chunk is dropped.
  ready_since: List<Time>,   // When it last got a request or posted a completion.

  // Of the completions posted so far, the latest time that one came due.
  latest_served: Time = 0,

  // These hold connections.
  open: Set<Int> = Set(),
  canceled: Set<Int> = Set(),  // Their final completions have yet to be posted.
  waiting: List<Int> = [],     // They've been counted as waiting for a slot, in this order.
}

// Each completion has its connection's next bytes, and is posted in its turn, as soon as it can be.
// Each wait for a slot is counted once.
pub fn expect_right_posts(options: Options, events: [(Time, Event)]) {
  unposted = List.filled_by(options.connections, connection => {
    pieces_of(options, queues.chunks_not_dropped(options, events, connection))
  })

  last_arrival = List.filled_by(options.connections, connection => {
    queues.chunks_sent(options, connection).last()?.arrival else 0
  })

  ready_since = List.filled(options.connections, Time(0))
  var deliveries = Deliveries {
    coalesces: options.coalesce,
    free_slots: options.ring,
    unposted,
    last_arrival,
    ready_since,
  }

  var previous: Time = 0
  for (time, event) in events {
    if previous < time { deliveries.expect_nothing_due_before(time) }
    deliveries.follow(time, event)
    previous = time
  }
}

// When an open request has its next data to post, or else has posted it all and can close.
fn Deliveries.due_time(self, connection: Int) -> Time {
  arrival = @unposted[connection].first()?.arrival else @last_arrival[connection]
  max(arrival, @ready_since[connection])
}

// Only a full ring can hold up a completion that's due, and that's counted as a wait.
fn Deliveries.expect_nothing_due_before(self, time: Time) {
  expect @waiting.is_empty() or @free_slots == 0
  for connection in @open {
    expect @waiting.has(connection) or time <= @due_time(connection)

    // Whatever the rule for the line, none should be left waiting once a later one has had a slot.
    expect @latest_served <= @due_time(connection)
  }

  if @canceled.keys().min() is some(first) { expect @waiting.has(first) }
}

fn Deliveries.follow(edit self, time: Time, event: Event) {
  match event {
    :requested(request, _) => {
      expect @open.add(request.connection)
      @ready_since[request.connection] = time
    }
    :canceled(request) => {
      expect @open.swap_remove(request.connection)
      @canceled.add(request.connection)
      @waiting.clear()
    }
    :joined_slot_line(connection) => {
      expect @canceled.has(connection) or (@open.has(connection) and @due_time(connection) == time)
      expect @free_slots <= @waiting.size and not @waiting.has(connection)
      @waiting.push(connection)
    }
    :posted(completion) => {
      @check_turn(time, completion.request.connection)
      @check_posted(time, completion)
    }
    :reaped(_, batch) => @free_slots += batch.size
    :queued(_, _) | :dropped(_, _) | :dequeued(_, _) => {}
    :gave_up(_) | :processed(_, _, _) | :returned(_, _) | :lost(_, _) | :refused(_) => {}
  }
}

// A completion is either first in line, or didn't wait and leaves a slot for each that does.
fn Deliveries.check_turn(edit self, time: Time, connection: Int) {
  if @waiting.has(connection) {
    expect @waiting.remove(0) == connection
  } else {
    expect @free_slots > @waiting.size
  }

  if @open.has(connection) { @latest_served = max(@latest_served, @due_time(connection)) }
  @ready_since[connection] = time
}

fn Deliveries.check_posted(edit self, time: Time, completion: Completion) {
  connection = completion.request.connection
  edit queue = @unposted[connection]
  match completion.outcome {
    :data(_, _, length) => {
      count = if @coalesces { length } else { 1 }
      pieces = List.filled_by(count, _ => queue.pop_front() else panic("data is sent first"))
      expect pieces.all(piece => piece.arrival <= time)
      expect pieces.sum(piece => piece.length) == length
    }
    :final(:out_of_buffers) => expect queue.first() is some(piece) and piece.arrival <= time
    :final(:closed) => expect queue.is_empty() and @last_arrival[connection] <= time
    :final(:canceled) => expect @canceled.swap_remove(connection)
  }

  if completion.is_final() { _ = @open.swap_remove(connection) }
  @free_slots -= 1
}
