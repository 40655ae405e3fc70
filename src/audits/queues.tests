// Audits which chunks arrive and when, which are dropped, what the program is told of those, and
// how far a coalesced completion goes.
import ../completion { Completion }
import ../journal { Event }
import ../options { Options }
import ../timeline { Time }
import ../traffic { Dice }
import ./cancel

pub data Sent { arrival: Time, connection: Int, length: Int }

pub fn chunks_sent(options: Options, connection: Int) -> List<Sent> {
  var dice = Dice.for_connection(options, connection), arrival: Time = 0
  List.filled_by(options.chunks, _ => {
    arrival += dice.vary_time(options.gap)
    Sent { arrival, connection, length: dice.vary(options.chunk_size) }
  })
}

pub fn arrival_in(time: Time, event: Event) -> Sent? {
  match event {
    :queued(connection, length) | :dropped(connection, length) => Sent {
      arrival: time,
      connection,
      length,
    }
    else => none
  }
}

// Just the chunks that are due before the cancel and by the run's end arrive, in order.
pub fn expect_right_arrivals(options: Options, events: [(Time, Event)]) {
  (end, last) = events.last() else panic("every run posts a request")
  expect arrival_in(end, last) is none

  sent = List.filled_by(options.connections, connection => chunks_sent(options, connection))
  due = sent
    .flat_map(chunks => chunks)
    .filter(chunk => chunk.arrival <= end and not cancel.has_come(options, chunk.arrival))
  expect events.filter_map(((time, event)) => arrival_in(time, event))
    == due.sorted_by(chunk => chunk.arrival)

  // Only the opening requests come before a microsecond's arrivals.
  var busy_at: Time? = none
  for (time, event) in events {
    if arrival_in(time, event) is not none {
      expect busy_at != time
    } else if time > 0 or event is not :requested(_, _) | :refused(_) {
      busy_at = time
    }
  }
}

// A queued byte: its place in the stream, and how many were dropped just before it.
data Byte { place: Int, after_dropped: Int }

data Stream { queued: Deque<Byte> = Deque(), arrived: Int = 0, dropped_lately: Int = 0 }

// Follows each byte through its queue.
pub fn expect_right_drops(options: Options, events: [(Time, Event)]) {
  var streams = List.filled(options.connections, Stream {})
  for (_, event) in events {
    match event {
      :queued(connection, length) => {
        streams[connection].keep(length)
        if options.queue is some(limit) { expect streams[connection].queued.size <= limit }
      }
      :dropped(connection, length) => {
        edit stream = streams[connection]
        expect options.queue is some(limit) and stream.queued.size + length > limit
        stream.arrived += length
        stream.dropped_lately += length
      }
      :posted(completion) => {
        edit stream = streams[completion.request.connection]
        stream.check_posted(completion)

        // It only leaves room in its buffer if it has emptied the queue, or come to a drop.
        if options.coalesce and completion.outcome is :data(_, _, length) {
          expect length == options.buffer_size or stream.queued.first()?.after_dropped != 0
        }
      }
      else => {}
    }
  }
}

fn Stream.keep(edit self, length: Int) {
  for _ in 0..length {
    @queued.push_back(Byte { place: @arrived, after_dropped: @dropped_lately })
    @arrived += 1
    @dropped_lately = 0
  }
}

fn Stream.check_posted(edit self, completion: Completion) {
  match completion.outcome {
    :data(_, offset, length) => for i in 0..length {
      expect @queued.pop_front() is some(byte)
        and byte.place == offset + i
        and byte.after_dropped == if i == 0 { completion.dropped } else { 0 }
    }
    :final(:closed) => expect @queued.is_empty() and completion.dropped == @dropped_lately
    :final(:out_of_buffers | :canceled) => expect completion.dropped == 0
  }
}

// The index of the first event that leaves parts of two chunks in one queue.
pub fn first_backlog(options: Options, events: [(Time, Event)]) -> Int? {
  var sizes = List.filled(options.connections, 0)
  for index, (_, event) in events {
    if event is :queued(connection, length) {
      if sizes[connection] > 0 { return index }
      sizes[connection] = length
    } else if event is :posted(it) and it.outcome is :data(_, _, length) {
      sizes[it.request.connection] -= length
    }
  }

  none
}

// The connection's chunks that weren't dropped, including any that never arrived.
pub fn chunks_not_dropped(
  options: Options,
  events: [(Time, Event)],
  connection: Int,
) -> List<Sent> {
  var rest = Deque.of(chunks_sent(options, connection)), kept = List<Sent>()
  for (time, event) in events {
    if arrival_in(time, event) is some(chunk) and chunk.connection == connection {
      expect rest.pop_front() == chunk
      if event is :queued(_, _) { kept.push(chunk) }
    }
  }

  kept + rest.into_list()
}
