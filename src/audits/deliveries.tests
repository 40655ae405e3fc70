// Audits when each connection's completions are posted: never before their data has arrived, and
// never later than a request and a slot allow.
import ../completion { Completion }
import ../journal { Event }
import ../options { Options }
import ../timeline { Time }
import ../traffic { Dice }

// As much of a chunk as goes in one buffer.
data Piece { arrival: Time, length: Int }

fn pieces_sent(options: Options, connection: Int) -> Deque<Piece> {
  var dice = Dice.for_connection(options, connection), arrival: Time = 0, pieces = Deque<Piece>()
  for _ in 0..options.chunks {
    arrival += dice.vary_time(options.gap)
    size = dice.vary(options.chunk_size)
    for _ in 0..size / options.buffer_size {
      pieces.push_back(Piece { arrival, length: options.buffer_size })
    }

    rest = size % options.buffer_size
    if rest > 0 { pieces.push_back(Piece { arrival, length: rest }) }
  }

  pieces
}

type Network {
  unposted: List<Deque<Piece>>,  // By connection.
  free_slots: Int,

  // These hold connections.
  open: Set<Int> = Set(),
  canceled: Set<Int> = Set(),  // Their final completions have yet to be posted.
  waiting: Set<Int> = Set(),   // They've been counted as waiting for a slot.
}

pub fn expect_on_time(options: Options, events: [(Time, Event)]) {
  unposted = List.filled_by(options.connections, connection => pieces_sent(options, connection))
  var network = Network { unposted, free_slots: options.ring }, previous: Time = 0
  for (time, event) in events {
    if previous < time { network.expect_nothing_due_before(time) }
    network.follow(time, event)
    previous = time
  }
}

// Whether it has data to post by then, or else has posted it all and can close.
fn Network.is_due(self, connection: Int, time: Time) -> Bool {
  piece = @unposted[connection].first() else return true
  piece.arrival <= time
}

// Only a full ring can hold up a completion that's due, and that's counted as a wait.
fn Network.expect_nothing_due_before(self, time: Time) {
  expect @waiting.is_empty() or @free_slots == 0
  for connection in @open {
    expect @waiting.has(connection) or not @is_due(connection, time - 1)
  }

  if @canceled.keys().min() is some(first) { expect @waiting.has(first) }
}

fn Network.follow(edit self, time: Time, event: Event) {
  match event {
    :requested(request, _) => expect @open.add(request.connection)
    :canceled(request) => {
      expect @open.swap_remove(request.connection)
      @canceled.add(request.connection)
      _ = @waiting.swap_remove(request.connection)
    }
    :found_ring_full(connection) => {
      expect @canceled.has(connection) or (@open.has(connection) and @is_due(connection, time))
      expect @waiting.add(connection)
    }
    :posted(completion) => @check_posted(time, completion)
    :reaped(_, batch) => @free_slots += batch.size
    :gave_up(_) | :processed(_, _, _) | :returned(_, _) | :lost(_, _) | :refused(_) => {}
  }
}

fn Network.check_posted(edit self, time: Time, completion: Completion) {
  connection = completion.request.connection
  edit queue = @unposted[connection]
  match completion.outcome {
    :data(_, _, length) =>
      expect queue.pop_front() is some(piece) and piece.arrival <= time and piece.length == length
    :final(:out_of_buffers) => expect queue.first() is some(piece) and piece.arrival <= time
    :final(:closed) => expect queue.is_empty()
    :final(:canceled) => expect @canceled.swap_remove(connection)
  }

  if completion.is_final() { _ = @open.swap_remove(connection) }
  _ = @waiting.swap_remove(connection)
  @free_slots -= 1
}
