// The network's side: a task for each connection, which turns its chunks into completions.
import ./arrivals { Network }
import ./completion { ByteCount }
import ./driver { Nic }
import ./journal { record }
import ./options { Options }
import ./requests { Stalled }
import ./slots { post_in_turn }
import ./timeline { Actor }
import ./traffic { Chunks, stream_bytes }

// Chunks arrive on their own schedule. Those that can't be delivered yet queue on the connection,
// so this task falls behind that schedule and then catches up.
pub fn run(actor: Actor, options: Options, connection: Int) {
  var posted_end: ByteCount = 0  // All between this and the queue's front has been dropped.
  for chunk in Chunks(options, connection) {
    while Network.front(connection) < chunk.end {
      actor.sleep_until(chunk.arrival)
      arrivals.catch_up()
      if not wait_for_request(actor, connection) { return }

      offset = Network.front(connection)
      if offset >= chunk.end { break }  // It was dropped just now.

      dropped = offset - posted_end
      bytes = stream_bytes(connection, offset, min(Int(chunk.end - offset), options.buffer_size))
      posted = post_in_turn(actor, connection, () => Nic.deliver(connection, bytes, dropped))
      completion = posted else return
      Stalled.note_posted(options.group_of(connection), connection)
      if completion.outcome is :data(loan, _, length) {
        posted_end = offset + length
        Network.remove(connection, length)
        record(:dequeued(loan, chunk.arrival))
      }
    }
  }

  // A cancel at time 0 has to go first, though a connection with no chunks hasn't slept yet.
  if options.cancel_at == 0s { actor.sleep_until(0) }
  if not wait_for_request(actor, connection) { return }
  dropped = Network.front(connection) - posted_end
  _ = post_in_turn(actor, connection, () => Nic.close(connection, dropped))
}

// Returns false if the connection never gets another request.
fn wait_for_request(actor: Actor, connection: Int) -> Bool {
  Nic.open_request(connection) is not none or actor.wait_for(:request(connection))
}
