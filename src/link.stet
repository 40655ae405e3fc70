// The network's side: a task for each connection, which turns its chunks into completions.
import ./arrivals { Network }
import ./completion { ByteCount, Loan }
import ./driver { Nic }
import ./journal { record }
import ./options { Options }
import ./requests { Stalled }
import ./slots { post_in_turn }
import ./timeline { Actor }
import ./traffic { Chunk, Chunks, stream_bytes }

// Chunks arrive on their own schedule. Those that can't be delivered yet queue on the connection,
// so this task falls behind that schedule and then catches up.
pub fn run(actor: Actor, options: Options, connection: Int) {
  var posted_end: ByteCount = 0  // All between this and the queue's front has been dropped.
  var last_loan: Loan? = none    // The buffer whose bytes end there.
  for chunk in Chunks(options, connection) {
    // An earlier chunk's completion went on into this one. No other actor has had a turn since, so
    // its buffer has yet to be processed.
    if chunk.start < posted_end and last_loan is some(loan) {
      record(:dequeued(loan, chunk.arrival))
    }

    while Network.front(connection) < chunk.end {
      actor.sleep_until(chunk.arrival)
      arrivals.catch_up()
      if not wait_for_request(actor, connection) { return }

      offset = Network.front(connection)
      if offset >= chunk.end { break }  // It was dropped just now.

      dropped = offset - posted_end
      posted = post_in_turn(actor, connection, () => {
        Nic.deliver(connection, next_bytes(options, connection, chunk), dropped)
      })

      completion = posted else return
      Stalled.note_posted(options.group_of(connection), connection)
      if completion.outcome is :data(loan, _, length) {
        posted_end = offset + length
        last_loan = loan
        Network.remove(connection, length)
        record(:dequeued(loan, chunk.arrival))
      }
    }
  }

  // A cancel at time 0 has to go first, though a connection with no chunks hasn't slept yet.
  if options.cancel_at == 0s { actor.sleep_until(0) }
  if not wait_for_request(actor, connection) { return }
  dropped = Network.front(connection) - posted_end
  _ = post_in_turn(actor, connection, () => Nic.close(connection, dropped))
}

// What a completion takes if it's posted now, when the queue's front is in `chunk`. It never goes
// past a drop, since it can only tell of one that's before its first byte.
fn next_bytes(options: Options, connection: Int, chunk: Chunk) -> List<u8> {
  // A dry group takes none. Making them anyway would cost a whole backlog at each try in a stall.
  if Nic.free_buffers(options.group_of(connection)) == 0 { return [] }

  offset = Network.front(connection)
  available = if options.coalesce { Network.unbroken_size(connection) } else { chunk.end - offset }
  stream_bytes(connection, offset, Int(min(available, options.buffer_size)))
}

// Returns false if the connection never gets another request.
fn wait_for_request(actor: Actor, connection: Int) -> Bool {
  Nic.open_request(connection) is not none or actor.wait_for(:request(connection))
}
