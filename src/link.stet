// The network's side: a task for each connection, which turns its chunks into completions.
import ./arrivals { Arrivals }
import ./completion { ByteCount, Loan }
import ./driver { SharedDevice }
import ./journal { record }
import ./options { Options }
import ./requests { Stalled }
import ./slots { post_in_turn }
import ./timeline { Actor }
import ./traffic { Chunk, Chunks, stream_bytes }

// A queue only knows places in the stream, so that its bytes take no memory. `chunks` goes through
// the connection's traffic a second time, to find which chunk is at each place.
type Link { connection: Int, actor: read Actor, options: read Options, chunks: Chunks }

// Chunks arrive on their own schedule. Those that can't be delivered yet queue on the connection,
// so this task falls behind that schedule and then catches up.
pub fn run(actor: Actor, options: Options, connection: Int) {
  var link = Link { connection, actor, options, chunks: Chunks(options, connection) }
  while link.next_chunk() is some(chunk) {
    // Even if the chunk has arrived, each of its completions takes a turn of its own.
    arrivals.sleep_until(actor, chunk.arrival)
    if not link.wait_for_request() { return }
    if link.was_dropped(chunk) { continue }
    if not link.post_data(chunk) { return }
  }

  if link.wait_for_request() { link.post_close() }
}

// The first chunk with bytes that are neither posted nor dropped. It may have yet to arrive.
fn Link.next_chunk(edit self) -> Chunk? { @chunks.advance_to(Arrivals.front(@connection)) }

// Returns false if the connection never gets another request.
fn Link.wait_for_request(self) -> Bool {
  SharedDevice.open_request(@connection) is not none or @actor.wait_for(:request(@connection))
}

// Whether the next chunk was dropped as it arrived, which takes the queue's front past it.
fn Link.was_dropped(self, chunk: Chunk) -> Bool { Arrivals.front(@connection) >= chunk.end }

// How many bytes have been dropped between the last that was posted and the queue's front.
fn Link.untold_drops(self) -> ByteCount {
  Arrivals.front(@connection) - SharedDevice.position(@connection)
}

// Posts one completion for the queue's front, which is in `chunk`. That's "out of buffers" if the
// group is dry. Returns false if the request is canceled first.
fn Link.post_data(edit self, chunk: Chunk) -> Bool {
  completion = post_in_turn(@actor, @connection, () => {
    SharedDevice.deliver(@connection, @next_bytes(chunk), @untold_drops())
  }) else return false

  Stalled.note_posted(@options.group_of(@connection), @connection)
  if completion.outcome is :data(loan, offset, length) {
    Arrivals.remove(@connection, length)
    @record_chunks_in(loan, offset, offset + length)
  }

  true
}

// What a completion takes if it's posted now, when the queue's front is in `chunk`. It never goes
// past a drop, since it can only tell of one that's before its first byte.
fn Link.next_bytes(self, chunk: Chunk) -> List<u8> {
  // A dry group takes none. Making them anyway would cost a whole backlog at each try in a stall.
  if SharedDevice.free_buffers(@options.group_of(@connection)) == 0 { return [] }

  offset = Arrivals.front(@connection)
  available = if @options.coalesce {
    Arrivals.unbroken_size(@connection)
  } else {
    chunk.end - offset
  }

  stream_bytes(@connection, offset, Int(min(available, @options.buffer_size)))
}

// A buffer holds each chunk that has any bytes from `start` up to `end` in the stream.
fn Link.record_chunks_in(edit self, loan: Loan, start: ByteCount, end: ByteCount) {
  var place = start
  while place < end {
    chunk = @chunks.advance_to(place) else panic("a buffer's bytes were sent")
    record(:dequeued(loan, chunk.arrival))
    place = chunk.end
  }
}

fn Link.post_close(self) {
  _ = post_in_turn(@actor, @connection, () => SharedDevice.close(@connection, @untold_drops()))
}
