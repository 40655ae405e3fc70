// What arrived at the connections' queues, what they dropped and how much they held.
import ../completion { ByteCount }
import ./counters { Gauge, Tally }

pub type QueueTotals {
  pub readonly arrived: Tally = Tally {},  // It includes the dropped chunks.
  pub readonly dropped: Tally = Tally {},

  // These are by connection, as far as the last that has queued or dropped anything.
  bytes_held: List<Gauge> = [],
  chunks_dropped: List<Int> = [],
}

pub fn QueueTotals.new() -> QueueTotals { QueueTotals {} }

pub fn QueueTotals.add_queued(edit self, connection: Int, length: Int) {
  @arrived.add(length)
  @change_level(connection, length)
}

pub fn QueueTotals.add_dropped(edit self, connection: Int, length: Int) {
  @arrived.add(length)
  @dropped.add(length)
  @chunks_dropped.grow_to(connection + 1, 0)
  @chunks_dropped[connection] += 1
}

pub fn QueueTotals.add_posted(edit self, connection: Int, length: Int) {
  @change_level(connection, -length)
}

fn QueueTotals.change_level(edit self, connection: Int, bytes: Int) {
  @bytes_held.grow_to(connection + 1, Gauge {})
  @bytes_held[connection].add(bytes)
}

pub fn QueueTotals.left_queued(self) -> ByteCount { @bytes_held.sum(queue => queue.level) }

// The most bytes that any one queue held, and the first connection that held so many.
pub fn QueueTotals.fullest(self) -> (ByteCount, Int)? {
  connection = try @bytes_held.find_max_by(queue => queue.peak)
  (@bytes_held[connection].peak, connection)
}

// The most chunks that any one connection dropped, and the first that dropped so many.
pub fn QueueTotals.worst_drops(self) -> (Int, Int)? {
  connection = try @chunks_dropped.find_max_by(count => count)
  (@chunks_dropped[connection], connection)
}
