// A stall lasts from when data finds its group dry until it gets a buffer, or is canceled. It may
// span several requests, since others can reach a returned buffer first.
import ../timeline { Time }

pub type StallTotals {
  pub readonly count: Int = 0,
  pub readonly total: Time = 0,
  pub readonly longest: Time = 0,
  pub readonly starved_count: Int = 0,
  since: Map<Int, Time> = Map(),  // When each stall that's still going on began, by connection.
}

pub fn StallTotals.new() -> StallTotals { StallTotals {} }

// It does nothing if the connection is already stalled.
pub fn StallTotals.begin(edit self, connection: Int, time: Time) {
  if @since.has(connection) { return }
  @since[connection] = time
  @count += 1
}

// It does nothing unless the connection is stalled.
pub fn StallTotals.end(edit self, connection: Int, time: Time) {
  start = @since.swap_remove(connection) else return
  @total += time - start
  @longest = max(@longest, time - start)
}

// A connection that's still stalled at the end of the run has starved.
pub fn StallTotals.finish(edit self, end_time: Time) {
  for connection in @since.keys() {
    @starved_count += 1
    @end(connection, end_time)
  }
}
