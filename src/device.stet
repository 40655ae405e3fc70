// The receive interface: one ring, its buffer groups, and the request on each connection. Nothing
// here waits or knows the time.
import ./buffers { Buffer, BufferCount, Group, State }
import ./completion { ByteCount, Completion, Ending, Loan, RequestId }
import ./misuse { Misuse }
import ./ranges { Positive }
import ./ring { Capacity, Ring }

pub data Layout {
  connections: Positive,
  groups: Positive,
  buffers_per_group: BufferCount,
  buffer_size: Positive,
  ring_capacity: Capacity,
  ring_start: u16 = 0,
}

// How a connection's latest request stands.
type Status =
  | open(group: Int)
  | canceled               // Its final completion has yet to be posted.
  | idle(ending: Ending?)  // It has posted its final completion. It's none before any request.

// `position` is how much of its stream has been received, or told as dropped.
data Connection { request_count: Int = 0, status: Status = :idle(none), position: ByteCount = 0 }

// The result of an operation that posts a completion. If it doesn't, it changes nothing.
pub type Attempt = posted(Completion) | no_request | ring_full

pub type Device {
  buffer_size: Positive,
  ring: Ring,
  groups: List<Group>,
  connections: List<Connection>,
}
  // After a completion marked final, its request produces nothing more.
  claim every later in 0..@ring.posted.size {
    every earlier in 0..later { may_follow(@ring.posted[earlier], @ring.posted[later]) }
  }

  // A buffer is only in a second completion if it has been returned since the first.
  claim every later in 0..@ring.posted.size {
    every earlier in 0..later { has_no_clash(@ring.posted[earlier], @ring.posted[later]) }
  }

  // A completion's offset is the count of bytes that its connection had received before it, over
  // all of its requests, and of those that it's been told were dropped. So none is repeated, or
  // skipped without notice.
  claim every i, completion in @ring.posted {
    if completion.outcome is :data(_, offset, _) {
      offset == bytes_in(@ring.posted[..i], completion.request.connection) + completion.dropped
    }
  }

  // Only data and "closed" tell of dropped bytes.
  claim every completion in @ring.posted {
    if completion.outcome is :final(:out_of_buffers | :canceled) { completion.dropped == 0 }
  }

  // These facts let each method prove the rules above.
  claim every connection, state in @connections {
    state.position == bytes_in(@ring.posted, connection)
  }
  claim every completion in @ring.posted {
    if completion.outcome is :final(_) { has_ended(@connections, completion.request) }
  }
  claim every completion in @ring.posted {
    if completion.outcome is :data(loan, _, _) { has_begun(@groups, loan) }
  }
  claim every number, group in @groups { group.number == number }

  // A canceled request stays canceled, and posts nothing but its final "canceled".
  claim every method {
    every connection, state in old @connections {
      if state.status is :canceled { honors_cancel(old self, self, connection) }
    }
  }

  // Only these five start, stop or end a request. Each claims what it does to that one, and that it
  // leaves the other connections alone.
  claim every pub method except [post_receive, deliver, close, cancel, post_canceled] {
    @connections == old @connections
  }

  // Only these three post a completion, and only a reap takes one out of the ring.
  claim every pub method except [deliver, close, post_canceled] { @ring.posted == old @ring.posted }
  claim every method except [advance_head] { @ring.reaped == old @ring.reaped }

  claim every method {
    @ring.capacity == old @ring.capacity and @buffer_size == old @buffer_size
  }

  // Only a return frees a buffer, or ends its round.
  claim every method except [give_back] {
    each_buffer(old @groups, @groups, (was, now) => {
      now.round == was.round and (now.state is not :free or was.state is :free)
    })
  }

  // A lost buffer stays lost.
  claim every method {
    each_buffer(old @groups, @groups, (was, now) => was.state is not :lost or now == was)
  }

  // A buffer's bytes don't change from its completion until its return.
  claim every method {
    each_buffer(old @groups, @groups, (was, now) => was.state is :free or now.bytes == was.bytes)
  }

  // Requests, their endings and reaps leave the buffers alone.
  claim every method except [deliver, mark_taken, give_back, mark_lost] {
    identical(@groups, old @groups)
  }

// No group or buffer has come or gone, and the rule holds of each buffer as it was and is.
spec fn each_buffer(before: [Group], after: [Group], rule: fn(Buffer, Buffer) -> Bool) -> Bool {
  after.size == before.size and every number, group in before {
    after[number].buffers.size == group.buffers.size
      and every id, buffer in group.buffers { rule(buffer, after[number].buffers[id]) }
  }
}

// The loan is its buffer's current one, and that buffer is in this state.
spec fn is_current(groups: [Group], loan: Loan, state: State) -> Bool {
  group = groups.get(loan.group) else return false
  buffer = group.buffers.get(loan.id) else return false
  buffer.round == loan.round and buffer.state == state
}

spec fn keeps_other_buffers(before: [Group], after: [Group], loan: Loan) -> Bool {
  after.size == before.size and every number, group in before {
    after[number].buffers.size == group.buffers.size and every id, buffer in group.buffers {
      (number == loan.group and id == loan.id) or after[number].buffers[id] == buffer
    }
  }
}

spec fn keeps_other_connections(before: [Connection], after: [Connection], changed: Int) -> Bool {
  after.size == before.size
    and every connection, state in before { connection == changed or after[connection] == state }
}

spec fn honors_cancel(before: Device, after: Device, connection: Int) -> Bool {
  state = before.connections.get(connection) else return false
  request = RequestId { connection, number: state.request_count }
  is_still_waiting = after.connections.get(connection) == state
    and every i in before.ring.posted.size..after.ring.posted.size {
      after.ring.posted[i].request.connection != connection
    }

  is_still_waiting
    or after.ring.posted
      == before.ring.posted + [Completion { request, outcome: :final(:canceled) }]
}

spec fn may_follow(earlier: Completion, later: Completion) -> Bool {
  earlier.outcome is not :final(_) or earlier.request != later.request
}

spec fn has_no_clash(earlier: Completion, later: Completion) -> Bool {
  :data(a, _, _) = earlier.outcome else return true
  :data(b, _, _) = later.outcome else return true
  a.group != b.group or a.id != b.id or a.round < b.round
}

// How many of the connection's bytes the completions carry, or say were dropped.
spec fn bytes_in(completions: [Completion], connection: Int) -> Int {
  completions.sum(completion => match completion.outcome {
    _ if completion.request.connection != connection => 0
    :data(_, _, length) => completion.dropped + length
    :final(_) => completion.dropped
  })
}

spec fn has_ended(connections: [Connection], request: RequestId) -> Bool {
  state = connections.get(request.connection) else return false
  request.number < state.request_count
    or (request.number == state.request_count and state.status is :idle(_))
}

spec fn has_begun(groups: [Group], loan: Loan) -> Bool {
  group = groups.get(loan.group) else return false
  buffer = group.buffers.get(loan.id) else return false
  loan.round < buffer.round or (loan.round == buffer.round and buffer.state is not :free)
}

pub fn Device.new(layout: Layout) -> Device {
  claim result.ring.capacity == layout.ring_capacity and result.ring.posted.is_empty()
  claim result.buffer_size == layout.buffer_size and result.groups.size == layout.groups
  claim every group in result.groups {
    group.buffers.size == layout.buffers_per_group
      and every buffer in group.buffers { buffer.state is :free }
  }

  claim result.connections.size == layout.connections
  claim every state in result.connections { state.status is :idle(none) }

  Device {
    buffer_size: layout.buffer_size,
    ring: Ring(layout.ring_capacity, layout.ring_start),
    groups: List.filled_by(layout.groups, number => Group(number, layout.buffers_per_group)),
    connections: List.filled(layout.connections, Connection {}),
  }
}

pub fn Device.free_slots(self) -> Int {
  claim 0 <= result <= @ring.capacity
  claim result == @ring.capacity - (@ring.posted.size - @ring.reaped.size)

  @ring.free_slots()
}

pub fn Device.free_buffers(self, group: Int) -> Int {
  claim result == @groups[group].buffers.count(buffer => buffer.state is :free)

  @groups[group].free_count()
}

// The connection's request, unless that's canceled or has posted its final completion.
pub fn Device.open_request(self, connection: Int) -> RequestId? {
  claim (result is not none) == (@connections[connection].status is :open(_))
  claim if result is some(request) {
    request == RequestId { connection, number: @connections[connection].request_count }
  }

  state = @connections[connection]
  if state.status is :open(_) {
    RequestId { connection, number: state.request_count }
  } else {
    none
  }
}

// Whether a dry group ended the connection's latest request, even if nobody has read that yet.
pub fn Device.is_out_of_buffers(self, connection: Int) -> Bool {
  @connections[connection].status is :idle(some(:out_of_buffers))
}

// How much of the connection's stream has been received, or told as dropped.
pub fn Device.position(self, connection: Int) -> ByteCount {
  claim result == bytes_in(@ring.posted, connection)

  @connections[connection].position
}

pub fn Device.post_receive(edit self, connection: Int, group: Int) -> RequestId fails Misuse {
  claim succeeds
    == (0 <= group < @groups.size and (old @connections)[connection].status is :idle(_))
  claim if succeeds {
    state = @connections[connection]
    state.status == :open(group)
      and state.request_count == (old @connections)[connection].request_count + 1
      and result == RequestId { connection, number: state.request_count }
  }

  claim keeps_other_connections(old @connections, @connections, connection)
  claim if fails { identical(self, old self) }

  if not (0 <= group < @groups.size) { fail Misuse.unknown_group }
  edit state = @connections[connection]
  if state.status is not :idle(_) { fail Misuse.double_post }
  state.request_count += 1
  state.status = :open(group)
  RequestId { connection, number: state.request_count }
}

// Puts as many of the bytes as fit in one buffer. If the group is dry it takes none of them, and
// ends the request without telling of the bytes that were `dropped` just before them.
pub fn Device.deliver(edit self, connection: Int, bytes: [u8], dropped: ByteCount = 0) -> Attempt {
  require dropped >= 0

  claim is_answered(
    old self,
    self,
    connection,
    result,
    is_due: (old @connections)[connection].status is :open(_),
  )

  claim if result is :posted(completion) and completion.outcome is :data(loan, _, _) {
    is_current(@groups, loan, :posted) and keeps_other_buffers(old @groups, @groups, loan)
  } else {
    identical(@groups, old @groups)
  }

  // It takes a buffer from the request's own group, and only ends the request if that has none.
  claim if result is :posted(completion) and (old @connections)[connection].status is :open(group) {
    match completion.outcome {
      :data(loan, _, length) => (old @groups)[group].has(loan, :free)
        and length == min(bytes.size, @buffer_size)
        and @groups[group].buffers[loan.id].bytes == bytes[..length]
        and completion.dropped == dropped
      :final(ending) => ending is :out_of_buffers and (old @groups)[group].is_dry()
    }
  }

  request = @open_request(connection) else return :no_request
  if @ring.free_slots() == 0 { return :ring_full }

  :open(group) = @connections[connection].status else panic("an open request has a group")
  piece = bytes.first_items(@buffer_size)
  loan = @groups[group].fill(piece) else return @end(request, :out_of_buffers)
  offset = @connections[connection].position + dropped
  @connections[connection].position = offset + piece.size

  completion = Completion { request, outcome: :data(loan, offset, piece.size), dropped }
  @ring.post(completion)
  :posted(completion)
}

// `dropped` counts the bytes that were dropped after the last that was delivered.
pub fn Device.close(edit self, connection: Int, dropped: ByteCount = 0) -> Attempt {
  require dropped >= 0

  claim is_answered(
    old self,
    self,
    connection,
    result,
    is_due: (old @connections)[connection].status is :open(_),
  )
  claim if result is :posted(completion) {
    completion.outcome is :final(:closed) and completion.dropped == dropped
  }

  request = @open_request(connection) else return :no_request
  @end(request, :closed, dropped)
}

// Stops the request at once, however full the ring is. `post_canceled` then ends it. It's no
// mistake to cancel a request that has ended, since its final completion may not have been reaped
// yet.
pub fn Device.cancel(edit self, request: RequestId) {
  claim if (old @connections).get(request.connection) is some(state)
      and state.request_count == request.number
      and state.status is :open(_) {
    @connections[request.connection] == Connection { ..state, status: :canceled }
  } else {
    identical(self, old self)
  }

  claim identical(self, Device { ..old self, connections: @connections })
  claim keeps_other_connections(old @connections, @connections, request.connection)

  if @open_request(request.connection) != request { return }
  @connections[request.connection].status = :canceled
}

pub fn Device.post_canceled(edit self, connection: Int) -> Attempt {
  claim is_answered(
    old self,
    self,
    connection,
    result,
    is_due: (old @connections)[connection].status is :canceled,
  )
  claim if result is :posted(completion) { completion.outcome is :final(:canceled) }

  state = @connections[connection]
  if state.status is not :canceled { return :no_request }
  @end(RequestId { connection, number: state.request_count }, :canceled)
}

fn Device.end(edit self, request: RequestId, ending: Ending, dropped: ByteCount = 0) -> Attempt {
  require dropped == 0 or ending is :closed
  require @connections[request.connection].request_count == request.number
  require @connections[request.connection].status is not :idle(_)
  require (@connections[request.connection].status is :canceled) == (ending is :canceled)

  if @ring.free_slots() == 0 { return :ring_full }
  @connections[request.connection].status = :idle(ending)
  @connections[request.connection].position += dropped
  completion = Completion { request, outcome: :final(ending), dropped }
  @ring.post(completion)
  :posted(completion)
}

// A request that's due a completion always gets it if the ring has room, and only ends if that's
// final. No other connection is affected.
spec fn is_answered(
  before: Device,
  after: Device,
  connection: Int,
  attempt: Attempt,
  is_due: Bool,
) -> Bool {
  state = before.connections.get(connection) else return false
  is_full = before.ring.posted.size - before.ring.reaped.size == before.ring.capacity
  match attempt {
    :no_request => not is_due and identical(after, before)
    :ring_full => is_due and is_full and identical(after, before)
    :posted(completion) => is_due
      and completion.request == RequestId { connection, number: state.request_count }
      and after.ring.posted == before.ring.posted + [completion]
      and keeps_other_connections(before.connections, after.connections, connection)
      and after.connections[connection].request_count == state.request_count
      and has_ended(after.connections, completion.request) == (completion.outcome is :final(_))
      and (completion.outcome is :final(_) or after.connections[connection].status == state.status)
  }
}

// The caller has to pass each of the batch's loans to `mark_taken`.
pub fn Device.advance_head(edit self, limit: Size) -> List<Completion> {
  claim result.size == min(limit, old @ring.posted.size - old @ring.reaped.size)
  claim @ring.reaped == old @ring.reaped + result and @ring.posted == old @ring.posted

  @ring.reap(limit)
}

pub fn Device.mark_taken(edit self, loan: Loan) {
  claim is_current(old @groups, loan, :posted) and is_current(@groups, loan, :taken)
  claim keeps_other_buffers(old @groups, @groups, loan)

  @groups[loan.group].mark_taken(loan)
}

pub fn Device.read(self, loan: Loan) -> List<u8> fails Misuse {
  claim succeeds == is_current(@groups, loan, :taken)
  claim if succeeds { result == @groups[loan.group].buffers[loan.id].bytes }

  group = @groups.get(loan.group) else fail Misuse.late_read
  group.read(loan)
}

pub fn Device.give_back(edit self, loan: Loan) fails Misuse {
  claim succeeds == is_current(old @groups, loan, :taken)
  claim if fails { identical(self, old self) }
  claim if succeeds {
    buffer = @groups[loan.group].buffers[loan.id]
    buffer.state is :free and buffer.round > loan.round
  }

  claim keeps_other_buffers(old @groups, @groups, loan)

  edit group = @groups.get(loan.group) else fail Misuse.double_return
  group.give_back(loan)
}

pub fn Device.mark_lost(edit self, loan: Loan) {
  claim is_current(old @groups, loan, :taken) and is_current(@groups, loan, :lost)
  claim keeps_other_buffers(old @groups, @groups, loan)

  @groups[loan.group].mark_lost(loan)
}
