import ./completion { Outcome }

fn small_device(buffers: BufferCount = 2, slots: Capacity = 4) -> Device {
  Device(Layout {
    connections: 2,
    groups: 2,
    buffers_per_group: buffers,
    buffer_size: 4,
    ring_capacity: slots,
    ring_start: 65_535,
  })
}

fn Device.reap_all(edit self) -> List<Outcome> {
  batch = @advance_head(100)
  for loan in batch.filter_map(completion => completion.loan()) { @mark_taken(loan) }
  batch.map(completion => completion.outcome)
}

fn loan(id: Int, round: Int = 0, group: Int = 0) -> Loan { Loan { group, id, round } }

test "one request yields a completion for each chunk, until its connection closes" {
  var device = small_device()
  request = device.post_receive(0, 1)
  expect device.deliver(0, "ab") is :posted(first) and first.request == request
  expect device.deliver(0, "cdefgh") is :posted(second) and second.request == request
  expect device.close(0) is :posted(last) and last.request == request
  expect device.deliver(0, "gh") is :no_request
  expect device.close(0) is :no_request
  device.cancel(request)
  expect device.post_canceled(0) is :no_request

  expect device.reap_all()
    == [:data(loan(0, group: 1), 0, 2), :data(loan(1, group: 1), 2, 4), :final(:closed)]
  expect device.read(loan(1, group: 1)) == "cdef".bytes
}

test "a dry group ends a request, which a returned buffer doesn't revive" {
  var device = small_device(buffers: 1)
  _ = device.post_receive(0, 0)
  _ = device.deliver(0, "a")
  _ = device.deliver(0, "b")
  expect device.reap_all() == [:data(loan(0), 0, 1), :final(:out_of_buffers)]

  device.give_back(loan(0))
  expect device.deliver(0, "b") is :no_request
  expect device.is_out_of_buffers(0) and not device.is_out_of_buffers(1)

  expect device.post_receive(0, 0) == RequestId { connection: 0, number: 2 }
  expect not device.is_out_of_buffers(0)
  _ = device.deliver(0, "b")
  expect device.reap_all() == [:data(loan(0, round: 1), 1, 1)]
}

test "data and a close tell of dropped bytes, and a dry group leaves that to the next request" {
  var device = small_device(buffers: 1)
  _ = device.post_receive(0, 0)
  expect device.deliver(0, "ab", dropped: 5) is :posted(first) and first.dropped == 5
  expect device.deliver(0, "c", dropped: 3) is :posted(dry) and dry.dropped == 0
  expect device.reap_all() == [:data(loan(0), 5, 2), :final(:out_of_buffers)]

  device.give_back(loan(0))
  _ = device.post_receive(0, 0)
  expect device.deliver(0, "c", dropped: 3) is :posted(second) and second.dropped == 3
  expect device.close(0, dropped: 7) is :posted(last) and last.dropped == 7
  expect device.reap_all() == [:data(loan(0, round: 1), 10, 1), :final(:closed)]
}

test "connections that name one group share its buffers" {
  var device = small_device(buffers: 1)
  for connection in 0..2 {
    _ = device.post_receive(connection, 0)
    _ = device.deliver(connection, "a")
  }

  expect device.reap_all() == [:data(loan(0), 0, 1), :final(:out_of_buffers)]
  expect device.open_request(0) is not none
    and device.free_buffers(0) == 0
    and device.free_buffers(1) == 1
}

test "a cancel ends its own request, and not a later one" {
  var device = small_device()
  first = device.post_receive(0, 0)
  device.cancel(first)
  _ = device.post_canceled(0)
  second = device.post_receive(0, 0)
  device.cancel(first)
  expect device.post_canceled(0) is :no_request
  expect device.open_request(0) == second
  expect device.reap_all() == [:final(:canceled)]
}

test "a full ring holds up data and a close, and ends nothing" {
  var device = small_device(buffers: each(1, 2), slots: 1)
  request = device.post_receive(0, 0)
  _ = device.deliver(0, "a")
  expect device.deliver(0, "b") is :ring_full
  expect device.close(0) is :ring_full
  expect device.reap_all().size == 1 and device.open_request(0) == request
}

test "a full ring holds up a cancel's completion, but the request stops at once" {
  var device = small_device(buffers: each(1, 2), slots: 1)
  request = device.post_receive(0, 0)
  _ = device.deliver(0, "a")
  device.cancel(request)
  expect device.post_canceled(0) is :ring_full
  expect device.deliver(0, "b") is :no_request
  expect device.reap_all().size == 1

  expect device.deliver(0, "b") is :no_request
  expect device.close(0) is :no_request
  expect device.post_receive(0, 0) fails :double_post
  expect device.post_canceled(0) is :posted(last) and last.request == request
  expect device.post_canceled(0) is :no_request
  expect device.reap_all() == [:final(:canceled)]
}

test "a request has to name a group, and a connection that has no other" {
  var device = small_device()
  expect device.post_receive(0, each(-1, 2)) fails :unknown_group
  request = device.post_receive(0, 0)
  expect device.post_receive(0, 1) fails :double_post
  expect device.open_request(0) == request
}

test "a read or a return is refused unless it names a buffer that's taken for that loan" {
  var device = small_device()
  _ = device.post_receive(0, 0)
  _ = device.deliver(0, "a")
  _ = device.reap_all()
  _ = device.deliver(0, "b")

  wrong = each(loan(1), loan(2), loan(0, round: 1), loan(0, group: each(-1, 1, 2)))
  expect device.read(wrong) fails :late_read
  expect device.give_back(wrong) fails :double_return
  expect device.read(loan(0)) == "a".bytes
}
