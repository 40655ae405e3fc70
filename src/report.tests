import ./completion { Completion, Loan, Outcome, RequestId }

fn Totals.add_request(edit self, time: Time, number: Int, outcome: Outcome) {
  request = RequestId { connection: 0, number }
  @add(time, :requested(request, 0))
  @add(time, :posted(Completion { request, outcome }))
}

test "a stall goes on through a request that finds the group dry again" {
  var totals = Totals()
  totals.add_request(10, 1, :final(:out_of_buffers))
  totals.add_request(30, 2, :final(:out_of_buffers))
  totals.add_request(
    70,
    3,
    each(Outcome.data(Loan { group: 0, id: 0, round: 1 }, 0, 5), :final(:canceled)),
  )
  totals.add(500, :joined_slot_line(1))
  totals.finish()
  expect stall_times(totals.stalls) == "1: 0.060 ms in all, longest 0.060 ms"
  expect totals.stalls.starved_count == 0
}

test "a starved connection's stall lasts until the run ends" {
  var totals = Totals()
  totals.add_request(10, 1, :final(:out_of_buffers))
  totals.add(2500, :joined_slot_line(1))
  totals.finish()
  expect stall_times(totals.stalls) == "1: 2.490 ms in all, longest 2.490 ms"
  expect totals.stalls.starved_count == 1
}
