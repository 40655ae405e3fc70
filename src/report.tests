import ./completion { Loan, Outcome, RequestId }

fn Report.add_request(edit self, time: Time, number: Int, outcome: Outcome) {
  request = RequestId { connection: 0, number }
  @add(time, :requested(request, 0))
  @add(time, :posted(Completion { request, outcome }))
}

test "a stall goes on through a request that finds the group dry again" {
  var report = Report()
  report.add_request(10, 1, :final(:out_of_buffers))
  report.add_request(30, 2, :final(:out_of_buffers))
  report.add_request(
    70,
    3,
    each(Outcome.data(Loan { group: 0, id: 0, round: 1 }, 0, 5), :final(:canceled)),
  )
  report.add(500, :joined_slot_line(1))
  report.finish()
  expect stall_times(report.stalls) == "1: 0.060 ms in all, longest 0.060 ms"
  expect report.stalls.starved_count == 0
}

test "a starved connection's stall lasts until the run ends" {
  var report = Report()
  report.add_request(10, 1, :final(:out_of_buffers))
  report.add(2500, :joined_slot_line(1))
  report.finish()
  expect stall_times(report.stalls) == "1: 2.490 ms in all, longest 2.490 ms"
  expect report.stalls.starved_count == 1
}
