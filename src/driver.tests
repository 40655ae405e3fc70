// Several tasks use the device at once, in every order that the simulator tries.
import concurrency_check { Call, Timing }
import sim { always }
import tasks
import ./completion { Ending, Outcome, RequestId }
import ./device { Attempt, Layout }

const layout = Layout {
  connections: 2,
  groups: 1,
  buffers_per_group: 3,
  buffer_size: 4,
  ring_capacity: 2,
  ring_start: 65_534,
}

type Operation =
  | post(Int)
  | deliver(Int)
  | cancel(RequestId)
  | post_canceled(Int)
  | reap(Size)
  | give_back(Loan)

type Answer = accepted | refused | attempt(Attempt) | batch(List<Completion>)

// The interface, one operation at a time, on plain lists.
data Model {
  ring: List<Completion> = [],
  is_open: [Bool; 2] = [false, false],
  is_canceled: [Bool; 2] = [false, false],
  request_counts: [Int; 2] = [0, 0],
  offsets: [Int; 2] = [0, 0],
  free: List<Loan> = List.filled_by(3, i => Loan { group: 0, id: 2 - i, round: 0 }),
  taken: Set<Loan> = Set(),
}

// Posts the ending, or else four bytes of data that come after one that was dropped.
fn Model.complete(edit self, connection: Int, ending: Ending?) -> Attempt {
  if not @is_open[connection] { return :no_request }
  if @is_canceled[connection] != (ending == :canceled) { return :no_request }
  if @ring.size == 2 { return :ring_full }

  var outcome = Outcome.final(ending else :out_of_buffers), dropped = 0
  if ending is none and @free.pop() is some(loan) {
    dropped = 1
    outcome = :data(loan, @offsets[connection] + 1, 4)
    @offsets[connection] += 5
  } else {
    @is_open[connection] = false
  }

  request = RequestId { connection, number: @request_counts[connection] }
  @ring.push(Completion { request, outcome, dropped })
  :posted(Completion { request, outcome, dropped })
}

fn Model.apply(edit self, operation: Operation) -> Answer {
  match operation {
    :post(connection) => {
      if @is_open[connection] { return :refused }
      @is_open[connection] = true
      @is_canceled[connection] = false
      @request_counts[connection] += 1
      :accepted
    }
    :deliver(connection) => :attempt(@complete(connection, none))
    :cancel(request) => {
      if request.number == @request_counts[request.connection] {
        @is_canceled[request.connection] = true
      }

      :accepted
    }
    :post_canceled(connection) => :attempt(@complete(connection, :canceled))
    :reap(limit) => {
      rest = @ring.split_off(min(limit, @ring.size))
      oldest = replace(edit @ring, rest)
      @taken.extend(oldest.filter_map(posted => posted.loan()))
      :batch(oldest)
    }
    :give_back(loan) => {
      if not @taken.swap_remove(loan) { return :refused }
      @free.push(Loan { ..loan, round: loan.round + 1 })
      :accepted
    }
  }
}

fn fits(edit model: Model, call: Call<Operation, Answer>) -> Bool {
  call.result == model.apply(call.request)
}

// Every completion that an operation has posted, in order.
shared port Posted = PostedCompletions { add, is_sound }

type PostedCompletions { completions: List<Completion> = [] }

fn PostedCompletions.add(edit self, attempt: Attempt) {
  if attempt is :posted(completion) { @completions.push(completion) }
}

fn PostedCompletions.is_sound(self) -> Bool uses nothing {
  var ended = Set<RequestId>()
  for completion in @completions {
    if ended.has(completion.request) { return false }
    if completion.outcome is :final(_) { ended.add(completion.request) }
  }

  true
}

// A call's result has to be copied, so this gives up the leases and keeps their completions.
fn without_leases(take batch: List<Reaped>) -> List<Completion> {
  var completions = List<Completion>()
  for reaped in take batch {
    Reaped { completion, lease } = take reaped
    match take lease {
      some(held) => {
        Lease { loan } = take held
        expect completion.loan() == loan
      }
      none => expect completion.is_final()
    }

    completions.push(completion)
  }

  completions
}

fn noted(attempt: Attempt) -> Answer {
  Posted.add(attempt)
  :attempt(attempt)
}

fn perform(operation: Operation) -> Answer {
  match operation {
    :post(connection) => _ = SharedDevice.post_receive(connection, 0) catch _ { return :refused }
    :give_back(loan) => SharedDevice.give_back(loan) catch _ { return :refused }
    :deliver(connection) => return noted(SharedDevice.deliver(connection, "data", dropped: 1))
    :cancel(request) => SharedDevice.cancel(request)
    :post_canceled(connection) => return noted(SharedDevice.post_canceled(connection))
    :reap(limit) => return :batch(without_leases(reap(limit)))
  }

  :accepted
}

fn call(operation: Operation) -> Call<Operation, Answer> {
  concurrency_check.call(operation, Timing { gaps: [0s, 1ms, 3ms] }, perform)
}

fn produce(connection: Int) -> List<Call<Operation, Answer>> {
  first = RequestId { connection, number: 1 }
  send = Operation.deliver(connection)
  steps: List<Operation> = [
    :post(connection),
    send,
    send,
    send,
    :cancel(first),
    send,
    :post_canceled(connection),
    send,
    :post(connection),
    send,
    send,
  ]
  steps.map(call)
}

// Returns each buffer twice, so that a stale return races with the buffer's next use.
fn consume(limit: Size) -> List<Call<Operation, Answer>> {
  var calls = List<Call<Operation, Answer>>()
  for _ in 0..4 {
    reaping = call(:reap(limit))
    calls.push(reaping)
    some(:batch(batch)) = reaping.result else continue  // The simulator cut it off.
    for loan in batch.filter_map(completion => completion.loan()) {
      for _ in 0..2 { calls.push(call(:give_back(loan))) }
    }
  }

  calls
}

fn run_two_of_each() -> List<Call<Operation, Answer>> {
  concurrency_check.merge(tasks.map_index(4, i => if i < 2 { produce(i) } else { consume(i - 1) }))
}

test "reaps and returns fit some order of the ring's operations"
    with SharedDevice = Device(layout), Posted = PostedCompletions {} {
  calls = simulate(run_two_of_each)
  expect concurrency_check.find_violation(Model {}, calls, fits) is none
}

test "at no step has a request completed after its final completion"
    with SharedDevice = Device(layout), Posted = PostedCompletions {} {
  _ = always(() => Posted.is_sound(), () => simulate(run_two_of_each))
}

test "a lease that's given back frees its buffer, and one that's lost doesn't"
    with SharedDevice = Device(Layout { ..layout, buffers_per_group: 1 }) {
  is_lost = each(false, true)
  _ = SharedDevice.post_receive(0, 0)
  _ = SharedDevice.deliver(0, "data", dropped: 0)
  batch = reap(5)
  for reaped in take batch {
    lease = take reaped.lease else panic("data has a lease")
    expect lease.read() == "data".bytes and SharedDevice.free_buffers(0) == 0
    if is_lost { lease.report_lost() } else { lease.give_back() }
  }

  expect SharedDevice.free_buffers(0) == if is_lost { 0 } else { 1 }
}
