// Audits the program's side of a run: how long its consumers take, when and in what order its
// connections get their requests, and when it misuses the interface.
import ../completion { Completion, Loan }
import ../journal { Event }
import ../misuse { Misuse }
import ../options { Options }
import ../timeline { Time }
import ../traffic { Dice }
import ./cancel
import ./figures

// The buffer that a consumer is working on.
data Job { loan: Loan, length: Int, done_at: Time, is_processed: Bool = false }

data Consumer { dice: Dice, unread: Deque<Completion> = Deque(), job: Job? = none }

data Group {
  free_count: Int,
  line: Deque<Int> = Deque(),  // The stalled connections whose "out of buffers" has been read.
  resumed: List<Int> = [],     // They've left the line, and have posted nothing since.
  return_count: Int = 0,
  new_request_count: Int = 0,  // It leaves out each connection's first.
}

type Program {
  options: Options,
  consumers: List<Consumer>,
  groups: List<Group>,
  slots_in_use: Int = 0,
  time: Time = 0,

  // The connections that have to get a request at this time, in order.
  owed: Deque<Int> = Deque(),
}

// Consumers reap at once, and spend just each buffer's own time on it. Connections get requests
// just when they're owed one, and in that order.
pub fn expect_right_work_and_requests(options: Options, events: [(Time, Event)]) {
  var program = Program {
    options,
    consumers: List.filled_by(options.consumers, n => Consumer {
      dice: Dice.for_consumer(options, n),
    }),
    groups: List.filled(options.groups, Group { free_count: options.buffers }),
  }

  for connection in 0..options.connections { program.owed.push_back(connection) }

  for (time, event) in events {
    if program.time < time { program.expect_nothing_due() }
    program.time = time
    program.follow(event)
  }

  program.expect_nothing_due()
}

// This has to hold whenever time passes.
fn Program.expect_nothing_due(self) {
  expect @owed.is_empty()
  expect @slots_in_use == 0 or @consumers.all(consumer => consumer.job is not none)

  // Nobody stays in line while there's a free buffer that no resumed connection is counting on.
  if not cancel.has_come(@options, @time) {
    expect @groups.all(group => group.line.is_empty() or group.free_count <= group.resumed.size)
  }

  // Whatever the rule for the line, nobody should stand in it while a buffer and a slot go unused.
  if not cancel.has_come(@options, @time) and @slots_in_use < @options.ring {
    expect @groups.all(group => group.line.is_empty() or group.free_count == 0)
  }
}

fn Program.follow(edit self, event: Event) {
  match event {
    :requested(request, group) => {
      expect @owed.pop_front() == request.connection
      expect group == request.connection % @options.groups

      // Whatever the rule for the line, the new requests shouldn't outnumber the returns.
      if request.number > 1 { @groups[group].new_request_count += 1 }
      expect @groups[group].new_request_count <= @groups[group].return_count
    }
    :posted(completion) => {
      @slots_in_use += 1
      connection = completion.request.connection
      @groups[connection % @options.groups].resumed.retain(other => other != connection)
      if completion.loan() is some(loan) { @groups[loan.group].free_count -= 1 }
    }
    :reaped(consumer, batch) => {
      expect @consumers[consumer].job is none
      @slots_in_use -= batch.size
      for completion in batch { @consumers[consumer].unread.push_back(completion) }
      @read_on(consumer)
    }
    :processed(consumer, loan, length) => {
      expect @consumers[consumer].job == Job { loan, length, done_at: @time }
      @consumers[consumer].job = Job { loan, length, done_at: @time, is_processed: true }
    }
    :returned(consumer, loan) => {
      @groups[loan.group].free_count += 1
      @groups[loan.group].return_count += 1
      @resume_first(loan.group)
      @finish_job(consumer, loan)
    }
    :lost(consumer, loan) => @finish_job(consumer, loan)
    :queued(_, _) | :dropped(_, _) | :dequeued(_, _) => {}
    :canceled(_) | :gave_up(_) | :joined_slot_line(_) | :refused(_) => {}
  }
}

fn Program.finish_job(edit self, consumer: Int, loan: Loan) {
  expect @consumers[consumer].job.take() is some(job)
    and job.loan == loan
    and job.is_processed
    and job.done_at == @time
  @read_on(consumer)
}

// Only data takes time, so a consumer reads its batch at once as far as the next buffer.
fn Program.read_on(edit self, consumer: Int) {
  while @consumers[consumer].unread.pop_front()
      is some(Completion { request, outcome, dropped: _ }) {
    match outcome {
      :data(loan, _, length) => {
        done_at = @time + @consumers[consumer].dice.vary_time(@options.work)
        @consumers[consumer].job = Job { loan, length, done_at }
        return
      }
      :final(:out_of_buffers) => {
        group = request.connection % @options.groups
        @groups[group].line.push_back(request.connection)
        @resume_first(group)
      }
      :final(:closed | :canceled) => {}
    }
  }
}

fn Program.resume_first(edit self, group: Int) {
  if cancel.has_come(@options, @time) or @groups[group].free_count <= @groups[group].resumed.size {
    return
  }

  connection = @groups[group].line.pop_front() else return
  @groups[group].resumed.push(connection)
  @owed.push_back(connection)
}

// Each misuse that was asked for is made at its first chance, and then at one in `misuse_every`.
pub fn expect_misuse_on_schedule(options: Options, events: [(Time, Event)]) {
  for kind in options.misuse {
    chances = times_of(events, event => is_chance(kind, event))
    expect times_of(events, event => figures.misuse_in(event) == kind)
      == chances.chunks(options.misuse_every).map(times => times[0])
  }
}

fn times_of(events: [(Time, Event)], is_wanted: fn(Event) -> Bool) -> List<Time> {
  events.filter(((_, event)) => is_wanted(event)).map(((time, _)) => time)
}

fn is_chance(kind: Misuse, event: Event) -> Bool {
  match kind {
    :leak => event is :processed(_, _, _)
    :double_return | :late_read => event is :returned(_, _)
    :double_post | :unknown_group => event is :requested(_, _)
  }
}
