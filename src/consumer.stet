// The program's side: tasks that reap completions, process their bytes and return their buffers.
import ./arrivals
import ./completion { Completion }
import ./driver { Lease, Reaped, SharedDevice }
import ./journal { record }
import ./misuse_schedule
import ./options { Options }
import ./requests
import ./timeline { Actor, Timeline }
import ./traffic { Dice, stream_bytes }

type Consumer { number: Int, actor: read Actor, options: read Options, dice: Dice }

pub fn run(actor: Actor, options: Options, number: Int) {
  var consumer = Consumer { number, actor, options, dice: Dice.for_consumer(options, number) }
  loop {
    if consumer.handle_batch() == 0 and not actor.wait_for(:completion) { return }
  }
}

// Returns how many completions there were.
fn Consumer.handle_batch(edit self) -> Int {
  batch = driver.reap(@options.batch)
  var completions = List<Completion>()
  for reaped in batch { completions.push(reaped.completion) }
  if not completions.is_empty() {
    record(:reaped(@number, completions))
    Timeline.wake_one(:free_slot)
  }

  for reaped in take batch { @handle(reaped) }
  completions.size
}

fn Consumer.handle(edit self, take reaped: Reaped) {
  Reaped { completion, lease } = take reaped
  if take lease is some(held) {
    @process(completion, held)
    @settle(held)
  }

  if completion.outcome is :final(:out_of_buffers) {
    requests.stall(@options, completion.request.connection)
  }
}

fn Consumer.process(edit self, completion: Completion, lease: Lease) {
  :data(loan, offset, length) = completion.outcome else panic("only data has a lease")
  arrivals.sleep_until(@actor, Timeline.now() + @dice.vary_time(@options.work))

  // This comes after the work, so that it would notice a buffer that was reused in the meantime.
  if lease.read() != stream_bytes(completion.request.connection, offset, length) {
    panic("a buffer holds the bytes that were sent")
  }

  record(:processed(@number, loan, length))
}

fn Consumer.settle(self, take lease: Lease) {
  loan = lease.loan
  if misuse_schedule.is_due(@options, :leak) {
    lease.report_lost()
    return record(:lost(@number, loan))
  }

  lease.give_back()
  record(:returned(@number, loan))
  requests.resume_one(@options, loan.group)

  // The lease is gone, so these go straight to the device with the id that it had.
  if misuse_schedule.is_due(@options, :late_read) {
    _ = SharedDevice.read(loan) catch misuse { record(:refused(misuse)) }
  }

  if misuse_schedule.is_due(@options, :double_return) {
    SharedDevice.give_back(loan) catch misuse { record(:refused(misuse)) }
  }
}
