// Everything that happens in a run, in order. The report is worked out from these events alone.
import ./completion { Completion, Loan, RequestId }
import ./misuse { Misuse }
import ./timeline { Time, Timeline }

pub type Event =
  | requested(request: RequestId, group: Int)
  | canceled(RequestId)       // Its final completion may be posted later.
  | gave_up(connection: Int)  // It was stalled at the cancel, so it had no request to cancel.
  | queued(connection: Int, length: Int)
  | dropped(connection: Int, length: Int)
  | posted(Completion)
  | dequeued(loan: Loan, arrival: Time)  // One for each chunk that the buffer holds any bytes of.
  | joined_slot_line(connection: Int)
  | reaped(consumer: Int, batch: List<Completion>)
  | processed(consumer: Int, loan: Loan, length: Int)
  | returned(consumer: Int, loan: Loan)
  | lost(consumer: Int, loan: Loan)
  | refused(Misuse)

pub port Journal {
  add(time: Time, event: Event)
}

pub fn record(event: Event) { Journal.add(Timeline.now(), event) }
