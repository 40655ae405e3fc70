// The lines of --trace.
import ./completion { Completion, Loan, RequestId }
import ./journal { Event }
import ./timeline { Time }

pub fn line(time: Time, event: Event) -> Text? {
  description = try describe(event)
  "{"{time}".pad_start(8)} us  {description}"
}

fn describe(event: Event) -> Text? {
  match event {
    :requested(request, group) => "{request_name(request)} is posted for group {group}"
    :canceled(_) => none  // Its final completion has the line.
    :gave_up(connection) => "connection {connection} is canceled while stalled"
    :queued(_, _) | :dequeued(_, _) => none
    :dropped(connection, length) => "connection {connection} drops a chunk, length {length}"
    :posted(completion) => describe_completion(completion)
    :joined_slot_line(connection) => "connection {connection} waits for a slot in the ring"
    :reaped(consumer, batch) => "consumer {consumer} reaps {batch.size}"
    :processed(consumer, loan, _) => "consumer {consumer} has processed {buffer_name(loan)}"
    :returned(consumer, loan) => "consumer {consumer} returns {buffer_name(loan)}"
    :lost(consumer, loan) => "misuse: consumer {consumer} lost {buffer_name(loan)}"
    :refused(misuse) => "misuse: the program {misuse.description}"
  }
}

fn describe_completion(completion: Completion) -> Text {
  detail = match completion.outcome {
    :data(loan, _, length) => "{buffer_name(loan)}, length {length}"
    :final(ending) => "FINAL, {ending.description}"
  }

  notice = if completion.dropped == 0 { "" } else { ", after {completion.dropped} dropped" }
  "{request_name(completion.request)} completes: {detail}{notice}"
}

fn request_name(request: RequestId) -> Text { "request {request.connection}.{request.number}" }

fn buffer_name(loan: Loan) -> Text { "buffer {loan.group}.{loan.id}" }
