// Audits which chunks arrive, and when. It has the whole run to look at, so it knows where that
// ends.
import ../journal { Event }
import ../options { Options }
import ../timeline { Time }
import ../traffic { Dice }

pub data Sent { arrival: Time, connection: Int, length: Int }

pub fn chunks_sent(options: Options, connection: Int) -> List<Sent> {
  var dice = Dice.for_connection(options, connection), arrival: Time = 0
  List.filled_by(options.chunks, _ => {
    arrival += dice.vary_time(options.gap)
    Sent { arrival, connection, length: dice.vary(options.chunk_size) }
  })
}

pub fn arrival_in(time: Time, event: Event) -> Sent? {
  :queued(connection, length) = event else return none
  Sent { arrival: time, connection, length }
}

// Just the chunks that are due before the cancel and by the run's end arrive, in order.
pub fn expect_on_time(options: Options, events: [(Time, Event)]) {
  (end, last) = events.last() else panic("every run posts a request")
  expect arrival_in(end, last) is none

  stop = min(end + 1, options.cancel_at.map(delay => Time(delay.micros())) else end + 1)
  sent = List.filled_by(options.connections, connection => chunks_sent(options, connection))
  due = sent.flat_map(chunks => chunks.filter(chunk => chunk.arrival < stop))
  expect events.filter_map(((time, event)) => arrival_in(time, event))
    == due.sorted_by(chunk => chunk.arrival)

  // Only the opening requests come before a microsecond's arrivals.
  var busy_at: Time? = none
  for (time, event) in events {
    if arrival_in(time, event) is not none {
      expect busy_at != time
    } else if time > 0 or event is not :requested(_, _) | :refused(_) {
      busy_at = time
    }
  }
}
