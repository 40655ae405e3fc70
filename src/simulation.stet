// One run: a task for each connection and each consumer, and one that starts and cancels them.
import tasks
import ./arrivals { Arrivals, ArrivalsState }
import ./consumer
import ./device { Device }
import ./driver { SharedDevice }
import ./link
import ./misuse_schedule { ChanceCounts, Chances }
import ./options { Options }
import ./requests { Stalled, StalledConnections }
import ./slots { SlotLine, SlotLineState }
import ./timeline { Actor, Timeline, TimelineState }

// Runs until nothing more can happen, and tells the Journal all that does.
pub fn run(options: Options) {
  // A run doesn't depend on the machine's clock or its random numbers.
  claim never uses Clock
  claim never uses Random

  // Time only passes in a sleep, and these two bring in the chunks that arrived during it.
  claim never uses Actor.sleep_until except [arrivals.sleep_until, arrivals.sleep_unless_run_ends]

  actor_count = 1 + options.consumers + options.connections
  with SharedDevice = Device(options.layout()),
      Timeline = TimelineState(actor_count),
      Arrivals = ArrivalsState(options),
      SlotLine = SlotLineState(),
      Stalled = StalledConnections(),
      Chances = ChanceCounts() {
    tasks.each_index(
      actor_count,
      number => timeline.act(number, actor => play(actor, options, number)),
    )
  }
}

// The actors take their first turns in this order. So every consumer is waiting before anything is
// posted, and the director goes ahead of every connection.
fn play(actor: Actor, options: Options, number: Int) {
  if number < options.consumers {
    consumer.run(actor, options, number)
  } else if number == options.consumers {
    direct(actor, options)
  } else {
    link.run(actor, options, number - options.consumers - 1)
  }
}

// A cancel goes ahead of every other turn in its microsecond. One at time 0 is part of this first
// turn, and a later one is booked before any connection or consumer books a turn.
fn direct(actor: Actor, options: Options) {
  for connection in 0..options.connections { requests.post(options, connection) }

  delay = options.cancel_at else return
  if delay == 0s or arrivals.sleep_unless_run_ends(actor, delay.micros()) {
    requests.cancel_all(actor, options)
  }
}
