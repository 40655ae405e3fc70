// Puts a run through every audit in this folder. The audits repeat the rules on purpose. Keep them
// apart from the code that they check, or one slip would change both.
import sim { always }
import ../journal { Event, Journal }
import ../options { Options }
import ../report
import ../simulation
import ../timeline { Time }
import ../totals { Totals }
import ../totals/latencies { Latencies }
import ./completions { Auditor }
import ./consumers
import ./deliveries
import ./figures
import ./queues

pub fn audit(options: Options) -> Auditor {
  var auditor = Auditor(options)
  with Journal = edit auditor {
    always(() => not Journal.has_posted_after_final, () => simulation.run(options))
  }

  queues.expect_right_arrivals(options, auditor.events)
  queues.expect_right_drops(options, auditor.events)
  deliveries.expect_right_posts(options, auditor.events)
  consumers.expect_right_work_and_requests(options, auditor.events)
  consumers.expect_misuse_on_schedule(options, auditor.events)
  expect_right_report(options, auditor.events)
  auditor
}

pub fn totals_of(events: [(Time, Event)]) -> Totals {
  var totals = Totals()
  for (time, event) in events { totals.add(time, event) }
  totals.finish()
  totals
}

fn expect_right_report(options: Options, events: [(Time, Event)]) {
  totals = totals_of(events)
  expect report.lines(totals) == figures.report_lines(options, events)

  // The report only shows three of the latencies, which could hide one that's missed or repeated.
  var expected = Latencies()
  for latency in figures.latencies(events) { expected.add(latency) }
  expect totals.latencies == expected
}
