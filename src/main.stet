// ringsim [OPTIONS]
//
// Simulates one run of the receive interface, and prints its report. It exits with 1 if there was
// any misuse, and with 2 for a wrong option.
import cli
import ./driver { SharedDevice }
import ./journal { Event, Journal }
import ./options { Options }
import ./report
import ./simulation
import ./timeline { Time }
import ./totals { Totals }
import ./tracing

// Only a reap takes completions from the ring or marks buffers as taken, and only a lease's holder
// can report its buffer lost.
claim never uses SharedDevice.advance_head except [driver.reap]
claim never uses SharedDevice.mark_taken except [driver.reap]
claim never uses SharedDevice.mark_lost except [driver.Lease.report_lost]

shared type Observer { totals: Totals, prints_trace: Bool }

Observer is Journal {
  fn add(edit self, time: Time, event: Event) {
    if @prints_trace and tracing.line(time, event) is some(line) { Console.print(line) }
    @totals.add(time, event)
  }
}

fn main() -> u8 {
  chosen = cli.read<Options>("ringsim") catch e { return cli.report(e) }
  var observer = Observer { totals: Totals(), prints_trace: chosen.trace }
  with Journal = edit observer { simulation.run(chosen) }
  observer.totals.finish()

  for line in report.lines(observer.totals) { Console.print(line) }
  if observer.totals.has_misuse() { 1 } else { 0 }
}
