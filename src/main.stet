// ringsim [OPTIONS]
//
// Simulates one run of the receive interface, and prints its report.
import cli
import ./journal { Event, Journal }
import ./options { Options }
import ./report { Report }
import ./simulation
import ./timeline { Time }

shared type Observer { report: Report }

Observer is Journal {
  fn add(edit self, time: Time, event: Event) { @report.add(time, event) }
}

fn main() -> u8 {
  chosen = cli.read<Options>("ringsim") catch e { return cli.report(e) }
  var observer = Observer { report: Report() }
  with Journal = edit observer { simulation.run(chosen) }

  for line in observer.report.lines() { Console.print(line) }
  0
}
