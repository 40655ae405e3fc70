// When the simulated program misuses the interface, in each way that --misuse asks for.
import ./misuse { Misuse }
import ./options { Options }

pub shared port Chances = ChanceCounts { count }

pub type ChanceCounts { by_kind: Map<Misuse, Int> }

pub fn ChanceCounts.new() -> ChanceCounts { ChanceCounts { by_kind: Map() } }

// Counts one more, and returns how many came before it.
fn ChanceCounts.count(edit self, kind: Misuse) -> Int {
  edit total = @by_kind.get_or_insert(kind, 0)
  total += 1
  total - 1
}

// Call this once at each chance for that misuse. The first always counts, since a short run has
// few chances to post a request.
pub fn is_due(options: Options, kind: Misuse) -> Bool {
  options.misuse.has(kind) and Chances.count(kind) % options.misuse_every == 0
}
