// How long each chunk took, from its arrival until its buffer was processed, in exact percentiles.
import ../completion { Loan }
import ../timeline { Time }

pub type Latencies {
  // A run may have millions of latencies, so equal ones are counted together.
  counts: Map<Time, Int> = Map(),

  // When the chunks in each unprocessed buffer arrived.
  arrival_times: Map<Loan, List<Time>> = Map(),
}

pub data Summary { median: Time, p99: Time, longest: Time }

pub fn Latencies.new() -> Latencies { Latencies {} }

// Call this for each chunk that the buffer holds any bytes of.
pub fn Latencies.begin(edit self, loan: Loan, arrival: Time) {
  @arrival_times.get_or_insert(loan, []).push(arrival)
}

// The buffer has been processed, which gives each of its chunks a latency.
pub fn Latencies.end(edit self, loan: Loan, time: Time) {
  arrivals = @arrival_times.swap_remove(loan) else panic("a buffer's bytes came from a queue")
  for arrival in arrivals { @add(time - arrival) }
}

pub fn Latencies.add(edit self, latency: Time) { @counts.increment(latency) }

// Returns none if there are no latencies.
pub fn Latencies.summary(self) -> Summary? {
  var ascending = @counts.keys()
  ascending.sort()
  longest = try ascending.last()
  Summary { median: @percentile(ascending, 50), p99: @percentile(ascending, 99), longest }
}

// The smallest latency that at least this share of them don't exceed.
fn Latencies.percentile(self, ascending: [Time], percent: Int) -> Time {
  total = @counts.values().sum()
  var covered = 0
  for latency in ascending {
    covered += @counts.get(latency) else panic("each latency has a count")
    if covered * 100 >= total * percent { return latency }
  }

  panic("the longest latency covers them all")
}

test "a percentile is the first latency to reach its share" {
  (count, median, p99) = each((1, 1, 1), (2, 1, 2), (3, 2, 3), (100, 50, 99), (101, 51, 100))
  var latencies = Latencies()
  for latency in reverse 1..=count { latencies.add(latency) }
  expect latencies.summary() == Summary { median, p99, longest: count }
}

expect Latencies().summary() is none
