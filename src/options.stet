// What a run simulates. The comments on `Options` are the command's help.
import cli
import ./buffers { BufferCount }
import ./device { Layout }
import ./misuse { Misuse }
import ./queue { Limit }
import ./ranges { Count, Delay, Jitter, Positive }
import ./ring { Capacity }

// Simulates multishot receives through a completion ring, and reports throughput, stalls, drops,
// latency and misuse.
pub data Options {
  connections: Positive = 4,     // how many connections receive data
  chunks: Count = 1000,          // how many chunks arrive on each before it closes
  chunk_size: Positive = 1024,   // the average chunk, in bytes
  gap: Delay = 50us,             // the average time between a connection's chunks
  queue: Limit? = none,          // drop a chunk that would take its queue past N bytes
  groups: Positive = 1,          // how many buffer groups the connections are dealt among
  buffers: BufferCount = 16,     // how many buffers each group has
  buffer_size: Positive = 2048,  // the size of a buffer, in bytes
  coalesce: Bool = false,        // let a connection's queued chunks share a buffer
  ring: Capacity = 32,           // how many slots the ring has
  ring_start: u16 = 0,           // where the ring's 16-bit head and tail begin
  consumers: Positive = 3,       // how many tasks read completions
  batch: Positive = 8,           // the most completions that one reap takes
  work: Delay = 30us,            // the average time to process a buffer
  cancel_at: Delay? = none,      // cancel every request at this time, and post no more
  misuse: List<Misuse> = [],     // a mistake for the program to make
  misuse_every: Positive = 100,  // it makes each at its first chance, and then at one in N
  jitter: Jitter = 50,           // how far sizes and times vary from their averages, in percent
  seed: Int = 1,                 // chooses how they vary
  trace: Bool = false,           // print each event before the report
}

pub Options is cli.Cli { misuse as "--misuse" }

pub fn Options.layout(self) -> Layout {
  Layout {
    connections: @connections,
    groups: @groups,
    buffers_per_group: @buffers,
    buffer_size: @buffer_size,
    ring_capacity: @ring,
    ring_start: @ring_start,
  }
}

pub fn Options.group_of(self, connection: Int) -> Int { connection % @groups }
