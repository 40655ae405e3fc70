// The options that tests generate for whole runs.
import ./misuse { Misuse }
import ./options { Options }
import ./ranges { Jitter }

// Small enough that groups run dry, rings fill and events tie.
pub type Few = Int where 1 <= it <= 4
pub type Some = Int where 0 <= it <= 8

// Enough connections to form long lines.
pub type Crowd = Int where 5 <= it <= 16

pub data Draw {
  connections: Few,
  chunks: Some,
  chunk_size: Few,
  gap: Some,
  spare_queue: Some,  // How far a queue's limit is above the smallest.
  groups: Few,
  buffers: Few,
  buffer_size: Few,
  ring_bits: Few,
  before_wrap: Some,
  consumers: Few,
  batch: Few,
  work: Some,
  jitter: Jitter,
  seed: Int,
}

// A test that calls this runs both with and without a limit on the queues.
pub fn Draw.options(self) -> Options {
  Options { ..@unlimited(), queue: each(none, 1 + @spare_queue) }
}

// A test that calls this, or `options`, runs both with and without coalescing.
pub fn Draw.unlimited(self) -> Options {
  Options {
    connections: @connections,
    chunks: @chunks,
    chunk_size: @chunk_size,
    gap: @gap * 1us,
    groups: @groups,
    buffers: @buffers,
    buffer_size: @buffer_size,
    coalesce: each(false, true),
    ring: 1 << (@ring_bits - 1),
    ring_start: u16(65_535 - @before_wrap),
    consumers: @consumers,
    batch: @batch,
    work: @work * 1us,
    jitter: @jitter,
    seed: @seed,
  }
}

// What goes wrong in a run: any misuse, and perhaps a cancel.
pub data Trouble { misuse: List<Misuse>, misuse_every: Few, cancel_step: Some? }

pub fn Trouble.added_to(self, options: Options) -> Options {
  Options {
    ..options,
    misuse: @misuse,
    misuse_every: @misuse_every,
    cancel_at: @cancel_step.map(step => step * 3us),
  }
}
