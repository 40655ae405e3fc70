// What the connections send, and how sizes and times vary.
import random { Rng }
import ./completion { ByteCount }
import ./options { Options }
import ./ranges { Jitter }
import ./timeline { Time }

// Each byte depends on its connection and its offset, so a consumer can tell if it got another's.
pub fn stream_bytes(connection: Int, offset: ByteCount, length: Size) -> List<u8> {
  start = u64.wrap(offset) +% (u64(connection) *% 0x1_0000_01b3)
  List.filled_by(length, i => u8(((start +% u64(i)) *% 0x9e37_79b9_7f4a_7c15) >> 56))
}

// Each connection and consumer has its own, so the traffic doesn't depend on how it's received.
pub type Dice { rng: Rng, jitter: Jitter }

pub fn Dice.for_connection(options: Options, connection: Int) -> Dice {
  Dice { rng: random.stream(options.seed, 2 * connection), jitter: options.jitter }
}

pub fn Dice.for_consumer(options: Options, consumer: Int) -> Dice {
  Dice { rng: random.stream(options.seed, 2 * consumer + 1), jitter: options.jitter }
}

// A number within the jitter of the average. It's only 0 if the average is.
pub fn Dice.vary(edit self, average: Int) -> Int {
  // The audits of drawn runs use the same dice, so they couldn't tell if this were wrong.
  claim if average >= 0 { 100 * (result - average).abs() <= average * @jitter }
  claim if average > 0 { result > 0 }

  spread = Int(i128(average) * @jitter / 100)
  average - spread + @rng.below(2 * spread + 1)
}

pub fn Dice.vary_time(edit self, average: Duration) -> i128 { @vary(average.micros()) }

// `start` and `end` are places in its connection's stream.
pub data Chunk { arrival: Time, start: ByteCount, end: ByteCount }

pub fn Chunk.length(self) -> Int { Int(@end - @start) }

// All that one connection sends, in order. It depends on the options alone, so it can be gone
// through again and needn't be stored.
pub type Chunks {
  dice: Dice,
  gap: Duration,
  chunk_size: Int,
  remaining: Int,
  latest: Chunk = Chunk { arrival: 0, start: 0, end: 0 },
}

pub fn Chunks.new(options: Options, connection: Int) -> Chunks {
  Chunks {
    dice: Dice.for_connection(options, connection),
    gap: options.gap,
    chunk_size: options.chunk_size,
    remaining: options.chunks,
  }
}

pub Chunks is Iterator {
  fn next(edit self) -> Chunk? {
    if @remaining == 0 { return none }
    @remaining -= 1
    arrival = @latest.arrival + @dice.vary_time(@gap)
    @latest = Chunk { arrival, start: @latest.end, end: @latest.end + @dice.vary(@chunk_size) }

    @latest
  }
}

// Returns the chunk that has the byte at `place`, or none if the stream ends before that. It can't
// go back to a chunk that it has passed.
pub fn Chunks.advance_to(edit self, place: ByteCount) -> Chunk? {
  require place >= @latest.start

  while @latest.end <= place { _ = try @next() }
  @latest
}

test "advancing to a place finds its chunk, as often as it's asked" {
  var chunks = Chunks(Options { chunks: 3, chunk_size: 10, gap: 5us, jitter: 0 }, 0)
  expect [0, 9, 20, 29, 30].map(place => chunks.advance_to(place)?.arrival) == [5, 5, 15, 15, none]
}

test "sizes cover the jitter's whole range, and no more" {
  var dice = Dice.for_connection(Options { jitter: 20 }, 0)
  sizes = List.filled_by(200, _ => dice.vary(10))
  expect Set.of(sizes) == Set.of([8, 9, 10, 11, 12])
}

expect stream_bytes(1, 0, 9)[4..] == stream_bytes(1, 4, 5)
expect stream_bytes(1, 0, 9) != stream_bytes(2, 0, 9)
