// One connection's queue: the bytes that have arrived and been kept, but aren't yet posted. It only
// stores their places in the stream, so a long queue takes no more memory unless it has gaps.
import ./completion { ByteCount }

pub type Limit = Int where it >= 1, "has to be at least 1"

// Bytes that are next to each other in the stream.
data Span { start: ByteCount, end: ByteCount }

pub type Queue {
  limit: Limit?,
  size: ByteCount = 0,
  arrived: ByteCount = 0,  // It includes dropped bytes, so it's where the next chunk starts.
  spans: Deque<Span> = Deque(),
}
  // It never holds more than its limit.
  claim if @limit is some(limit) { @size <= limit }
  claim @size == @spans.items().sum(span => span.end - span.start)

  // The spans are in order, and don't overlap.
  claim every span in @spans.items() { span.start < span.end <= @arrived }
  claim is_in_order(@spans.items())

  claim every method { @limit == old @limit }

spec fn is_in_order(spans: [Span]) -> Bool {
  every later in 0..spans.size {
    every earlier in 0..later { spans[earlier].end < spans[later].start }
  }
}

// Whether the byte at that place in the stream is queued.
spec fn Queue.holds(self, place: ByteCount) -> Bool {
  @spans.items().any(span => span.start <= place < span.end)
}

pub fn Queue.new(limit: Limit?) -> Queue {
  claim result.limit == limit and result.size == 0 and result.arrived == 0

  Queue { limit }
}

// Takes the stream's next chunk. Returns false if that's dropped.
pub fn Queue.offer(edit self, length: Int) -> Bool {
  require length > 0

  // A chunk is kept whole if it fits, and otherwise dropped whole.
  claim result == (@limit is not some(limit) or old @size + length <= limit)
  claim @arrived == old @arrived + length
  claim every place: ByteCount {
    @holds(place) == ((old self).holds(place) or (result and old @arrived <= place < @arrived))
  }

  start = @arrived
  @arrived += length
  if @limit is some(limit) and @size + length > limit { return false }

  @size += length
  if edit @spans.last() is some(last) and last.end == start {
    last.end = @arrived
  } else {
    @spans.push_back(Span { start, end: @arrived })
  }

  true
}

// The place of the first byte that's neither posted nor dropped. It may have yet to arrive.
pub fn Queue.front(self) -> ByteCount {
  claim if @size == 0 { result == @arrived } else { @holds(result) }
  claim every place: ByteCount {
    if @holds(place) { result <= place }
  }

  @spans.first()?.start else @arrived
}

// How many bytes can leave the front together: all that are queued, as far as the first drop.
pub fn Queue.unbroken_size(self) -> ByteCount {
  claim result >= 0 and not @holds(@front() + result)
  claim every place: ByteCount {
    if @front() <= place < @front() + result { @holds(place) }
  }

  first = @spans.first() else return 0
  first.end - first.start
}

// Takes bytes from the front. They can't have a drop among them.
pub fn Queue.remove(edit self, length: Int) {
  require @spans.first() is some(first) and 0 < length <= first.end - first.start

  claim @arrived == old @arrived and @size == old @size - length
  claim every place: ByteCount {
    @holds(place) == ((old self).holds(place) and place >= (old self).front() + length)
  }

  @size -= length
  if length < @spans[0].end - @spans[0].start {
    @spans[0].start += length
  } else {
    @spans.pop_front()
  }
}
