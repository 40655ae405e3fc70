// The completion ring. Its head and tail are 16-bit counters that run freely and wrap, and a
// counter's low bits choose its slot.
import ./completion { Completion }

// A power of two divides the counters' range, so the slots stay in order across a wrap. At 65,536,
// a full ring would look like an empty one.
pub type Capacity = Int
  where 1 <= it <= 32_768 and (it & (it - 1)) == 0, "has to be a power of two from 1 to 32,768"

pub fn free_slots(head: u16, tail: u16, capacity: Capacity) -> Int {
  require tail -% head <= capacity

  claim 0 <= result <= capacity

  // The slots that aren't free are exactly those from the head up to the tail.
  claim (Int(head) + capacity - result) % 65_536 == tail

  capacity - Int(tail -% head)
}

fn slot_of(counter: u16, capacity: Capacity) -> Int {
  claim 0 <= result < capacity

  Int(counter) & (capacity - 1)
}

// The counter that's `distance` places after `head`.
spec fn counter_after(head: u16, distance: Int) -> u16 { head +% u16.wrap(distance) }

pub type Ring {
  pub readonly capacity: Capacity,
  pub readonly head: u16,
  pub readonly tail: u16,
  slots: List<Completion?>,

  // Everything that was ever posted, and everything that was ever reaped.
  pub readonly posted: ProofOnly<List<Completion>> = proof_only([]),
  pub readonly reaped: ProofOnly<List<Completion>> = proof_only([]),
}
  claim @slots.size == @capacity and @tail -% @head <= @capacity
  claim @posted.size == @reaped.size + Int(@tail -% @head)

  // Completions are reaped in the order they were posted, with none skipped or repeated.
  claim every i in 0..@reaped.size { @reaped[i] == @posted[i] }

  // The rest are waiting in their slots.
  claim every i in @reaped.size..@posted.size {
    @slots[slot_of(counter_after(@head, i - @reaped.size), @capacity)] == @posted[i]
  }

// Both counters begin at `start`.
pub fn Ring.new(capacity: Capacity, start: u16) -> Ring {
  claim result.capacity == capacity and result.posted.is_empty()

  Ring { capacity, head: start, tail: start, slots: List.filled(capacity, none) }
}

pub fn Ring.free_slots(self) -> Int {
  claim 0 <= result <= @capacity
  claim result == @capacity - (@posted.size - @reaped.size)

  free_slots(@head, @tail, @capacity)
}

pub fn Ring.post(edit self, completion: Completion) {
  require @free_slots() > 0

  claim @posted == old @posted + [completion] and @reaped == old @reaped

  // The tail's slot isn't that of any completion that's waiting.
  proof {
    prove every i in 0..Int(@tail -% @head) {
      slot_of(counter_after(@head, i), @capacity) != slot_of(@tail, @capacity)
    }
  }

  @slots[slot_of(@tail, @capacity)] = completion
  @tail +%= 1
  @posted = proof_only(@posted + [completion])
}

fn Ring.pop(edit self) -> Completion? {
  claim (result is none) == (old @reaped.size == old @posted.size)
  claim @reaped == if result is some(completion) { old @reaped + [completion] } else { old @reaped }
  claim @posted == old @posted

  if @head == @tail { return none }
  completion = @slots[slot_of(@head, @capacity)] else panic("a slot before the tail is filled")
  @head +%= 1
  @reaped = proof_only(@reaped + [completion])
  completion
}

// Advances the head past the oldest `limit` completions, or all if there are fewer.
pub fn Ring.reap(edit self, limit: Size) -> List<Completion> {
  claim result.size == min(limit, old @posted.size - old @reaped.size)
  claim @reaped == old @reaped + result and @posted == old @posted

  var batch = List<Completion>()
  while batch.size < limit and @pop() is some(completion) { batch.push(completion) }
  batch
}
