import ./completion { RequestId }

fn numbered(number: Int) -> Completion {
  Completion { request: RequestId { connection: 0, number }, outcome: :final(:closed) }
}

expect free_slots(0, 0, 8) == 8
expect free_slots(65_534, 1, 8) == 5
expect free_slots(65_535, 7, 8) == 0
expect free_slots(32_768, 0, 32_768) == 0
expect Capacity.of(0) is none and Capacity.of(12) is none and Capacity.of(65_536) is none

type Limit = Int where 0 <= it <= 9
type Step = post | post_until_full | reap(Limit)

test "a ring agrees with a plain list, across a wrap" (steps: List<Step>) {
  capacity = each(1, 2, 8)
  var ring = Ring(capacity, each(u16(0), 65_530, 65_535)), model = List<Completion>()
  for number, step in steps {
    match step {
      :post => if model.size < capacity {
        ring.post(numbered(number))
        model.push(numbered(number))
      }
      :post_until_full => for i in model.size..capacity {
        ring.post(numbered(1000 * number + i))
        model.push(numbered(1000 * number + i))
      }
      :reap(limit) => {
        rest = model.split_off(min(limit, model.size))
        expect ring.reap(limit) == model
        model = rest
      }
    }

    expect ring.free_slots() == capacity - model.size
  }
}

test "the largest ring fills and empties, lap after lap" {
  var ring = Ring(32_768, 40_000)
  for lap in 0..3 {
    completions = List.filled_by(32_768, i => numbered(lap + i))
    for completion in completions { ring.post(completion) }
    expect ring.free_slots() == 0
    expect ring.reap(40_000) == completions
    expect ring.free_slots() == 32_768
  }
}
