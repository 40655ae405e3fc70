import ./draws { Few, Some }

test "a chunk that just fits is kept, and the front skips one that doesn't" {
  var queue = Queue(5)
  expect queue.offer(3) and not queue.offer(3) and queue.offer(2) and not queue.offer(1)
  queue.remove(2)
  expect queue.front() == 2
  queue.remove(1)
  expect queue.front() == 6
  queue.remove(2)
  expect queue.front() == 9
}

test "the unbroken bytes span chunks, and stop at a drop" {
  var queue = Queue(6)
  expect queue.unbroken_size() == 0
  expect queue.offer(2) and queue.offer(3) and not queue.offer(2) and queue.offer(1)
  expect queue.unbroken_size() == 5
  queue.remove(4)
  expect queue.unbroken_size() == 1
  queue.remove(1)
  expect queue.front() == 7 and queue.unbroken_size() == 1
}

test "chunks with no drop between them share one span" {
  var queue = Queue(none)
  for _ in 0..100 { expect queue.offer(7) }
  expect queue.spans.size == 1
}

type Step = arrive(Few) | post

test "it matches a list of each queued byte's place" (room: Some?, steps: List<Step>) {
  limit: Limit? = room.map(n => n + 1)
  var queue = Queue(limit), places = List<Int>(), arrived = 0
  for step in steps {
    if step is :arrive(length) {
      fits = limit is not some(most) or places.size + length <= most
      expect queue.offer(length) == fits
      if fits { places += List.filled_by(length, i => arrived + i) }
      arrived += length
    } else if not places.is_empty() {
      queue.remove(1)
      _ = places.remove(0)
    }

    front = places.first() else arrived
    expect queue.front() == front

    var unbroken = 0
    while places.has(front + unbroken) { unbroken += 1 }
    expect queue.unbroken_size() == unbroken
  }
}
