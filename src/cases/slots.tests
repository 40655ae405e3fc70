// How completions wait for the ring's slots, and take turns for them.
import server/scenarios
import ../main { printed, ringsim }

with scenarios

// The second chunk fills the ring from 20 to 35, and the third from 35 to 60. So the third waits,
// and so does the close.
test "a full ring holds data up, and isn't a stall" {
  arguments = "--connections 1 --chunks 3 --chunk-size 100 --gap 10us --ring 1 --consumers 1 "
    + "--work 25us --jitter 0"
  expect ringsim(arguments) == printed("""
    time         0.085 ms, simulated
    received     300 bytes in 3 buffers
    throughput   3.53 MB/s, 35,294 buffers/s
    connections  1 closed, 0 canceled
    requests     1: 1 closed, 0 out of buffers, 0 canceled
    stalls       none
    buffers      at most 2 in use
    ring         at most 1 slot in use, 2 waits for a slot
    arrived      300 bytes in 3 chunks, 0 bytes left queued
    queues       at most 100 bytes, on connection 0
    drops        none
    latency      median 0.040 ms, p99 0.055 ms, longest 0.055 ms
    misuse       none
    """)
}

test "twins that compete for one slot get the same share" {
  arguments = "--connections 2 --gap 10us --ring 1 --consumers 1 --batch 1 --work 10us "
    + "--cancel-at 5ms --jitter 0"
  expect ringsim(arguments) == printed("""
    time         5.010 ms, simulated
    received     512,000 bytes in 500 buffers
    throughput   102.20 MB/s, 99,800 buffers/s
    connections  0 closed, 2 canceled
    requests     2: 0 closed, 0 out of buffers, 2 canceled
    stalls       none
    buffers      at most 2 in use
    ring         at most 1 slot in use, 503 waits for a slot
    arrived      1,021,952 bytes in 998 chunks, 509,952 bytes left queued
    queues       at most 256,000 bytes, on connection 1
    drops        none
    latency      median 1.260 ms, p99 2.480 ms, longest 2.510 ms
    misuse       none
    """)

  output = ringsim("{arguments} --trace").stdout
  for connection in 0..2 {
    expect output.count("request {connection}.1 completes: buffer") == 250
  }
}

// At 20 and at 30 the ring has a free slot, but the other connection is already waiting for it.
test "a completion that comes due at a reap waits behind those in line" {
  arguments = "--connections 2 --chunks 3 --gap 10us --ring 1 --consumers 1 --batch 1 --work 10us "
    + "--jitter 0 --trace"
  expect ringsim(arguments) == printed("""
           0 us  request 0.1 is posted for group 0
           0 us  request 1.1 is posted for group 0
          10 us  request 0.1 completes: buffer 0.0, length 1024
          10 us  connection 1 waits for a slot in the ring
          10 us  consumer 0 reaps 1
          10 us  request 1.1 completes: buffer 0.1, length 1024
          20 us  connection 0 waits for a slot in the ring
          20 us  consumer 0 has processed buffer 0.0
          20 us  consumer 0 returns buffer 0.0
          20 us  consumer 0 reaps 1
          20 us  connection 1 waits for a slot in the ring
          20 us  request 0.1 completes: buffer 0.0, length 1024
          30 us  consumer 0 has processed buffer 0.1
          30 us  consumer 0 returns buffer 0.1
          30 us  consumer 0 reaps 1
          30 us  connection 0 waits for a slot in the ring
          30 us  request 1.1 completes: buffer 0.1, length 1024
          30 us  connection 1 waits for a slot in the ring
          40 us  consumer 0 has processed buffer 0.0
          40 us  consumer 0 returns buffer 0.0
          40 us  consumer 0 reaps 1
          40 us  request 0.1 completes: buffer 0.0, length 1024
          40 us  connection 0 waits for a slot in the ring
          50 us  consumer 0 has processed buffer 0.1
          50 us  consumer 0 returns buffer 0.1
          50 us  consumer 0 reaps 1
          50 us  request 1.1 completes: buffer 0.1, length 1024
          50 us  connection 1 waits for a slot in the ring
          60 us  consumer 0 has processed buffer 0.0
          60 us  consumer 0 returns buffer 0.0
          60 us  consumer 0 reaps 1
          60 us  request 0.1 completes: FINAL, closed
          70 us  consumer 0 has processed buffer 0.1
          70 us  consumer 0 returns buffer 0.1
          70 us  consumer 0 reaps 1
          70 us  request 1.1 completes: FINAL, closed
          70 us  consumer 0 reaps 1
    time         0.070 ms, simulated
    received     6,144 bytes in 6 buffers
    throughput   87.77 MB/s, 85,714 buffers/s
    connections  2 closed, 0 canceled
    requests     2: 2 closed, 0 out of buffers, 0 canceled
    stalls       none
    buffers      at most 2 in use
    ring         at most 1 slot in use, 7 waits for a slot
    arrived      6,144 bytes in 6 chunks, 0 bytes left queued
    queues       at most 2,048 bytes, on connection 1
    drops        none
    latency      median 0.020 ms, p99 0.040 ms, longest 0.040 ms
    misuse       none
    """)
}

// The audits would also accept a reap before the last close, so this holds that tie steady.
test "each reap wakes a waiter, even if the one ahead of it has yet to post" {
  arguments = "--connections 7 --chunks 0 --ring 4 --consumers 1 --batch 3 --jitter 0 --trace"
  expect ringsim(arguments).stdout.contains("""
           0 us  connection 6 waits for a slot in the ring
           0 us  consumer 0 reaps 3
           0 us  consumer 0 reaps 1
           0 us  request 4.1 completes: FINAL, closed
           0 us  request 5.1 completes: FINAL, closed
           0 us  request 6.1 completes: FINAL, closed
           0 us  consumer 0 reaps 3
    """)
}

test "each piece of a split chunk takes a turn of its own" {
  arguments = "--connections 3 --chunks 2 --chunk-size 5000 --gap 10us --ring 2 --consumers 1 "
    + "--batch 2 --work 100us --cancel-at 650us --jitter 0"
  expect ringsim(arguments) == printed("""
    time         1.010 ms, simulated
    received     17,048 bytes in 10 buffers
    throughput   16.88 MB/s, 9,900 buffers/s
    connections  0 closed, 3 canceled
    requests     3: 0 closed, 0 out of buffers, 3 canceled
    stalls       none
    buffers      at most 4 in use
    ring         at most 2 slots in use, 12 waits for a slot
    arrived      30,000 bytes in 6 chunks, 12,952 bytes left queued
    queues       at most 7,952 bytes, on connection 1
    drops        none
    latency      median 0.500 ms, p99 1.000 ms, longest 1.000 ms
    misuse       none
    """)
}

test "a crowded ring loses nothing when its counters wrap" {
  arguments = "--connections 3 --chunks 6 --gap 10us --ring 2 --ring-start 65533 --consumers 2 "
    + "--batch 2 --work 17us --jitter 0"
  expect ringsim(arguments) == printed("""
    time         0.163 ms, simulated
    received     18,432 bytes in 18 buffers
    throughput   113.08 MB/s, 110,429 buffers/s
    connections  3 closed, 0 canceled
    requests     3: 3 closed, 0 out of buffers, 0 canceled
    stalls       none
    buffers      at most 5 in use
    ring         at most 2 slots in use, 16 waits for a slot
    arrived      18,432 bytes in 18 chunks, 0 bytes left queued
    queues       at most 3,072 bytes, on connection 0
    drops        none
    latency      median 0.055 ms, p99 0.103 ms, longest 0.103 ms
    misuse       none
    """)
}
