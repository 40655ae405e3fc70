// What --cancel-at does to requests, stalls and waiting data, and when it does nothing.
import server/scenarios
import ../main { printed, ringsim }

with scenarios

// Only the chunks at 10 and 20 come before the cancel.
test "a cancel ends the request, and what was posted is still processed" {
  arguments = "--connections 1 --chunks 3 --chunk-size 100 --gap 10us --consumers 1 --work 8us "
    + "--cancel-at 25us --jitter 0"
  expect ringsim(arguments) == printed("""
    time         0.028 ms, simulated
    received     200 bytes in 2 buffers
    throughput   7.14 MB/s, 71,428 buffers/s
    connections  0 closed, 1 canceled
    requests     1: 0 closed, 0 out of buffers, 1 canceled
    stalls       none
    buffers      at most 1 in use
    ring         at most 1 slot in use, 0 waits for a slot
    arrived      200 bytes in 2 chunks, 0 bytes left queued
    queues       at most 100 bytes, on connection 0
    drops        none
    latency      median 0.008 ms, p99 0.008 ms, longest 0.008 ms
    misuse       none
    """)
}

test "a cancel stops every request at once, however crowded the ring is" {
  arguments = "--connections 200 --chunks 100 --gap 1ms --buffers 256 --consumers 1 "
    + "--cancel-at 10500us --jitter 0"
  expect ringsim(arguments) == printed("""
    time         11.560 ms, simulated
    received     360,448 bytes in 352 buffers
    throughput   31.18 MB/s, 30,449 buffers/s
    connections  0 closed, 200 canceled
    requests     200: 0 closed, 0 out of buffers, 200 canceled
    stalls       none
    buffers      at most 40 in use
    ring         at most 32 slots in use, 530 waits for a slot
    arrived      2,048,000 bytes in 2,000 chunks, 1,687,552 bytes left queued
    queues       at most 9,216 bytes, on connection 136
    drops        none
    latency      median 5.150 ms, p99 9.470 ms, longest 9.560 ms
    misuse       none
    """)
}

// Three connections wait for a slot at 10, and one of them gets it. All four cancels wait too.
test "data that's waiting for a slot at the cancel is never delivered" {
  arguments = "--connections 4 --chunks 2 --gap 10us --ring 1 --consumers 1 --batch 1 --work 100us "
    + "--cancel-at 15us --jitter 0"
  expect ringsim(arguments) == printed("""
    time         0.210 ms, simulated
    received     2,048 bytes in 2 buffers
    throughput   9.75 MB/s, 9,523 buffers/s
    connections  0 closed, 4 canceled
    requests     4: 0 closed, 0 out of buffers, 4 canceled
    stalls       none
    buffers      at most 2 in use
    ring         at most 1 slot in use, 7 waits for a slot
    arrived      4,096 bytes in 4 chunks, 2,048 bytes left queued
    queues       at most 1,024 bytes, on connection 0
    drops        none
    latency      median 0.100 ms, p99 0.200 ms, longest 0.200 ms
    misuse       none
    """)
}

// The second chunk fills the ring from 20 to 110.
test "a connection whose close is waiting for a slot counts as canceled alone" {
  arguments = "--connections 1 --chunks 2 --gap 10us --ring 1 --consumers 1 --work 100us "
    + "--cancel-at 25us --jitter 0"
  expect ringsim(arguments) == printed("""
    time         0.210 ms, simulated
    received     2,048 bytes in 2 buffers
    throughput   9.75 MB/s, 9,523 buffers/s
    connections  0 closed, 1 canceled
    requests     1: 0 closed, 0 out of buffers, 1 canceled
    stalls       none
    buffers      at most 2 in use
    ring         at most 1 slot in use, 2 waits for a slot
    arrived      2,048 bytes in 2 chunks, 0 bytes left queued
    queues       at most 1,024 bytes, on connection 0
    drops        none
    latency      median 0.100 ms, p99 0.190 ms, longest 0.190 ms
    misuse       none
    """)
}

// Each chunk needs three buffers, and each connection has had two by the cancel.
test "the rest of a split chunk is never delivered after a cancel" {
  arguments = "--connections 2 --chunks 3 --chunk-size 5000 --gap 10us --ring 2 --consumers 1 "
    + "--work 100us --cancel-at 50us --jitter 0"
  expect ringsim(arguments) == printed("""
    time         0.410 ms, simulated
    received     8,192 bytes in 4 buffers
    throughput   19.98 MB/s, 9,756 buffers/s
    connections  0 closed, 2 canceled
    requests     2: 0 closed, 0 out of buffers, 2 canceled
    stalls       none
    buffers      at most 4 in use
    ring         at most 2 slots in use, 3 waits for a slot
    arrived      30,000 bytes in 6 chunks, 21,808 bytes left queued
    queues       at most 10,904 bytes, on connection 0
    drops        none
    latency      median 0.200 ms, p99 0.400 ms, longest 0.400 ms
    misuse       none
    """)
}

test "a chunk that arrives at the very time of the cancel is never delivered" {
  arguments =
    "--connections 2 --chunks 5 --gap 10us --consumers 1 --work 2us --cancel-at 30us --jitter 0"
  expect ringsim(arguments) == printed("""
    time         0.030 ms, simulated
    received     4,096 bytes in 4 buffers
    throughput   136.53 MB/s, 133,333 buffers/s
    connections  0 closed, 2 canceled
    requests     2: 0 closed, 0 out of buffers, 2 canceled
    stalls       none
    buffers      at most 2 in use
    ring         at most 2 slots in use, 0 waits for a slot
    arrived      4,096 bytes in 4 chunks, 0 bytes left queued
    queues       at most 1,024 bytes, on connection 0
    drops        none
    latency      median 0.002 ms, p99 0.004 ms, longest 0.004 ms
    misuse       none
    """)
}

test "a close at the very time of the cancel is canceled" {
  arguments = "--chunks 0 --cancel-at 0s"
  report = ringsim(arguments).stdout
  expect report.contains("0 closed, 4 canceled\nrequests     4: 0 closed, 0 out of buffers")
}

test "a cancel at time 0 goes ahead of every close, even through a ring of one slot" {
  arguments = "--connections 3 --chunks 0 --ring 1 --consumers 1 --cancel-at 0us --jitter 0 --trace"
  expect ringsim(arguments) == printed("""
           0 us  request 0.1 is posted for group 0
           0 us  request 1.1 is posted for group 0
           0 us  request 2.1 is posted for group 0
           0 us  request 0.1 completes: FINAL, canceled
           0 us  connection 1 waits for a slot in the ring
           0 us  consumer 0 reaps 1
           0 us  request 1.1 completes: FINAL, canceled
           0 us  connection 2 waits for a slot in the ring
           0 us  consumer 0 reaps 1
           0 us  request 2.1 completes: FINAL, canceled
           0 us  consumer 0 reaps 1
    time         0.000 ms, simulated
    received     0 bytes in 0 buffers
    throughput   not measured, since no time passed
    connections  0 closed, 3 canceled
    requests     3: 0 closed, 0 out of buffers, 3 canceled
    stalls       none
    buffers      at most 0 in use
    ring         at most 1 slot in use, 2 waits for a slot
    arrived      0 bytes in 0 chunks, 0 bytes left queued
    queues       none
    drops        none
    latency      none
    misuse       none
    """)
}

// The second consumer sees the stall at 20, and the buffer isn't back until 35.
test "a connection that's stalled at the cancel gets no new request" {
  arguments = "--connections 1 --chunks 3 --chunk-size 100 --gap 10us --buffers 1 --consumers 2 "
    + "--work 25us --cancel-at 27us --jitter 0"
  report = ringsim(arguments).stdout
  expect report.contains("0 closed, 1 canceled\nrequests     1: 0 closed, 1 out of buffers")
  expect report.contains("1: 0.007 ms in all")
}

// The stall begins at 20, and the consumer is busy until 110.
test "a stall ends at the cancel, though its final completion is read later" {
  arguments = "--connections 1 --chunks 3 --gap 10us --buffers 1 --consumers 1 --work 100us "
    + "--cancel-at 25us --jitter 0 --trace"
  expect ringsim(arguments) == printed("""
           0 us  request 0.1 is posted for group 0
          10 us  request 0.1 completes: buffer 0.0, length 1024
          10 us  consumer 0 reaps 1
          20 us  request 0.1 completes: FINAL, out of buffers
          25 us  connection 0 is canceled while stalled
         110 us  consumer 0 has processed buffer 0.0
         110 us  consumer 0 returns buffer 0.0
         110 us  consumer 0 reaps 1
    time         0.110 ms, simulated
    received     1,024 bytes in 1 buffer
    throughput   9.31 MB/s, 9,090 buffers/s
    connections  0 closed, 1 canceled
    requests     1: 0 closed, 1 out of buffers, 0 canceled
    stalls       1: 0.005 ms in all, longest 0.005 ms
    buffers      at most 1 in use
    ring         at most 1 slot in use, 0 waits for a slot
    arrived      2,048 bytes in 2 chunks, 1,024 bytes left queued
    queues       at most 1,024 bytes, on connection 0
    drops        none
    latency      median 0.100 ms, p99 0.100 ms, longest 0.100 ms
    misuse       none
    """)
}

// Connection 1 stalls at 10. At 110, connection 0 is ahead of it for a slot and takes the buffer.
// Connection 0's last chunk then waits its turn until the cancel, so it never stalls.
test "a stall goes on if other data takes the buffer first, and ends at the cancel" {
  arguments = "--connections 2 --chunks 3 --gap 10us --buffers 1 --ring 1 --consumers 1 --batch 1 "
    + "--work 100us --cancel-at 115us --jitter 0"
  expect ringsim(arguments) == printed("""
    time         0.210 ms, simulated
    received     2,048 bytes in 2 buffers
    throughput   9.75 MB/s, 9,523 buffers/s
    connections  0 closed, 2 canceled
    requests     3: 0 closed, 2 out of buffers, 1 canceled
    stalls       1: 0.105 ms in all, longest 0.105 ms
    buffers      at most 1 in use
    ring         at most 1 slot in use, 5 waits for a slot
    arrived      6,144 bytes in 6 chunks, 4,096 bytes left queued
    queues       at most 3,072 bytes, on connection 1
    drops        none
    latency      median 0.100 ms, p99 0.190 ms, longest 0.190 ms
    misuse       none
    """)
}

// Connection 1 stalls at 10, and at 115 its second request is waiting for a slot. Connection 0
// stalls at 110.
test "a stall ends at the cancel, though its final completion is posted later" {
  arguments = "--connections 3 --chunks 3 --gap 10us --buffers 1 --ring 1 --consumers 1 --batch 1 "
    + "--work 100us --cancel-at 115us --jitter 0"
  expect ringsim(arguments) == printed("""
    time         0.210 ms, simulated
    received     2,048 bytes in 2 buffers
    throughput   9.75 MB/s, 9,523 buffers/s
    connections  0 closed, 3 canceled
    requests     4: 0 closed, 2 out of buffers, 2 canceled
    stalls       2: 0.110 ms in all, longest 0.105 ms
    buffers      at most 1 in use
    ring         at most 1 slot in use, 7 waits for a slot
    arrived      9,216 bytes in 9 chunks, 7,168 bytes left queued
    queues       at most 3,072 bytes, on connection 1
    drops        none
    latency      median 0.100 ms, p99 0.200 ms, longest 0.200 ms
    misuse       none
    """)
}

// Both connections close at 20, and the consumer is busy until 38.
test "a cancel after every close leaves the last buffers to be processed" {
  arguments =
    "--connections 2 --chunks 2 --gap 10us --consumers 1 --work 7us --cancel-at 35us --jitter 0"
  expect ringsim(arguments) == printed("""
    time         0.038 ms, simulated
    received     4,096 bytes in 4 buffers
    throughput   107.79 MB/s, 105,263 buffers/s
    connections  2 closed, 0 canceled
    requests     2: 2 closed, 0 out of buffers, 0 canceled
    stalls       none
    buffers      at most 3 in use
    ring         at most 4 slots in use, 0 waits for a slot
    arrived      4,096 bytes in 4 chunks, 0 bytes left queued
    queues       at most 1,024 bytes, on connection 0
    drops        none
    latency      median 0.011 ms, p99 0.018 ms, longest 0.018 ms
    misuse       none
    """)
}

test "a cancel after the end changes nothing" {
  arguments = "--connections 1 --chunks 3 --chunk-size 100 --gap 10us --consumers 1 --jitter 0"
  expect ringsim("{arguments} --cancel-at 1h") == ringsim(arguments)
}

// The only buffer is lost at 15, and the run ends at 20, when the second chunk finds the group dry.
test "a cancel after the end changes nothing, even for a starved connection" {
  arguments = "--connections 1 --chunks 3 --chunk-size 100 --gap 10us --buffers 1 --consumers 1 "
    + "--work 5us --misuse leak --jitter 0 --trace"
  time = each("21us", "1h")
  expect ringsim("{arguments} --cancel-at {time}") == ringsim(arguments)
}

// Each connection has a group of one buffer. Connection 0 loses its buffer at 14 and stalls at 20,
// and connection 1 has a chunk to come at 30.
test "a cancel before the end counts a starved connection as canceled" {
  arguments = "--connections 2 --chunks 3 --gap 10us --groups 2 --buffers 1 --consumers 1 "
    + "--work 4us --cancel-at 29us --misuse leak --jitter 0"
  report = ringsim(arguments).stdout
  expect report.contains("0 closed, 2 canceled\nrequests     2: 0 closed, 1 out of buffers")
  expect report.contains("1: 0.009 ms in all")
}
