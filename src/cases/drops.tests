// Which chunks --queue drops, and what the program is told of them.
import server/scenarios
import ../main { printed, ringsim }

with scenarios

test "a trace shows each drop, and the completion that tells of it" {
  arguments = "--connections 1 --chunks 9 --chunk-size 64 --gap 10us --queue 128 --ring 1 "
    + "--consumers 1 --batch 1 --work 33us --jitter 0 --trace"
  expect ringsim(arguments) == printed("""
           0 us  request 0.1 is posted for group 0
          10 us  request 0.1 completes: buffer 0.0, length 64
          10 us  consumer 0 reaps 1
          20 us  request 0.1 completes: buffer 0.1, length 64
          30 us  connection 0 waits for a slot in the ring
          43 us  consumer 0 has processed buffer 0.0
          43 us  consumer 0 returns buffer 0.0
          43 us  consumer 0 reaps 1
          43 us  request 0.1 completes: buffer 0.0, length 64
          43 us  connection 0 waits for a slot in the ring
          60 us  connection 0 drops a chunk, length 64
          70 us  connection 0 drops a chunk, length 64
          76 us  consumer 0 has processed buffer 0.1
          76 us  consumer 0 returns buffer 0.1
          76 us  consumer 0 reaps 1
          76 us  request 0.1 completes: buffer 0.1, length 64
          76 us  connection 0 waits for a slot in the ring
          90 us  connection 0 drops a chunk, length 64
         109 us  consumer 0 has processed buffer 0.0
         109 us  consumer 0 returns buffer 0.0
         109 us  consumer 0 reaps 1
         109 us  request 0.1 completes: buffer 0.0, length 64
         109 us  connection 0 waits for a slot in the ring
         142 us  consumer 0 has processed buffer 0.1
         142 us  consumer 0 returns buffer 0.1
         142 us  consumer 0 reaps 1
         142 us  request 0.1 completes: buffer 0.1, length 64, after 128 dropped
         142 us  connection 0 waits for a slot in the ring
         175 us  consumer 0 has processed buffer 0.0
         175 us  consumer 0 returns buffer 0.0
         175 us  consumer 0 reaps 1
         175 us  request 0.1 completes: FINAL, closed, after 64 dropped
         208 us  consumer 0 has processed buffer 0.1
         208 us  consumer 0 returns buffer 0.1
         208 us  consumer 0 reaps 1
    time         0.208 ms, simulated
    received     384 bytes in 6 buffers
    throughput   1.85 MB/s, 28,846 buffers/s
    connections  1 closed, 0 canceled
    requests     1: 1 closed, 0 out of buffers, 0 canceled
    stalls       none
    buffers      at most 2 in use
    ring         at most 1 slot in use, 5 waits for a slot
    arrived      576 bytes in 9 chunks, 0 bytes left queued
    queues       at most 128 bytes, on connection 0
    drops        192 bytes in 3 chunks, worst 3 on connection 0
    latency      median 0.079 ms, p99 0.128 ms, longest 0.128 ms
    misuse       none
    """)
}

// At 30 and at 50, the buffer comes back just as a chunk arrives.
test "a chunk is dropped before a completion in the same microsecond makes room" {
  arguments = "--connections 1 --chunks 6 --chunk-size 64 --gap 10us --queue 64 --buffers 1 "
    + "--consumers 1 --work 20us --jitter 0"
  expect ringsim(arguments) == printed("""
    time         0.090 ms, simulated
    received     256 bytes in 4 buffers
    throughput   2.84 MB/s, 44,444 buffers/s
    connections  1 closed, 0 canceled
    requests     4: 1 closed, 3 out of buffers, 0 canceled
    stalls       3: 0.030 ms in all, longest 0.010 ms
    buffers      at most 1 in use
    ring         at most 2 slots in use, 0 waits for a slot
    arrived      384 bytes in 6 chunks, 0 bytes left queued
    queues       at most 64 bytes, on connection 0
    drops        128 bytes in 2 chunks, worst 2 on connection 0
    latency      median 0.030 ms, p99 0.030 ms, longest 0.030 ms
    misuse       none
    """)
}

test "a split chunk leaves its queue piece by piece" {
  arguments = "--connections 1 --chunks 6 --chunk-size 100 --gap 10us --queue 120 --buffers 1 "
    + "--buffer-size 40 --consumers 1 --work 7us --jitter 0"
  expect ringsim(arguments) == printed("""
    time         0.094 ms, simulated
    received     400 bytes in 12 buffers
    throughput   4.26 MB/s, 127,659 buffers/s
    connections  1 closed, 0 canceled
    requests     12: 1 closed, 11 out of buffers, 0 canceled
    stalls       11: 0.077 ms in all, longest 0.007 ms
    buffers      at most 1 in use
    ring         at most 2 slots in use, 0 waits for a slot
    arrived      600 bytes in 6 chunks, 0 bytes left queued
    queues       at most 120 bytes, on connection 0
    drops        200 bytes in 2 chunks, worst 2 on connection 0
    latency      median 0.021 ms, p99 0.034 ms, longest 0.034 ms
    misuse       none
    """)
}

test "a chunk that's larger than the queue is always dropped, and the close waits for it" {
  arguments = "--connections 1 --chunks 3 --gap 10us --queue 1023 --consumers 1 --jitter 0"
  expect ringsim(arguments) == printed("""
    time         0.030 ms, simulated
    received     0 bytes in 0 buffers
    throughput   0.00 MB/s, 0 buffers/s
    connections  1 closed, 0 canceled
    requests     1: 1 closed, 0 out of buffers, 0 canceled
    stalls       none
    buffers      at most 0 in use
    ring         at most 1 slot in use, 0 waits for a slot
    arrived      3,072 bytes in 3 chunks, 0 bytes left queued
    queues       none
    drops        3,072 bytes in 3 chunks, worst 3 on connection 0
    latency      none
    misuse       none
    """)
}

test "a cancel stops the arrivals, and leaves what's queued" {
  arguments = "--connections 3 --chunks 1000000000 --chunk-size 64 --gap 10us --queue 200 "
    + "--buffers 1 --consumers 1 --batch 1 --work 37us --cancel-at 500us --jitter 0"
  expect ringsim(arguments) == printed("""
    time         0.528 ms, simulated
    received     896 bytes in 14 buffers
    throughput   1.70 MB/s, 26,515 buffers/s
    connections  0 closed, 3 canceled
    requests     16: 0 closed, 16 out of buffers, 0 canceled
    stalls       16: 1.460 ms in all, longest 0.111 ms
    buffers      at most 1 in use
    ring         at most 3 slots in use, 0 waits for a slot
    arrived      9,408 bytes in 147 chunks, 512 bytes left queued
    queues       at most 192 bytes, on connection 0
    drops        8,000 bytes in 125 chunks, worst 42 on connection 1
    latency      median 0.239 ms, p99 0.368 ms, longest 0.368 ms
    misuse       none
    """)
}

test "a canceled connection isn't told of its last drops" {
  arguments = "--connections 1 --chunks 8 --chunk-size 64 --gap 10us --queue 64 --buffers 1 "
    + "--consumers 1 --work 100us --cancel-at 55us --jitter 0 --trace"
  expect ringsim(arguments) == printed("""
           0 us  request 0.1 is posted for group 0
          10 us  request 0.1 completes: buffer 0.0, length 64
          10 us  consumer 0 reaps 1
          20 us  request 0.1 completes: FINAL, out of buffers
          30 us  connection 0 drops a chunk, length 64
          40 us  connection 0 drops a chunk, length 64
          50 us  connection 0 drops a chunk, length 64
          55 us  connection 0 is canceled while stalled
         110 us  consumer 0 has processed buffer 0.0
         110 us  consumer 0 returns buffer 0.0
         110 us  consumer 0 reaps 1
    time         0.110 ms, simulated
    received     64 bytes in 1 buffer
    throughput   0.58 MB/s, 9,090 buffers/s
    connections  0 closed, 1 canceled
    requests     1: 0 closed, 1 out of buffers, 0 canceled
    stalls       1: 0.035 ms in all, longest 0.035 ms
    buffers      at most 1 in use
    ring         at most 1 slot in use, 0 waits for a slot
    arrived      320 bytes in 5 chunks, 64 bytes left queued
    queues       at most 64 bytes, on connection 0
    drops        192 bytes in 3 chunks, worst 3 on connection 0
    latency      median 0.100 ms, p99 0.100 ms, longest 0.100 ms
    misuse       none
    """)
}

test "drops don't keep a starved run going, even until a later cancel" {
  arguments = "--connections 1 --chunks 1000 --chunk-size 64 --gap 10us --queue 128 --buffers 1 "
    + "--consumers 1 --work 45us --cancel-at 5000us --misuse leak --jitter 0"
  expect ringsim(arguments) == printed(
    """
      time         0.055 ms, simulated
      received     64 bytes in 1 buffer
      throughput   1.16 MB/s, 18,181 buffers/s
      connections  0 closed, 0 canceled, 1 starved by the loss of a whole group
      requests     1: 0 closed, 1 out of buffers, 0 canceled
      stalls       1: 0.035 ms in all, longest 0.035 ms
      buffers      at most 1 in use
      ring         at most 1 slot in use, 0 waits for a slot
      arrived      320 bytes in 5 chunks, 128 bytes left queued
      queues       at most 128 bytes, on connection 0
      drops        128 bytes in 2 chunks, worst 2 on connection 0
      latency      median 0.045 ms, p99 0.045 ms, longest 0.045 ms
      misuse       lost a buffer: 1 time, first at 0.055 ms
      """,
    exit_code: 1,
  )
}

// Connection 0 loses its group's only buffer at 13, and stalls at 20. Connection 1 closes at 50,
// and its last buffer is processed at 53.
test "a starved connection goes on dropping while another keeps the run going" {
  arguments = "--connections 2 --chunks 5 --chunk-size 10 --gap 10us --queue 10 --groups 2 "
    + "--buffers 1 --consumers 1 --work 3us --misuse leak --jitter 0 --trace"
  expect ringsim(arguments) == printed(
    """
             0 us  request 0.1 is posted for group 0
             0 us  request 1.1 is posted for group 1
            10 us  request 0.1 completes: buffer 0.0, length 10
            10 us  request 1.1 completes: buffer 1.0, length 10
            10 us  consumer 0 reaps 2
            13 us  consumer 0 has processed buffer 0.0
            13 us  misuse: consumer 0 lost buffer 0.0
            16 us  consumer 0 has processed buffer 1.0
            16 us  consumer 0 returns buffer 1.0
            20 us  request 0.1 completes: FINAL, out of buffers
            20 us  request 1.1 completes: buffer 1.0, length 10
            20 us  consumer 0 reaps 2
            23 us  consumer 0 has processed buffer 1.0
            23 us  consumer 0 returns buffer 1.0
            30 us  connection 0 drops a chunk, length 10
            30 us  request 1.1 completes: buffer 1.0, length 10
            30 us  consumer 0 reaps 1
            33 us  consumer 0 has processed buffer 1.0
            33 us  consumer 0 returns buffer 1.0
            40 us  connection 0 drops a chunk, length 10
            40 us  request 1.1 completes: buffer 1.0, length 10
            40 us  consumer 0 reaps 1
            43 us  consumer 0 has processed buffer 1.0
            43 us  consumer 0 returns buffer 1.0
            50 us  connection 0 drops a chunk, length 10
            50 us  request 1.1 completes: buffer 1.0, length 10
            50 us  request 1.1 completes: FINAL, closed
            50 us  consumer 0 reaps 2
            53 us  consumer 0 has processed buffer 1.0
            53 us  consumer 0 returns buffer 1.0
      time         0.053 ms, simulated
      received     60 bytes in 6 buffers
      throughput   1.13 MB/s, 113,207 buffers/s
      connections  1 closed, 0 canceled, 1 starved by the loss of a whole group
      requests     2: 1 closed, 1 out of buffers, 0 canceled
      stalls       1: 0.033 ms in all, longest 0.033 ms
      buffers      at most 2 in use
      ring         at most 2 slots in use, 0 waits for a slot
      arrived      100 bytes in 10 chunks, 10 bytes left queued
      queues       at most 10 bytes, on connection 0
      drops        30 bytes in 3 chunks, worst 3 on connection 0
      latency      median 0.003 ms, p99 0.006 ms, longest 0.006 ms
      misuse       lost a buffer: 1 time, first at 0.013 ms
      """,
    exit_code: 1,
  )
}

test "a microsecond's drops come first in the trace, by connection" {
  arguments = "--connections 2 --chunks 3 --gap 0s --queue 1024 --consumers 1 --jitter 0 --trace"
  expect ringsim(arguments).stdout.starts_with("""
           0 us  request 0.1 is posted for group 0
           0 us  request 1.1 is posted for group 0
           0 us  connection 0 drops a chunk, length 1024
           0 us  connection 0 drops a chunk, length 1024
           0 us  connection 1 drops a chunk, length 1024
           0 us  connection 1 drops a chunk, length 1024
           0 us  request 0.1 completes: buffer 0.0, length 1024
           0 us  request 0.1 completes: FINAL, closed, after 2048 dropped
    """)
}
