// How queued chunks share a buffer with --coalesce.
import server/scenarios
import ../main { printed, ringsim }

with scenarios

test "coalescing never waits for more data" {
  arguments = "--connections 1 --chunks 3 --chunk-size 64 --gap 50us --coalesce --consumers 1 "
    + "--work 33us --jitter 0 --trace"
  expect ringsim(arguments) == printed("""
           0 us  request 0.1 is posted for group 0
          50 us  request 0.1 completes: buffer 0.0, length 64
          50 us  consumer 0 reaps 1
          83 us  consumer 0 has processed buffer 0.0
          83 us  consumer 0 returns buffer 0.0
         100 us  request 0.1 completes: buffer 0.0, length 64
         100 us  consumer 0 reaps 1
         133 us  consumer 0 has processed buffer 0.0
         133 us  consumer 0 returns buffer 0.0
         150 us  request 0.1 completes: buffer 0.0, length 64
         150 us  request 0.1 completes: FINAL, closed
         150 us  consumer 0 reaps 2
         183 us  consumer 0 has processed buffer 0.0
         183 us  consumer 0 returns buffer 0.0
    time         0.183 ms, simulated
    received     192 bytes in 3 buffers
    throughput   1.05 MB/s, 16,393 buffers/s
    connections  1 closed, 0 canceled
    requests     1: 1 closed, 0 out of buffers, 0 canceled
    stalls       none
    buffers      at most 1 in use
    ring         at most 2 slots in use, 0 waits for a slot
    arrived      192 bytes in 3 chunks, 0 bytes left queued
    queues       at most 64 bytes, on connection 0
    drops        none
    latency      median 0.033 ms, p99 0.033 ms, longest 0.033 ms
    misuse       none
    """)
}

test "after a stall, one buffer takes the backlog" {
  arguments = "--connections 1 --chunks 8 --chunk-size 64 --gap 10us --buffers 1 --coalesce "
    + "--ring 1 --consumers 1 --batch 1 --work 33us --jitter 0 --trace"
  expect ringsim(arguments) == printed("""
           0 us  request 0.1 is posted for group 0
          10 us  request 0.1 completes: buffer 0.0, length 64
          10 us  consumer 0 reaps 1
          20 us  request 0.1 completes: FINAL, out of buffers
          43 us  consumer 0 has processed buffer 0.0
          43 us  consumer 0 returns buffer 0.0
          43 us  consumer 0 reaps 1
          43 us  request 0.2 is posted for group 0
          43 us  request 0.2 completes: buffer 0.0, length 192
          43 us  consumer 0 reaps 1
          50 us  request 0.2 completes: FINAL, out of buffers
          76 us  consumer 0 has processed buffer 0.0
          76 us  consumer 0 returns buffer 0.0
          76 us  consumer 0 reaps 1
          76 us  request 0.3 is posted for group 0
          76 us  request 0.3 completes: buffer 0.0, length 192
          76 us  consumer 0 reaps 1
          80 us  request 0.3 completes: FINAL, out of buffers
         109 us  consumer 0 has processed buffer 0.0
         109 us  consumer 0 returns buffer 0.0
         109 us  consumer 0 reaps 1
         109 us  request 0.4 is posted for group 0
         109 us  request 0.4 completes: buffer 0.0, length 64
         109 us  connection 0 waits for a slot in the ring
         109 us  consumer 0 reaps 1
         109 us  request 0.4 completes: FINAL, closed
         142 us  consumer 0 has processed buffer 0.0
         142 us  consumer 0 returns buffer 0.0
         142 us  consumer 0 reaps 1
    time         0.142 ms, simulated
    received     512 bytes in 4 buffers
    throughput   3.61 MB/s, 28,169 buffers/s
    connections  1 closed, 0 canceled
    requests     4: 1 closed, 3 out of buffers, 0 canceled
    stalls       3: 0.078 ms in all, longest 0.029 ms
    buffers      at most 1 in use
    ring         at most 1 slot in use, 1 wait for a slot
    arrived      512 bytes in 8 chunks, 0 bytes left queued
    queues       at most 192 bytes, on connection 0
    drops        none
    latency      median 0.046 ms, p99 0.062 ms, longest 0.062 ms
    misuse       none
    """)
}

// At 84 the buffer fills partway through the chunk that arrived at 70.
test "a buffer may fill partway through a chunk, whose rest begins the next" {
  arguments = "--connections 1 --chunks 9 --chunk-size 100 --gap 10us --buffer-size 256 --coalesce "
    + "--ring 1 --consumers 1 --batch 1 --work 37us --jitter 0 --trace"
  expect ringsim(arguments) == printed("""
           0 us  request 0.1 is posted for group 0
          10 us  request 0.1 completes: buffer 0.0, length 100
          10 us  consumer 0 reaps 1
          20 us  request 0.1 completes: buffer 0.1, length 100
          30 us  connection 0 waits for a slot in the ring
          47 us  consumer 0 has processed buffer 0.0
          47 us  consumer 0 returns buffer 0.0
          47 us  consumer 0 reaps 1
          47 us  request 0.1 completes: buffer 0.0, length 200
          50 us  connection 0 waits for a slot in the ring
          84 us  consumer 0 has processed buffer 0.1
          84 us  consumer 0 returns buffer 0.1
          84 us  consumer 0 reaps 1
          84 us  request 0.1 completes: buffer 0.1, length 256
          84 us  connection 0 waits for a slot in the ring
         121 us  consumer 0 has processed buffer 0.0
         121 us  consumer 0 returns buffer 0.0
         121 us  consumer 0 reaps 1
         121 us  request 0.1 completes: buffer 0.0, length 244
         121 us  connection 0 waits for a slot in the ring
         158 us  consumer 0 has processed buffer 0.1
         158 us  consumer 0 returns buffer 0.1
         158 us  consumer 0 reaps 1
         158 us  request 0.1 completes: FINAL, closed
         195 us  consumer 0 has processed buffer 0.0
         195 us  consumer 0 returns buffer 0.0
         195 us  consumer 0 reaps 1
    time         0.195 ms, simulated
    received     900 bytes in 5 buffers
    throughput   4.62 MB/s, 25,641 buffers/s
    connections  1 closed, 0 canceled
    requests     1: 1 closed, 0 out of buffers, 0 canceled
    stalls       none
    buffers      at most 2 in use
    ring         at most 1 slot in use, 4 waits for a slot
    arrived      900 bytes in 9 chunks, 0 bytes left queued
    queues       at most 400 bytes, on connection 0
    drops        none
    latency      median 0.091 ms, p99 0.125 ms, longest 0.125 ms
    misuse       none
    """)
}

// At 40 and at 70, the slot comes free just as a chunk arrives.
test "a coalesced completion takes what arrives in its own microsecond" {
  arguments = "--connections 1 --chunks 7 --chunk-size 64 --gap 10us --coalesce --ring 1 "
    + "--consumers 1 --batch 1 --work 30us --jitter 0 --trace"
  expect ringsim(arguments) == printed("""
           0 us  request 0.1 is posted for group 0
          10 us  request 0.1 completes: buffer 0.0, length 64
          10 us  consumer 0 reaps 1
          20 us  request 0.1 completes: buffer 0.1, length 64
          30 us  connection 0 waits for a slot in the ring
          40 us  consumer 0 has processed buffer 0.0
          40 us  consumer 0 returns buffer 0.0
          40 us  consumer 0 reaps 1
          40 us  request 0.1 completes: buffer 0.0, length 128
          50 us  connection 0 waits for a slot in the ring
          70 us  consumer 0 has processed buffer 0.1
          70 us  consumer 0 returns buffer 0.1
          70 us  consumer 0 reaps 1
          70 us  request 0.1 completes: buffer 0.1, length 192
          70 us  connection 0 waits for a slot in the ring
         100 us  consumer 0 has processed buffer 0.0
         100 us  consumer 0 returns buffer 0.0
         100 us  consumer 0 reaps 1
         100 us  request 0.1 completes: FINAL, closed
         130 us  consumer 0 has processed buffer 0.1
         130 us  consumer 0 returns buffer 0.1
         130 us  consumer 0 reaps 1
    time         0.130 ms, simulated
    received     448 bytes in 4 buffers
    throughput   3.45 MB/s, 30,769 buffers/s
    connections  1 closed, 0 canceled
    requests     1: 1 closed, 0 out of buffers, 0 canceled
    stalls       none
    buffers      at most 2 in use
    ring         at most 1 slot in use, 3 waits for a slot
    arrived      448 bytes in 7 chunks, 0 bytes left queued
    queues       at most 192 bytes, on connection 0
    drops        none
    latency      median 0.060 ms, p99 0.080 ms, longest 0.080 ms
    misuse       none
    """)
}

test "the rest of a large chunk shares a buffer with the next" {
  arguments = "--connections 1 --chunks 4 --chunk-size 300 --gap 10us --buffer-size 256 --coalesce "
    + "--ring 1 --consumers 1 --batch 1 --work 37us --jitter 0 --trace"
  expect ringsim(arguments) == printed("""
           0 us  request 0.1 is posted for group 0
          10 us  request 0.1 completes: buffer 0.0, length 256
          10 us  consumer 0 reaps 1
          10 us  request 0.1 completes: buffer 0.1, length 44
          20 us  connection 0 waits for a slot in the ring
          47 us  consumer 0 has processed buffer 0.0
          47 us  consumer 0 returns buffer 0.0
          47 us  consumer 0 reaps 1
          47 us  request 0.1 completes: buffer 0.0, length 256
          47 us  connection 0 waits for a slot in the ring
          84 us  consumer 0 has processed buffer 0.1
          84 us  consumer 0 returns buffer 0.1
          84 us  consumer 0 reaps 1
          84 us  request 0.1 completes: buffer 0.1, length 256
          84 us  connection 0 waits for a slot in the ring
         121 us  consumer 0 has processed buffer 0.0
         121 us  consumer 0 returns buffer 0.0
         121 us  consumer 0 reaps 1
         121 us  request 0.1 completes: buffer 0.0, length 256
         121 us  connection 0 waits for a slot in the ring
         158 us  consumer 0 has processed buffer 0.1
         158 us  consumer 0 returns buffer 0.1
         158 us  consumer 0 reaps 1
         158 us  request 0.1 completes: buffer 0.1, length 132
         158 us  connection 0 waits for a slot in the ring
         195 us  consumer 0 has processed buffer 0.0
         195 us  consumer 0 returns buffer 0.0
         195 us  consumer 0 reaps 1
         195 us  request 0.1 completes: FINAL, closed
         232 us  consumer 0 has processed buffer 0.1
         232 us  consumer 0 returns buffer 0.1
         232 us  consumer 0 reaps 1
    time         0.232 ms, simulated
    received     1,200 bytes in 6 buffers
    throughput   5.17 MB/s, 25,862 buffers/s
    connections  1 closed, 0 canceled
    requests     1: 1 closed, 0 out of buffers, 0 canceled
    stalls       none
    buffers      at most 2 in use
    ring         at most 1 slot in use, 5 waits for a slot
    arrived      1,200 bytes in 4 chunks, 0 bytes left queued
    queues       at most 900 bytes, on connection 0
    drops        none
    latency      median 0.128 ms, p99 0.192 ms, longest 0.192 ms
    misuse       none
    """)
}

test "a cancel leaves queued what a coalesced completion was waiting to take" {
  arguments = "--connections 1 --chunks 20 --chunk-size 64 --gap 10us --coalesce --ring 1 "
    + "--consumers 1 --batch 1 --work 37us --cancel-at 105us --jitter 0 --trace"
  expect ringsim(arguments) == printed("""
           0 us  request 0.1 is posted for group 0
          10 us  request 0.1 completes: buffer 0.0, length 64
          10 us  consumer 0 reaps 1
          20 us  request 0.1 completes: buffer 0.1, length 64
          30 us  connection 0 waits for a slot in the ring
          47 us  consumer 0 has processed buffer 0.0
          47 us  consumer 0 returns buffer 0.0
          47 us  consumer 0 reaps 1
          47 us  request 0.1 completes: buffer 0.0, length 128
          50 us  connection 0 waits for a slot in the ring
          84 us  consumer 0 has processed buffer 0.1
          84 us  consumer 0 returns buffer 0.1
          84 us  consumer 0 reaps 1
          84 us  request 0.1 completes: buffer 0.1, length 256
          90 us  connection 0 waits for a slot in the ring
         105 us  connection 0 waits for a slot in the ring
         121 us  consumer 0 has processed buffer 0.0
         121 us  consumer 0 returns buffer 0.0
         121 us  consumer 0 reaps 1
         121 us  request 0.1 completes: FINAL, canceled
         158 us  consumer 0 has processed buffer 0.1
         158 us  consumer 0 returns buffer 0.1
         158 us  consumer 0 reaps 1
    time         0.158 ms, simulated
    received     512 bytes in 4 buffers
    throughput   3.24 MB/s, 25,316 buffers/s
    connections  0 closed, 1 canceled
    requests     1: 0 closed, 0 out of buffers, 1 canceled
    stalls       none
    buffers      at most 2 in use
    ring         at most 1 slot in use, 4 waits for a slot
    arrived      640 bytes in 10 chunks, 128 bytes left queued
    queues       at most 256 bytes, on connection 0
    drops        none
    latency      median 0.081 ms, p99 0.108 ms, longest 0.108 ms
    misuse       none
    """)
}

test "coalescing keeps up with a small queue, and drops nothing" {
  arguments = "--connections 1 --chunks 1000 --chunk-size 64 --gap 10us --queue 256 --coalesce "
    + "--ring 1 --consumers 1 --batch 1 --work 37us --jitter 0"
  expect ringsim(arguments) == printed("""
    time         10.074 ms, simulated
    received     64,000 bytes in 272 buffers
    throughput   6.35 MB/s, 27,000 buffers/s
    connections  1 closed, 0 canceled
    requests     1: 1 closed, 0 out of buffers, 0 canceled
    stalls       none
    buffers      at most 2 in use
    ring         at most 1 slot in use, 271 waits for a slot
    arrived      64,000 bytes in 1,000 chunks, 0 bytes left queued
    queues       at most 256 bytes, on connection 0
    drops        none
    latency      median 0.092 ms, p99 0.110 ms, longest 0.110 ms
    misuse       none
    """)
}

test "each connection coalesces only its own chunks, in its own turn" {
  arguments = "--connections 2 --chunks 8 --chunk-size 64 --gap 10us --coalesce --ring 1 "
    + "--consumers 1 --batch 1 --work 37us --jitter 0 --trace"
  expect ringsim(arguments) == printed("""
           0 us  request 0.1 is posted for group 0
           0 us  request 1.1 is posted for group 0
          10 us  request 0.1 completes: buffer 0.0, length 64
          10 us  connection 1 waits for a slot in the ring
          10 us  consumer 0 reaps 1
          10 us  request 1.1 completes: buffer 0.1, length 64
          20 us  connection 0 waits for a slot in the ring
          20 us  connection 1 waits for a slot in the ring
          47 us  consumer 0 has processed buffer 0.0
          47 us  consumer 0 returns buffer 0.0
          47 us  consumer 0 reaps 1
          47 us  request 0.1 completes: buffer 0.0, length 192
          50 us  connection 0 waits for a slot in the ring
          84 us  consumer 0 has processed buffer 0.1
          84 us  consumer 0 returns buffer 0.1
          84 us  consumer 0 reaps 1
          84 us  request 1.1 completes: buffer 0.1, length 448
          84 us  connection 1 waits for a slot in the ring
         121 us  consumer 0 has processed buffer 0.0
         121 us  consumer 0 returns buffer 0.0
         121 us  consumer 0 reaps 1
         121 us  request 0.1 completes: buffer 0.0, length 256
         121 us  connection 0 waits for a slot in the ring
         158 us  consumer 0 has processed buffer 0.1
         158 us  consumer 0 returns buffer 0.1
         158 us  consumer 0 reaps 1
         158 us  request 1.1 completes: FINAL, closed
         195 us  consumer 0 has processed buffer 0.0
         195 us  consumer 0 returns buffer 0.0
         195 us  consumer 0 reaps 1
         195 us  request 0.1 completes: FINAL, closed
         195 us  consumer 0 reaps 1
    time         0.195 ms, simulated
    received     1,024 bytes in 5 buffers
    throughput   5.25 MB/s, 25,641 buffers/s
    connections  2 closed, 0 canceled
    requests     2: 2 closed, 0 out of buffers, 0 canceled
    stalls       none
    buffers      at most 2 in use
    ring         at most 1 slot in use, 6 waits for a slot
    arrived      1,024 bytes in 16 chunks, 0 bytes left queued
    queues       at most 448 bytes, on connection 1
    drops        none
    latency      median 0.101 ms, p99 0.145 ms, longest 0.145 ms
    misuse       none
    """)
}

// The chunks at 30, 40 and 50 fill the queue, so the one at 60 is dropped. At 120 the queue holds
// 50 bytes from before that drop, and 200 from after it, which together would fit in a buffer.
// The latencies are 55, 100, then 145, 135 and 125, then 180, and then 215 and 205.
test "a coalesced completion stops at a drop, and the next one tells of it" {
  arguments = "--connections 1 --chunks 8 --chunk-size 100 --gap 10us --queue 300 "
    + "--buffer-size 250 --coalesce --ring 1 --consumers 1 --batch 1 --work 55us --jitter 0 --trace"
  output = ringsim(arguments).stdout
  expect output.lines().filter(line => line.contains("length")).join("\n") == """
          10 us  request 0.1 completes: buffer 0.0, length 100
          20 us  request 0.1 completes: buffer 0.1, length 100
          60 us  connection 0 drops a chunk, length 100
          65 us  request 0.1 completes: buffer 0.0, length 250
         120 us  request 0.1 completes: buffer 0.1, length 50
         175 us  request 0.1 completes: buffer 0.0, length 200, after 100 dropped
    """
  expect output.contains("median 0.135 ms, p99 0.215 ms, longest 0.215 ms")
}

test "a backlog drains in full buffers as far as its drops" {
  arguments = "--connections 1 --chunks 12 --chunk-size 40 --gap 10us --queue 160 --buffers 1 "
    + "--buffer-size 100 --coalesce --consumers 1 --work 47us --jitter 0 --trace"
  expect ringsim(arguments) == printed("""
           0 us  request 0.1 is posted for group 0
          10 us  request 0.1 completes: buffer 0.0, length 40
          10 us  consumer 0 reaps 1
          20 us  request 0.1 completes: FINAL, out of buffers
          57 us  consumer 0 has processed buffer 0.0
          57 us  consumer 0 returns buffer 0.0
          57 us  consumer 0 reaps 1
          57 us  request 0.2 is posted for group 0
          57 us  request 0.2 completes: buffer 0.0, length 100
          57 us  consumer 0 reaps 1
          57 us  request 0.2 completes: FINAL, out of buffers
          80 us  connection 0 drops a chunk, length 40
          90 us  connection 0 drops a chunk, length 40
         100 us  connection 0 drops a chunk, length 40
         104 us  consumer 0 has processed buffer 0.0
         104 us  consumer 0 returns buffer 0.0
         104 us  consumer 0 reaps 1
         104 us  request 0.3 is posted for group 0
         104 us  request 0.3 completes: buffer 0.0, length 100
         104 us  consumer 0 reaps 1
         104 us  request 0.3 completes: FINAL, out of buffers
         151 us  consumer 0 has processed buffer 0.0
         151 us  consumer 0 returns buffer 0.0
         151 us  consumer 0 reaps 1
         151 us  request 0.4 is posted for group 0
         151 us  request 0.4 completes: buffer 0.0, length 40
         151 us  consumer 0 reaps 1
         151 us  request 0.4 completes: FINAL, out of buffers
         198 us  consumer 0 has processed buffer 0.0
         198 us  consumer 0 returns buffer 0.0
         198 us  consumer 0 reaps 1
         198 us  request 0.5 is posted for group 0
         198 us  request 0.5 completes: buffer 0.0, length 80, after 120 dropped
         198 us  request 0.5 completes: FINAL, closed
         198 us  consumer 0 reaps 2
         245 us  consumer 0 has processed buffer 0.0
         245 us  consumer 0 returns buffer 0.0
    time         0.245 ms, simulated
    received     360 bytes in 5 buffers
    throughput   1.47 MB/s, 20,408 buffers/s
    connections  1 closed, 0 canceled
    requests     5: 1 closed, 4 out of buffers, 0 canceled
    stalls       4: 0.178 ms in all, longest 0.047 ms
    buffers      at most 1 in use
    ring         at most 2 slots in use, 0 waits for a slot
    arrived      480 bytes in 12 chunks, 0 bytes left queued
    queues       at most 160 bytes, on connection 0
    drops        120 bytes in 3 chunks, worst 3 on connection 0
    latency      median 0.091 ms, p99 0.135 ms, longest 0.135 ms
    misuse       none
    """)
}

test "a run that takes no time still coalesces, stalls and drops" {
  arguments = "--connections 2 --chunks 3 --chunk-size 100 --gap 0us --queue 200 --groups 5 "
    + "--buffers 1 --buffer-size 128 --coalesce --consumers 1 --work 0us --jitter 0 --trace"
  expect ringsim(arguments) == printed("""
           0 us  request 0.1 is posted for group 0
           0 us  request 1.1 is posted for group 1
           0 us  connection 0 drops a chunk, length 100
           0 us  connection 1 drops a chunk, length 100
           0 us  request 0.1 completes: buffer 0.0, length 128
           0 us  request 1.1 completes: buffer 1.0, length 128
           0 us  consumer 0 reaps 2
           0 us  request 0.1 completes: FINAL, out of buffers
           0 us  request 1.1 completes: FINAL, out of buffers
           0 us  consumer 0 has processed buffer 0.0
           0 us  consumer 0 returns buffer 0.0
           0 us  consumer 0 has processed buffer 1.0
           0 us  consumer 0 returns buffer 1.0
           0 us  consumer 0 reaps 2
           0 us  request 0.2 is posted for group 0
           0 us  request 1.2 is posted for group 1
           0 us  request 0.2 completes: buffer 0.0, length 72
           0 us  request 0.2 completes: FINAL, closed, after 100 dropped
           0 us  request 1.2 completes: buffer 1.0, length 72
           0 us  request 1.2 completes: FINAL, closed, after 100 dropped
           0 us  consumer 0 reaps 4
           0 us  consumer 0 has processed buffer 0.0
           0 us  consumer 0 returns buffer 0.0
           0 us  consumer 0 has processed buffer 1.0
           0 us  consumer 0 returns buffer 1.0
    time         0.000 ms, simulated
    received     400 bytes in 4 buffers
    throughput   not measured, since no time passed
    connections  2 closed, 0 canceled
    requests     4: 2 closed, 2 out of buffers, 0 canceled
    stalls       2: 0.000 ms in all, longest 0.000 ms
    buffers      at most 2 in use
    ring         at most 4 slots in use, 0 waits for a slot
    arrived      600 bytes in 6 chunks, 0 bytes left queued
    queues       at most 200 bytes, on connection 0
    drops        200 bytes in 2 chunks, worst 1 on connection 0
    latency      median 0.000 ms, p99 0.000 ms, longest 0.000 ms
    misuse       none
    """)
}
