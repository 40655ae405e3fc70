// Which latencies the report counts when chunks share a buffer or are split.
import server/scenarios
import ../main { printed, ringsim }

with scenarios

// Most buffers hold one fresh chunk, but most chunks wait out a long stall.
test "the median counts each chunk of a backlog, though few buffers hold them" {
  arguments = "--chunk-size 64 --gap 10us --coalesce --jitter 0"
  expect ringsim(arguments) == printed("""
    time         11.220 ms, simulated
    received     256,000 bytes in 1,109 buffers
    throughput   22.82 MB/s, 98,841 buffers/s
    connections  4 closed, 0 canceled
    requests     227: 4 closed, 223 out of buffers, 0 canceled
    stalls       17: 32.390 ms in all, longest 10.110 ms
    buffers      at most 16 in use
    ring         at most 16 slots in use, 0 waits for a slot
    arrived      256,000 bytes in 4,000 chunks, 0 bytes left queued
    queues       at most 63,744 bytes, on connection 2
    drops        none
    latency      median 4.140 ms, p99 10.020 ms, longest 10.190 ms
    misuse       none
    """)
}

test "the same traffic with enough buffers has a lower median" {
  arguments = "--chunk-size 64 --gap 10us --buffers 64 --coalesce --jitter 0"
  expect ringsim(arguments) == printed("""
    time         10.470 ms, simulated
    received     256,000 bytes in 1,044 buffers
    throughput   24.45 MB/s, 99,713 buffers/s
    connections  4 closed, 0 canceled
    requests     4: 4 closed, 0 out of buffers, 0 canceled
    stalls       none
    buffers      at most 53 in use
    ring         at most 32 slots in use, 168 waits for a slot
    arrived      256,000 bytes in 4,000 chunks, 0 bytes left queued
    queues       at most 1,216 bytes, on connection 0
    drops        none
    latency      median 0.420 ms, p99 0.670 ms, longest 0.670 ms
    misuse       none
    """)
}

test "a split chunk has a latency in each of its buffers, and a dropped one has none" {
  arguments = "--connections 1 --chunks 14 --chunk-size 100 --gap 10us --queue 300 "
    + "--buffer-size 128 --coalesce --ring 1 --consumers 1 --batch 1 --work 37us --jitter 0 --trace"
  expect ringsim(arguments) == printed("""
           0 us  request 0.1 is posted for group 0
          10 us  request 0.1 completes: buffer 0.0, length 100
          10 us  consumer 0 reaps 1
          20 us  request 0.1 completes: buffer 0.1, length 100
          30 us  connection 0 waits for a slot in the ring
          47 us  consumer 0 has processed buffer 0.0
          47 us  consumer 0 returns buffer 0.0
          47 us  consumer 0 reaps 1
          47 us  request 0.1 completes: buffer 0.0, length 128
          47 us  connection 0 waits for a slot in the ring
          70 us  connection 0 drops a chunk, length 100
          80 us  connection 0 drops a chunk, length 100
          84 us  consumer 0 has processed buffer 0.1
          84 us  consumer 0 returns buffer 0.1
          84 us  consumer 0 reaps 1
          84 us  request 0.1 completes: buffer 0.1, length 128
          84 us  connection 0 waits for a slot in the ring
         100 us  connection 0 drops a chunk, length 100
         110 us  connection 0 drops a chunk, length 100
         120 us  connection 0 drops a chunk, length 100
         121 us  consumer 0 has processed buffer 0.0
         121 us  consumer 0 returns buffer 0.0
         121 us  consumer 0 reaps 1
         121 us  request 0.1 completes: buffer 0.0, length 128
         121 us  connection 0 waits for a slot in the ring
         140 us  connection 0 drops a chunk, length 100
         158 us  consumer 0 has processed buffer 0.1
         158 us  consumer 0 returns buffer 0.1
         158 us  consumer 0 reaps 1
         158 us  request 0.1 completes: buffer 0.1, length 16
         158 us  connection 0 waits for a slot in the ring
         195 us  consumer 0 has processed buffer 0.0
         195 us  consumer 0 returns buffer 0.0
         195 us  consumer 0 reaps 1
         195 us  request 0.1 completes: buffer 0.0, length 100, after 200 dropped
         195 us  connection 0 waits for a slot in the ring
         232 us  consumer 0 has processed buffer 0.1
         232 us  consumer 0 returns buffer 0.1
         232 us  consumer 0 reaps 1
         232 us  request 0.1 completes: buffer 0.1, length 100, after 300 dropped
         232 us  connection 0 waits for a slot in the ring
         269 us  consumer 0 has processed buffer 0.0
         269 us  consumer 0 returns buffer 0.0
         269 us  consumer 0 reaps 1
         269 us  request 0.1 completes: FINAL, closed, after 100 dropped
         306 us  consumer 0 has processed buffer 0.1
         306 us  consumer 0 returns buffer 0.1
         306 us  consumer 0 reaps 1
    time         0.306 ms, simulated
    received     800 bytes in 8 buffers
    throughput   2.61 MB/s, 26,143 buffers/s
    connections  1 closed, 0 canceled
    requests     1: 1 closed, 0 out of buffers, 0 canceled
    stalls       none
    buffers      at most 2 in use
    ring         at most 1 slot in use, 7 waits for a slot
    arrived      1,400 bytes in 14 chunks, 0 bytes left queued
    queues       at most 272 bytes, on connection 0
    drops        600 bytes in 6 chunks, worst 6 on connection 0
    latency      median 0.118 ms, p99 0.179 ms, longest 0.179 ms
    misuse       none
    """)
}

test "a leaked buffer has a latency for each of its chunks" {
  arguments = "--connections 1 --chunks 12 --chunk-size 64 --gap 10us --coalesce --ring 1 "
    + "--consumers 1 --batch 1 --work 37us --misuse leak --misuse-every 2 --jitter 0 --trace"
  expect ringsim(arguments) == printed(
    """
             0 us  request 0.1 is posted for group 0
            10 us  request 0.1 completes: buffer 0.0, length 64
            10 us  consumer 0 reaps 1
            20 us  request 0.1 completes: buffer 0.1, length 64
            30 us  connection 0 waits for a slot in the ring
            47 us  consumer 0 has processed buffer 0.0
            47 us  misuse: consumer 0 lost buffer 0.0
            47 us  consumer 0 reaps 1
            47 us  request 0.1 completes: buffer 0.2, length 128
            50 us  connection 0 waits for a slot in the ring
            84 us  consumer 0 has processed buffer 0.1
            84 us  consumer 0 returns buffer 0.1
            84 us  consumer 0 reaps 1
            84 us  request 0.1 completes: buffer 0.1, length 256
            90 us  connection 0 waits for a slot in the ring
           121 us  consumer 0 has processed buffer 0.2
           121 us  misuse: consumer 0 lost buffer 0.2
           121 us  consumer 0 reaps 1
           121 us  request 0.1 completes: buffer 0.3, length 256
           121 us  connection 0 waits for a slot in the ring
           158 us  consumer 0 has processed buffer 0.1
           158 us  consumer 0 returns buffer 0.1
           158 us  consumer 0 reaps 1
           158 us  request 0.1 completes: FINAL, closed
           195 us  consumer 0 has processed buffer 0.3
           195 us  misuse: consumer 0 lost buffer 0.3
           195 us  consumer 0 reaps 1
      time         0.195 ms, simulated
      received     768 bytes in 5 buffers
      throughput   3.94 MB/s, 25,641 buffers/s
      connections  1 closed, 0 canceled
      requests     1: 1 closed, 0 out of buffers, 0 canceled
      stalls       none
      buffers      at most 4 in use
      ring         at most 1 slot in use, 4 waits for a slot
      arrived      768 bytes in 12 chunks, 0 bytes left queued
      queues       at most 256 bytes, on connection 0
      drops        none
      latency      median 0.085 ms, p99 0.108 ms, longest 0.108 ms
      misuse       lost a buffer: 3 times, first at 0.047 ms
      """,
    exit_code: 1,
  )
}
