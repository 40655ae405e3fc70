// When a group runs dry, and how its stalled connections get new requests.
import server/scenarios
import ../main { printed, ringsim }

with scenarios

// The only buffer is in use from 10 to 35, 35 to 60 and 60 to 85. The second chunk stalls from 20
// to 35, and the third from 35 to 60, when it and the close are posted together.
test "a slow consumer stalls its connection" {
  arguments = "--connections 1 --chunks 3 --chunk-size 100 --gap 10us --buffers 1 --consumers 1 "
    + "--work 25us --jitter 0"
  expect ringsim(arguments) == printed("""
    time         0.085 ms, simulated
    received     300 bytes in 3 buffers
    throughput   3.53 MB/s, 35,294 buffers/s
    connections  1 closed, 0 canceled
    requests     3: 1 closed, 2 out of buffers, 0 canceled
    stalls       2: 0.040 ms in all, longest 0.025 ms
    buffers      at most 1 in use
    ring         at most 2 slots in use, 0 waits for a slot
    arrived      300 bytes in 3 chunks, 0 bytes left queued
    queues       at most 200 bytes, on connection 0
    drops        none
    latency      median 0.040 ms, p99 0.055 ms, longest 0.055 ms
    misuse       none
    """)
}

test "twins that compete for one buffer take turns" {
  arguments =
    "--connections 2 --gap 10us --buffers 1 --consumers 1 --work 10us --cancel-at 5ms --jitter 0"
  expect ringsim(arguments) == printed("""
    time         5.000 ms, simulated
    received     510,976 bytes in 499 buffers
    throughput   102.20 MB/s, 99,800 buffers/s
    connections  0 closed, 2 canceled
    requests     500: 0 closed, 500 out of buffers, 0 canceled
    stalls       500: 9.970 ms in all, longest 0.020 ms
    buffers      at most 1 in use
    ring         at most 2 slots in use, 0 waits for a slot
    arrived      1,021,952 bytes in 998 chunks, 510,976 bytes left queued
    queues       at most 256,000 bytes, on connection 0
    drops        none
    latency      median 1.260 ms, p99 2.480 ms, longest 2.500 ms
    misuse       none
    """)
}

// At 110 the consumer returns the buffer, and then reads that both of the others are out of
// buffers.
test "one free buffer resumes one connection" {
  arguments = "--connections 3 --chunks 1 --gap 10us --buffers 1 --consumers 1 --work 100us "
    + "--jitter 0 --trace"
  expect ringsim(arguments) == printed("""
           0 us  request 0.1 is posted for group 0
           0 us  request 1.1 is posted for group 0
           0 us  request 2.1 is posted for group 0
          10 us  request 0.1 completes: buffer 0.0, length 1024
          10 us  request 0.1 completes: FINAL, closed
          10 us  request 1.1 completes: FINAL, out of buffers
          10 us  request 2.1 completes: FINAL, out of buffers
          10 us  consumer 0 reaps 4
         110 us  consumer 0 has processed buffer 0.0
         110 us  consumer 0 returns buffer 0.0
         110 us  request 1.2 is posted for group 0
         110 us  request 1.2 completes: buffer 0.0, length 1024
         110 us  request 1.2 completes: FINAL, closed
         110 us  consumer 0 reaps 2
         210 us  consumer 0 has processed buffer 0.0
         210 us  consumer 0 returns buffer 0.0
         210 us  request 2.2 is posted for group 0
         210 us  request 2.2 completes: buffer 0.0, length 1024
         210 us  request 2.2 completes: FINAL, closed
         210 us  consumer 0 reaps 2
         310 us  consumer 0 has processed buffer 0.0
         310 us  consumer 0 returns buffer 0.0
    time         0.310 ms, simulated
    received     3,072 bytes in 3 buffers
    throughput   9.91 MB/s, 9,677 buffers/s
    connections  3 closed, 0 canceled
    requests     5: 3 closed, 2 out of buffers, 0 canceled
    stalls       2: 0.300 ms in all, longest 0.200 ms
    buffers      at most 1 in use
    ring         at most 4 slots in use, 0 waits for a slot
    arrived      3,072 bytes in 3 chunks, 0 bytes left queued
    queues       at most 1,024 bytes, on connection 0
    drops        none
    latency      median 0.200 ms, p99 0.300 ms, longest 0.300 ms
    misuse       none
    """)
}

test "each group counts only its own resumed connections" {
  arguments = "--connections 12 --chunks 1 --gap 10us --groups 2 --buffers 2 --consumers 1 "
    + "--work 100us --jitter 0"
  expect ringsim(arguments) == printed("""
    time         1.210 ms, simulated
    received     12,288 bytes in 12 buffers
    throughput   10.16 MB/s, 9,917 buffers/s
    connections  12 closed, 0 canceled
    requests     20: 12 closed, 8 out of buffers, 0 canceled
    stalls       8: 4.200 ms in all, longest 0.800 ms
    buffers      at most 4 in use
    ring         at most 16 slots in use, 0 waits for a slot
    arrived      12,288 bytes in 12 chunks, 0 bytes left queued
    queues       at most 1,024 bytes, on connection 0
    drops        none
    latency      median 0.600 ms, p99 1.200 ms, longest 1.200 ms
    misuse       none
    """)
}

// Connection 2 gets a buffer at 20, and then no other until its rivals have had all their chunks.
test "a resumed connection can lose its buffer again and again, in one long stall" {
  arguments = "--connections 3 --gap 10us --buffers 2 --consumers 1 --work 5us --jitter 0 --trace"
  output = ringsim(arguments).stdout
  lines = output.lines().filter(line => line.contains("request 2.") and line.contains("completes"))
  expect lines[2..1001].all(line => line.ends_with("out of buffers"))
  expect lines[1001].contains("completes: buffer") and output.contains("longest 9.990 ms")
}

// The connection books its next chunk just before a consumer begins on the last one.
test "data finds its group dry if its turn was booked before that microsecond's return" {
  arguments = "--connections 1 --gap 10us --buffers 1 --work 10us --jitter 0"
  expect ringsim(arguments) == printed("""
    time         10.010 ms, simulated
    received     1,024,000 bytes in 1,000 buffers
    throughput   102.30 MB/s, 99,900 buffers/s
    connections  1 closed, 0 canceled
    requests     1,000: 1 closed, 999 out of buffers, 0 canceled
    stalls       999: 0.000 ms in all, longest 0.000 ms
    buffers      at most 1 in use
    ring         at most 2 slots in use, 0 waits for a slot
    arrived      1,024,000 bytes in 1,000 chunks, 0 bytes left queued
    queues       at most 1,024 bytes, on connection 0
    drops        none
    latency      median 0.010 ms, p99 0.010 ms, longest 0.010 ms
    misuse       none
    """)
}

// Each return is booked 20 us ahead, and each chunk only 10 us ahead.
test "data gets a buffer whose return in that microsecond was booked first" {
  arguments = "--connections 1 --gap 10us --buffers 2 --work 20us --jitter 0"
  expect ringsim(arguments) == printed("""
    time         10.020 ms, simulated
    received     1,024,000 bytes in 1,000 buffers
    throughput   102.20 MB/s, 99,800 buffers/s
    connections  1 closed, 0 canceled
    requests     1: 1 closed, 0 out of buffers, 0 canceled
    stalls       none
    buffers      at most 2 in use
    ring         at most 2 slots in use, 0 waits for a slot
    arrived      1,024,000 bytes in 1,000 chunks, 0 bytes left queued
    queues       at most 1,024 bytes, on connection 0
    drops        none
    latency      median 0.020 ms, p99 0.020 ms, longest 0.020 ms
    misuse       none
    """)
}
