// What --misuse reports, and what a leak does to the connections of its group.
import server/scenarios { CommandResult }
import ../main { printed, ringsim }

with scenarios

// The only buffer is lost at 15, and the second chunk finds the group dry at 20.
test "a leak is reported, and so is the connection that it starves" {
  arguments = "--connections 1 --chunks 3 --chunk-size 100 --gap 10us --buffers 1 --consumers 1 "
    + "--work 5us --misuse leak --jitter 0"
  expect ringsim(arguments) == printed(
    """
      time         0.020 ms, simulated
      received     100 bytes in 1 buffer
      throughput   5.00 MB/s, 50,000 buffers/s
      connections  0 closed, 0 canceled, 1 starved by the loss of a whole group
      requests     1: 0 closed, 1 out of buffers, 0 canceled
      stalls       1: 0.000 ms in all, longest 0.000 ms
      buffers      at most 1 in use
      ring         at most 1 slot in use, 0 waits for a slot
      arrived      200 bytes in 2 chunks, 100 bytes left queued
      queues       at most 100 bytes, on connection 0
      drops        none
      latency      median 0.005 ms, p99 0.005 ms, longest 0.005 ms
      misuse       lost a buffer: 1 time, first at 0.015 ms
      """,
    exit_code: 1,
  )
}

test "a lost buffer resumes no connection" {
  arguments = "--connections 6 --chunks 1 --gap 10us --buffers 2 --consumers 1 --work 100us "
    + "--misuse leak --misuse-every 3 --jitter 0"
  expect ringsim(arguments) == printed(
    """
      time         0.410 ms, simulated
      received     4,096 bytes in 4 buffers
      throughput   9.99 MB/s, 9,756 buffers/s
      connections  4 closed, 0 canceled, 2 starved by the loss of a whole group
      requests     8: 4 closed, 4 out of buffers, 0 canceled
      stalls       4: 1.300 ms in all, longest 0.400 ms
      buffers      at most 2 in use
      ring         at most 8 slots in use, 0 waits for a slot
      arrived      6,144 bytes in 6 chunks, 2,048 bytes left queued
      queues       at most 1,024 bytes, on connection 0
      drops        none
      latency      median 0.200 ms, p99 0.400 ms, longest 0.400 ms
      misuse       lost a buffer: 2 times, first at 0.110 ms
      """,
    exit_code: 1,
  )
}

test "other misuse is reported, and changes nothing else" {
  (kind, line) = each(
    ("double-return", "returned a buffer that it no longer held: 2 times, first at 0.040 ms"),
    ("late-read", "read a buffer that it no longer held: 2 times, first at 0.040 ms"),
    (
      "double-post",
      "posted a request on a connection that already had one: 1 time, first at 0.000 ms",
    ),
    ("unknown-group", "posted a request that named an unknown group: 1 time, first at 0.000 ms"),
  )

  arguments = "--connections 1 --chunks 3 --chunk-size 100 --gap 10us --consumers 1 --jitter 0"
  stdout = ringsim(arguments).stdout.replace("misuse       none", "misuse       {line}")
  expect ringsim("{arguments} --misuse {kind} --misuse-every 2")
    == CommandResult { exit_code: 1, stdout }
}

test "each kind of misuse keeps its own schedule, and has its own line" {
  arguments = "--connections 2 --chunks 3 --gap 10us --buffers 2 --consumers 1 --work 13us "
    + "--misuse late-read --misuse double-return --misuse double-post --misuse unknown-group --misuse-every 3 --jitter 0 --trace"
  expect ringsim(arguments) == printed(
    """
             0 us  misuse: the program posted a request that named an unknown group
             0 us  request 0.1 is posted for group 0
             0 us  misuse: the program posted a request on a connection that already had one
             0 us  request 1.1 is posted for group 0
            10 us  request 0.1 completes: buffer 0.0, length 1024
            10 us  request 1.1 completes: buffer 0.1, length 1024
            10 us  consumer 0 reaps 2
            20 us  request 0.1 completes: FINAL, out of buffers
            20 us  request 1.1 completes: FINAL, out of buffers
            23 us  consumer 0 has processed buffer 0.0
            23 us  consumer 0 returns buffer 0.0
            23 us  misuse: the program read a buffer that it no longer held
            23 us  misuse: the program returned a buffer that it no longer held
            36 us  consumer 0 has processed buffer 0.1
            36 us  consumer 0 returns buffer 0.1
            36 us  consumer 0 reaps 2
            36 us  request 0.2 is posted for group 0
            36 us  misuse: the program posted a request that named an unknown group
            36 us  request 1.2 is posted for group 0
            36 us  misuse: the program posted a request on a connection that already had one
            36 us  request 0.2 completes: buffer 0.1, length 1024
            36 us  request 1.2 completes: buffer 0.0, length 1024
            36 us  consumer 0 reaps 2
            36 us  request 0.2 completes: FINAL, out of buffers
            36 us  request 1.2 completes: FINAL, out of buffers
            49 us  consumer 0 has processed buffer 0.1
            49 us  consumer 0 returns buffer 0.1
            62 us  consumer 0 has processed buffer 0.0
            62 us  consumer 0 returns buffer 0.0
            62 us  misuse: the program read a buffer that it no longer held
            62 us  misuse: the program returned a buffer that it no longer held
            62 us  consumer 0 reaps 2
            62 us  request 0.3 is posted for group 0
            62 us  request 1.3 is posted for group 0
            62 us  request 0.3 completes: buffer 0.0, length 1024
            62 us  request 0.3 completes: FINAL, closed
            62 us  request 1.3 completes: buffer 0.1, length 1024
            62 us  request 1.3 completes: FINAL, closed
            62 us  consumer 0 reaps 4
            75 us  consumer 0 has processed buffer 0.0
            75 us  consumer 0 returns buffer 0.0
            88 us  consumer 0 has processed buffer 0.1
            88 us  consumer 0 returns buffer 0.1
      time         0.088 ms, simulated
      received     6,144 bytes in 6 buffers
      throughput   69.82 MB/s, 68,181 buffers/s
      connections  2 closed, 0 canceled
      requests     6: 2 closed, 4 out of buffers, 0 canceled
      stalls       4: 0.084 ms in all, longest 0.026 ms
      buffers      at most 2 in use
      ring         at most 4 slots in use, 0 waits for a slot
      arrived      6,144 bytes in 6 chunks, 0 bytes left queued
      queues       at most 2,048 bytes, on connection 0
      drops        none
      latency      median 0.029 ms, p99 0.058 ms, longest 0.058 ms
      misuse       posted a request that named an unknown group: 2 times, first at 0.000 ms
      misuse       posted a request on a connection that already had one: 2 times, first at 0.000 ms
      misuse       read a buffer that it no longer held: 2 times, first at 0.023 ms
      misuse       returned a buffer that it no longer held: 2 times, first at 0.023 ms
      """,
    exit_code: 1,
  )
}
