// The lines of --trace.
import server/scenarios
import ../main { ringsim }

with scenarios

test "a trace shows each event, and then the same report" {
  arguments = "--connections 1 --chunks 2 --chunk-size 100 --gap 10us --buffers 1 --consumers 1 "
    + "--work 25us --jitter 0"
  report = ringsim(arguments).stdout
  expect ringsim("{arguments} --trace").stdout == """
           0 us  request 0.1 is posted for group 0
          10 us  request 0.1 completes: buffer 0.0, length 100
          10 us  consumer 0 reaps 1
          20 us  request 0.1 completes: FINAL, out of buffers
          35 us  consumer 0 has processed buffer 0.0
          35 us  consumer 0 returns buffer 0.0
          35 us  consumer 0 reaps 1
          35 us  request 0.2 is posted for group 0
          35 us  request 0.2 completes: buffer 0.0, length 100
          35 us  request 0.2 completes: FINAL, closed
          35 us  consumer 0 reaps 2
          60 us  consumer 0 has processed buffer 0.0
          60 us  consumer 0 returns buffer 0.0
    {report}
    """
}

test "a trace shows an open request's cancel by its final completion alone" {
  arguments = "--connections 1 --chunks 3 --chunk-size 100 --gap 10us --consumers 1 "
    + "--cancel-at 5us --jitter 0 --trace"
  expect ringsim(arguments).stdout.starts_with("""
           0 us  request 0.1 is posted for group 0
           5 us  request 0.1 completes: FINAL, canceled
           5 us  consumer 0 reaps 1
    time         0.005 ms, simulated
    """)
}

test "a trace shows waits for a slot, and misuse" {
  arguments = "--connections 1 --chunks 1 --chunk-size 100 --gap 10us --ring 1 --consumers 1 "
    + "--work 5us --misuse leak --misuse double-post --jitter 0 --trace"
  expect ringsim(arguments).stdout.starts_with("""
           0 us  request 0.1 is posted for group 0
           0 us  misuse: the program posted a request on a connection that already had one
          10 us  request 0.1 completes: buffer 0.0, length 100
          10 us  connection 0 waits for a slot in the ring
          10 us  consumer 0 reaps 1
          10 us  request 0.1 completes: FINAL, closed
          15 us  consumer 0 has processed buffer 0.0
          15 us  misuse: consumer 0 lost buffer 0.0
          15 us  consumer 0 reaps 1
    time         0.015 ms, simulated
    """)
}
