#!/bin/sh
# Runs the built program, $PROGRAM.
set -eu

# Runs it with these options, saves its output in the file out, and checks its exit code.
expect_exit() {
  expected_code=$1
  shift
  code=0
  "$PROGRAM" "$@" > out 2>&1 || code=$?
  if [ "$code" != "$expected_code" ]; then
    echo "$*: expected exit code $expected_code, but got $code: $(cat out)"
    exit 1
  fi
}

expect_text() {
  grep -qF -- "$1" out || { echo "expected '$1', but got: $(cat out)"; exit 1; }
}

expect_exit 0 --help
expect_text usage
expect_text --coalesce

expect_exit 2 --ring 12
expect_text 'power of two'

# The same options give the same report, and another seed gives another.
expect_exit 0 --buffers 4
mv out first
expect_exit 0 --buffers 4
cmp first out
expect_exit 0 --buffers 4 --seed 2
if cmp -s first out; then echo "the seed made no difference"; exit 1; fi

expect_exit 1 --misuse leak --misuse-every 1
expect_text 'lost a buffer: 16 times'
expect_text '4 starved'

# The largest ring and group, both filled, with counters that wrap six times.
expect_exit 0 --ring 32768 --ring-start 65535 --buffers 65536 --batch 32768 \
  --chunks 100000 --gap 0s --jitter 0
expect_text '409,600,000 bytes in 400,000 buffers'
expect_text 'at most 65,536 in use'
expect_text 'at most 32,768 slots in use'

# Many tasks, which compete for one slot and a few buffers.
expect_exit 0 --connections 20000 --consumers 1000 --chunks 5 --ring 1 --groups 3 --jitter 0
expect_text '102,400,000 bytes in 100,000 buffers'
expect_text '20,000 closed, 0 canceled'

# The same crowd is canceled at once, when nearly all of it is waiting for that slot. The consumers
# have each taken one buffer at 50 us, and one more is in the ring.
expect_exit 0 --connections 20000 --consumers 1000 --chunks 5 --ring 1 --buffers 2000 --jitter 0 \
  --cancel-at 60us
expect_text '1,025,024 bytes in 1,001 buffers'
expect_text '0 closed, 20,000 canceled'

# Each returned buffer brings one new request, however many connections are stalled.
expect_exit 0 --connections 1000 --chunks 20 --ring 1024 --jitter 0
diff - out <<'END'
time         200.060 ms, simulated
received     20,480,000 bytes in 20,000 buffers
throughput   102.37 MB/s, 99,970 buffers/s
connections  1,000 closed, 0 canceled
requests     20,984: 1,000 closed, 19,984 out of buffers, 0 canceled
stalls       19,984: 194850.840 ms in all, longest 10.050 ms
buffers      at most 16 in use
ring         at most 1,000 slots in use, 0 waits for a slot
arrived      20,480,000 bytes in 20,000 chunks, 0 bytes left queued
queues       at most 20,480 bytes, on connection 108
drops        none
latency      median 99.550 ms, p99 197.080 ms, longest 199.060 ms
misuse       none
END

# All but the first 16 of these stall, and each of those needs just one more request.
expect_exit 0 --connections 32000 --chunks 1 --ring 32768 --work 1ms
expect_text '63,984: 32,000 closed, 31,984 out of buffers'

# Overload with no stall shows in the queues and the latency.
expect_exit 0 --connections 64 --gap 500us --buffers 64 --jitter 0
diff - out <<'END'
time         640.580 ms, simulated
received     65,536,000 bytes in 64,000 buffers
throughput   102.31 MB/s, 99,909 buffers/s
connections  64 closed, 0 canceled
requests     64: 64 closed, 0 out of buffers, 0 canceled
stalls       none
buffers      at most 56 in use
ring         at most 32 slots in use, 63,968 waits for a slot
arrived      65,536,000 bytes in 64,000 chunks, 0 bytes left queued
queues       at most 224,256 bytes, on connection 16
drops        none
latency      median 70.260 ms, p99 138.870 ms, longest 140.580 ms
misuse       none
END

# README.md sizes a queue for that run. Its peak is just enough.
overload='--connections 64 --gap 500us --buffers 64 --jitter 0'
mv out unlimited
expect_exit 0 $overload --queue 224256
cmp unlimited out
expect_exit 0 $overload --queue 224255
expect_text '49,152 bytes in 48 chunks'
expect_exit 0 $overload --queue 4096
expect_text 'at most 4,096 bytes, on connection 0'
expect_text '14,073,856 bytes in 13,744 chunks, worst 215 on connection 16'
expect_text 'median 2.750 ms, p99 3.070 ms, longest 3.100 ms'

# README.md tells the causes of a growing queue apart. That run is short of consumers.
expect_exit 0 $overload --batch 1 --buffers 6400
expect_text 'queues       at most 225,280 bytes'
expect_exit 0 $overload --consumers 4
expect_text 'queues       at most 1,024 bytes'

# This one is short of buffers.
expect_exit 0 --buffers 2 --chunks 10000
expect_text 'queues       at most 1,850,506 bytes'
expect_exit 0 --buffers 2 --chunks 10000 --consumers 100
expect_text 'queues       at most 1,875,283 bytes'
expect_exit 0 --buffers 4 --chunks 10000
expect_text 'queues       at most 4,030 bytes'

# A million completions, one every 10 us until the cancel, while nearly as many chunks are dropped.
# The last drop comes just before the last completion, which leaves 999 chunks queued.
expect_exit 0 --connections 1 --consumers 1 --chunks 1000000000 --gap 5us --work 10us --buffers 1 \
  --queue 1024000 --cancel-at 10s --jitter 0
expect_text '1,024,000,000 bytes in 1,000,000 buffers'
expect_text '1,999,999 chunks, 1,022,976 bytes left queued'
expect_text '999,000 chunks, worst 999,000 on connection 0'

# A million of the largest chunks, and a queue that takes more than 32 bits to count.
expect_exit 0 --connections 1 --chunks 1000000 --chunk-size 4294967295 --gap 0s --jitter 0 \
  --queue 12884901885 --cancel-at 1us
expect_text '4,294,967,295,000,000 bytes in 1,000,000 chunks'
expect_text 'at most 12,884,901,885 bytes, on connection 0'
expect_text 'worst 999,997 on connection 0'

# Connection 2 finds its group dry at every try while its backlog grows to 12.8 MB, and then one of
# the largest buffers takes it all. This would take minutes if each try cost as much as the backlog.
expect_exit 0 --connections 3 --buffers 2 --gap 10us --work 5us --consumers 1 --jitter 0 \
  --chunks 200000 --chunk-size 64 --buffer-size 4294967295 --coalesce
expect_text '38,400,000 bytes in 400,002 buffers'
expect_text 'at most 12,799,872 bytes, on connection 2'

# The first chunk takes 3 s. The other two million then share a buffer, and each has a latency of its
# own, from 4 s up to just under 6 s.
expect_exit 0 --connections 1 --buffers 1 --gap 1us --work 3s --jitter 0 \
  --chunks 2000001 --chunk-size 1 --buffer-size 4294967295 --coalesce
expect_text '2,000,001 bytes in 2 buffers'
expect_text 'median 4999.999 ms, p99 5979.999 ms, longest 5999.999 ms'

# README.md explains --batch by these two runs.
together='--connections 16 --consumers 16 --gap 35us --jitter 0'
expect_exit 0 $together
diff - out <<'END'
time         76.355 ms, simulated
received     16,384,000 bytes in 16,000 buffers
throughput   214.58 MB/s, 209,547 buffers/s
connections  16 closed, 0 canceled
requests     15,998: 16 closed, 15,982 out of buffers, 0 canceled
stalls       15,982: 1217.355 ms in all, longest 0.145 ms
buffers      at most 16 in use
ring         at most 16 slots in use, 0 waits for a slot
arrived      16,384,000 bytes in 16,000 chunks, 0 bytes left queued
queues       at most 555,008 bytes, on connection 2
drops        none
latency      median 20.675 ms, p99 40.860 ms, longest 41.355 ms
misuse       none
END
expect_exit 0 $together --batch 1
expect_text '467.71 MB/s, 456,751 buffers/s'
expect_text 'stalls       none'

# README.md compares these three runs.
small_chunks='--chunk-size 64 --gap 10us --jitter 0'
expect_exit 0 $small_chunks
expect_text '256,000 bytes in 4,000 buffers'
expect_text '6.34 MB/s, 98,985 buffers/s'
expect_text '743: 118.850 ms in all, longest 10.110 ms'
expect_text 'median 16.770 ms, p99 29.850 ms, longest 30.410 ms'
expect_exit 0 $small_chunks --coalesce
expect_text '256,000 bytes in 1,109 buffers'
expect_text '22.82 MB/s, 98,841 buffers/s'
expect_text '17: 32.390 ms in all, longest 10.110 ms'
expect_text 'median 4.140 ms, p99 10.020 ms, longest 10.190 ms'
expect_exit 0 $small_chunks --coalesce --buffers 64
expect_text 'stalls       none'
expect_text 'median 0.420 ms, p99 0.670 ms, longest 0.670 ms'
