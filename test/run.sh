#!/bin/sh
# Tries the built program's help and exit codes, and runs that are too large for the tests in src/.
set -eu
. "$(dirname "$0")/helpers.sh"

expect_exit 0 --help
expect_text usage
expect_text --coalesce

expect_exit 2 --ring 12
expect_text 'power of two'

# The same options give the same report, and another seed gives another.
expect_exit 0 --buffers 4
mv out first
expect_exit 0 --buffers 4
cmp first out
expect_exit 0 --buffers 4 --seed 2
if cmp -s first out; then echo "the seed made no difference"; exit 1; fi

expect_exit 1 --misuse leak --misuse-every 1
expect_text 'lost a buffer: 16 times'
expect_text '4 starved'

# The largest ring and group, both filled, with counters that wrap six times.
expect_exit 0 --ring 32768 --ring-start 65535 --buffers 65536 --batch 32768 \
  --chunks 100000 --gap 0s --jitter 0
expect_text '409,600,000 bytes in 400,000 buffers'
expect_text 'at most 65,536 in use'
expect_text 'at most 32,768 slots in use'

# Many tasks, which compete for one slot and a few buffers.
expect_exit 0 --connections 20000 --consumers 1000 --chunks 5 --ring 1 --groups 3 --jitter 0
expect_text '102,400,000 bytes in 100,000 buffers'
expect_text '20,000 closed, 0 canceled'

# The same crowd is canceled at once, when nearly all of it is waiting for that slot. The consumers
# have each taken one buffer at 50 us, and one more is in the ring.
expect_exit 0 --connections 20000 --consumers 1000 --chunks 5 --ring 1 --buffers 2000 --jitter 0 \
  --cancel-at 60us
expect_text '1,025,024 bytes in 1,001 buffers'
expect_text '0 closed, 20,000 canceled'

# Each returned buffer brings one new request, however many connections are stalled.
expect_exit 0 --connections 1000 --chunks 20 --ring 1024 --jitter 0
diff - out <<'END'
time         200.060 ms, simulated
received     20,480,000 bytes in 20,000 buffers
throughput   102.37 MB/s, 99,970 buffers/s
connections  1,000 closed, 0 canceled
requests     20,984: 1,000 closed, 19,984 out of buffers, 0 canceled
stalls       19,984: 194850.840 ms in all, longest 10.050 ms
buffers      at most 16 in use
ring         at most 1,000 slots in use, 0 waits for a slot
arrived      20,480,000 bytes in 20,000 chunks, 0 bytes left queued
queues       at most 20,480 bytes, on connection 108
drops        none
latency      median 99.550 ms, p99 197.080 ms, longest 199.060 ms
misuse       none
END

# All but the first 16 of these stall, and each of those needs just one more request.
expect_exit 0 --connections 32000 --chunks 1 --ring 32768 --work 1ms
expect_text '63,984: 32,000 closed, 31,984 out of buffers'

# A million completions, one every 10 us until the cancel, while nearly as many chunks are dropped.
# The last drop comes just before the last completion, which leaves 999 chunks queued.
expect_exit 0 --connections 1 --consumers 1 --chunks 1000000000 --gap 5us --work 10us --buffers 1 \
  --queue 1024000 --cancel-at 10s --jitter 0
expect_text '1,024,000,000 bytes in 1,000,000 buffers'
expect_text '1,999,999 chunks, 1,022,976 bytes left queued'
expect_text '999,000 chunks, worst 999,000 on connection 0'

# A million of the largest chunks, and a queue that takes more than 32 bits to count.
expect_exit 0 --connections 1 --chunks 1000000 --chunk-size 4294967295 --gap 0s --jitter 0 \
  --queue 12884901885 --cancel-at 1us
expect_text '4,294,967,295,000,000 bytes in 1,000,000 chunks'
expect_text 'at most 12,884,901,885 bytes, on connection 0'
expect_text 'worst 999,997 on connection 0'

# Connection 2 finds its group dry at every try while its backlog grows to 12.8 MB, and then one of
# the largest buffers takes it all. This would take minutes if each try cost as much as the backlog.
expect_exit 0 --connections 3 --buffers 2 --gap 10us --work 5us --consumers 1 --jitter 0 \
  --chunks 200000 --chunk-size 64 --buffer-size 4294967295 --coalesce
expect_text '38,400,000 bytes in 400,002 buffers'
expect_text 'at most 12,799,872 bytes, on connection 2'

# The first chunk takes 3 s. The other two million then share a buffer, and each has a latency of its
# own, from 4 s up to just under 6 s.
expect_exit 0 --connections 1 --buffers 1 --gap 1us --work 3s --jitter 0 \
  --chunks 2000001 --chunk-size 1 --buffer-size 4294967295 --coalesce
expect_text '2,000,001 bytes in 2 buffers'
expect_text 'median 4999.999 ms, p99 5979.999 ms, longest 5999.999 ms'
