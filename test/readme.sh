#!/bin/sh
# Checks every run that README.md gives, section by section. If you change a run there, change it
# here. A test in src/ is about a rule, and stays as it is even if README.md shows the same run.
set -eu
. "$(dirname "$0")/helpers.sh"

# "Your first run"
expect_exit 0 --buffers 4
diff - out <<'END'
time         50.707 ms, simulated
received     4,116,827 bytes in 4,000 buffers
throughput   81.19 MB/s, 78,884 buffers/s
connections  4 closed, 0 canceled
requests     460: 4 closed, 456 out of buffers, 0 canceled
stalls       454: 13.281 ms in all, longest 0.065 ms
buffers      at most 4 in use
ring         at most 4 slots in use, 0 waits for a slot
arrived      4,116,827 bytes in 4,000 chunks, 0 bytes left queued
queues       at most 2,894 bytes, on connection 2
drops        none
latency      median 0.034 ms, p99 0.091 ms, longest 0.130 ms
misuse       none
END

# The other runs to try.
expect_exit 0 --ring 2 --ring-start 65535 --work 60us
expect_exit 0 --cancel-at 10ms
expect_exit 1 --misuse leak --misuse double-return
expect_exit 0 --connections 1 --chunks 3 --trace

# "Sizing a queue". Overload with no stall shows in the queues and the latency.
overload='--connections 64 --gap 500us --buffers 64 --jitter 0'
expect_exit 0 $overload
diff - out <<'END'
time         640.580 ms, simulated
received     65,536,000 bytes in 64,000 buffers
throughput   102.31 MB/s, 99,909 buffers/s
connections  64 closed, 0 canceled
requests     64: 64 closed, 0 out of buffers, 0 canceled
stalls       none
buffers      at most 56 in use
ring         at most 32 slots in use, 63,968 waits for a slot
arrived      65,536,000 bytes in 64,000 chunks, 0 bytes left queued
queues       at most 224,256 bytes, on connection 16
drops        none
latency      median 70.260 ms, p99 138.870 ms, longest 140.580 ms
misuse       none
END

# That run's peak is just enough.
mv out unlimited
expect_exit 0 $overload --queue 224256
cmp unlimited out
expect_exit 0 $overload --queue 224255
expect_text '49,152 bytes in 48 chunks'
expect_exit 0 $overload --queue 4096
expect_text 'at most 4,096 bytes, on connection 0'
expect_text '14,073,856 bytes in 13,744 chunks, worst 215 on connection 16'
expect_text 'median 2.750 ms, p99 3.070 ms, longest 3.100 ms'

# Its queue grows because it's short of consumers.
expect_exit 0 $overload --batch 1 --buffers 6400
expect_text 'queues       at most 225,280 bytes'
expect_exit 0 $overload --consumers 4
expect_text 'queues       at most 1,024 bytes'

# This one is short of buffers.
expect_exit 0 --buffers 2 --chunks 10000
expect_text 'queues       at most 1,850,506 bytes'
expect_exit 0 --buffers 2 --chunks 10000 --consumers 100
expect_text 'queues       at most 1,875,283 bytes'
expect_exit 0 --buffers 4 --chunks 10000
expect_text 'queues       at most 4,030 bytes'

# "Choosing a batch"
together='--connections 16 --consumers 16 --gap 35us --jitter 0'
expect_exit 0 $together
diff - out <<'END'
time         76.355 ms, simulated
received     16,384,000 bytes in 16,000 buffers
throughput   214.58 MB/s, 209,547 buffers/s
connections  16 closed, 0 canceled
requests     15,998: 16 closed, 15,982 out of buffers, 0 canceled
stalls       15,982: 1217.355 ms in all, longest 0.145 ms
buffers      at most 16 in use
ring         at most 16 slots in use, 0 waits for a slot
arrived      16,384,000 bytes in 16,000 chunks, 0 bytes left queued
queues       at most 555,008 bytes, on connection 2
drops        none
latency      median 20.675 ms, p99 40.860 ms, longest 41.355 ms
misuse       none
END
expect_exit 0 $together --batch 1
expect_text '467.71 MB/s, 456,751 buffers/s'
expect_text 'stalls       none'

# "Sharing a buffer"
small_chunks='--chunk-size 64 --gap 10us --jitter 0'
expect_exit 0 $small_chunks
expect_text 'time         40.410 ms'
expect_text '256,000 bytes in 4,000 buffers'
expect_text '6.34 MB/s, 98,985 buffers/s'
expect_text '743: 118.850 ms in all, longest 10.110 ms'
expect_text 'median 16.770 ms, p99 29.850 ms, longest 30.410 ms'
expect_exit 0 $small_chunks --coalesce
expect_text 'time         11.220 ms'
expect_text '256,000 bytes in 1,109 buffers'
expect_text '22.82 MB/s, 98,841 buffers/s'
expect_text '17: 32.390 ms in all, longest 10.110 ms'
expect_text 'median 4.140 ms, p99 10.020 ms, longest 10.190 ms'
expect_exit 0 $small_chunks --coalesce --buffers 64
expect_text 'stalls       none'
expect_text 'median 0.420 ms, p99 0.670 ms, longest 0.670 ms'

# "Fine points". One connection can stall for most of a run.
expect_exit 0 --connections 3 --buffers 2 --gap 10us --work 5us --consumers 1 --jitter 0
expect_text 'time         15.010 ms'
expect_text 'longest 9.990 ms'

# An exact fit can go either way.
expect_exit 0 --connections 1 --jitter 0 --gap 10us --buffers 1 --work 10us
expect_text 'stalls       999: 0.000 ms in all'
expect_exit 0 --connections 1 --jitter 0 --gap 10us --buffers 2 --work 20us
expect_text 'stalls       none'
