# Reviews

## 2027-01-07, at 4ccee35
No bug found.

### What was tried
- About 53,000 random runs of the built program, with up to 30 connections of 90 chunks. They mixed `--coalesce`, `--queue`, cancels, each misuse, jitter, zero times, one-slot rings, counters that wrap, and sizes a byte either side of a buffer's. A checker that shares no code with the program replayed each trace against NOTES.md, and worked out every line of the report. All agreed.
- Where they applied, those runs were repeated with the queue at its peak and a byte under (rule 13), with `--coalesce` switched (rule 15), and with a cancel just after the end. All held.
- The 31 given cases, about 50 odd or extreme options, a full or closed output, and the same run on one core and on four.
- Large runs: a million connections (11 s, 2.5 GB), a million consumers, 200,000 connections canceled or starved at once, 20 million dropped chunks, and chunks of 1 MiB. None panicked or was slow for its size.

### For the owner to decide
These are as the tickets or NOTES.md have them, so they aren't bugs. But each could mislead someone who sizes a design. The worst is first.

1. **With `--coalesce`, the median latency can favor the worse design.** It counts buffers, so a full one that waited long counts no more than a fresh one with a single chunk. `--chunk-size 64 --gap 10us --jitter 0 --coalesce` reports a median of 0.160 ms, but its trace shows that the median chunk took 4.140 ms. With `--buffers 64` no chunk takes over 0.670 ms, yet the median rises to 0.470 ms. Without the flag this run has one chunk in each buffer, so the two medians that README.md compares count different things. Should latency be weighted by bytes or chunks?
2. **A cancel or a full queue hides a long wait from the latency line,** which leaves out data that was left queued or dropped. `--connections 3 --buffers 2 --gap 10us --work 5us --consumers 1 --jitter 0 --cancel-at 5ms` reports a longest latency of 0.020 ms, though connection 2 has been stalled for 4.980 ms. Only the lines for stalls and queues show it. Should the report give the age of the oldest byte that's left queued?
3. **A canceled connection isn't told of its last drops.** In `--connections 1 --chunks 8 --chunk-size 64 --gap 10us --work 100us --buffers 1 --consumers 1 --jitter 0 --queue 64 --cancel-at 55us --trace`, 192 bytes are dropped, and no completion says so. The program gets no bytes from beyond them, so it can't misparse, but it would count too few losses. README.md's "The program is told of drops" doesn't give this exception, though NOTES.md does. Should "canceled" tell of drops, as "closed" does?
