# Reviews

## 2027-01-07, at 4ccee35
No bug found.

### What was tried
- About 53,000 random runs of the built program, with up to 30 connections of 90 chunks. They mixed `--coalesce`, `--queue`, cancels, each misuse, jitter, zero times, one-slot rings, counters that wrap, and sizes a byte either side of a buffer's. A checker that shares no code with the program replayed each trace against NOTES.md, and worked out every line of the report. All agreed.
- Where they applied, those runs were repeated with the queue at its peak and a byte under (rule 13), with `--coalesce` switched (rule 15), and with a cancel just after the end. All held.
- The 31 given cases, about 50 odd or extreme options, a full or closed output, and the same run on one core and on four.
- Large runs: a million connections (11 s, 2.5 GB), a million consumers, 200,000 connections canceled or starved at once, 20 million dropped chunks, and chunks of 1 MiB. None panicked or was slow for its size.

### For the owner to decide
These are as the tickets or NOTES.md have them, so they aren't bugs. But each could mislead someone who sizes a design. The worst is first.

1. **With `--coalesce`, the median latency can favor the worse design.** It counts buffers, so a full one that waited long counts no more than a fresh one with a single chunk. `--chunk-size 64 --gap 10us --jitter 0 --coalesce` reports a median of 0.160 ms, but its trace shows that the median chunk took 4.140 ms. With `--buffers 64` no chunk takes over 0.670 ms, yet the median rises to 0.470 ms. Without the flag this run has one chunk in each buffer, so the two medians that README.md compares count different things. Should latency be weighted by bytes or chunks?
2. **A cancel or a full queue hides a long wait from the latency line,** which leaves out data that was left queued or dropped. `--connections 3 --buffers 2 --gap 10us --work 5us --consumers 1 --jitter 0 --cancel-at 5ms` reports a longest latency of 0.020 ms, though connection 2 has been stalled for 4.980 ms. Only the lines for stalls and queues show it. Should the report give the age of the oldest byte that's left queued?
3. **A canceled connection isn't told of its last drops.** In `--connections 1 --chunks 8 --chunk-size 64 --gap 10us --work 100us --buffers 1 --consumers 1 --jitter 0 --queue 64 --cancel-at 55us --trace`, 192 bytes are dropped, and no completion says so. The program gets no bytes from beyond them, so it can't misparse, but it would count too few losses. README.md's "The program is told of drops" doesn't give this exception, though NOTES.md does. Should "canceled" tell of drops, as "closed" does?

## 2027-01-07, at 9d58867
No bug found. This review looked where the one above didn't, and its three questions are still open.

### What was tried
- About 3,300 larger random runs, with up to 700 connections, 50 groups, 60 consumers and 70,000 chunks. A separate checker followed each trace for requests that go on after their final completion, buffers held twice, the order of reaps and of the line for a slot, drops that are told, stall times, and bytes that add up. All held.
- Each was repeated with changes whose effect is known. Another `--ring-start`, leaving out `--trace`, refused misuse, and spare buffers, slots, groups or batch changed nothing that they shouldn't. A cancel changed nothing before it. Without jitter, multiplying all times or all sizes multiplied just those in the trace.
- The jitter itself, over 9 seeds of 8 connections. Sizes and gaps have the right mean and range, and no two connections or seeds share a sequence or move together.
- About 40 ways to write a time. Each was read exactly or refused, so a fraction of a microsecond is never rounded. The longest times and the largest `--chunks` didn't overflow.
- Signals during a run, which end it at once with no report. A trace into a slow or non-blocking pipe came out whole, and 200 copies of a run, 16 at a time, gave the same output.
- Long runs: 10 million completions (26 s, and no more memory than a million), 20,000 groups, 2,000 consumers on a crowded ring, a long queue full of gaps, and one chunk split over 2 million buffers. None was slow for its size.

### For the owner to decide
These break no rule, so they aren't bugs. But each could mislead someone who sizes a design. The worst is first.

1. **`--batch` can halve the throughput while consumers sit idle, and the report points at the buffers.** A consumer takes a whole batch and works through it alone, however many others are idle. `--connections 16 --consumers 16 --gap 35us --jitter 0` has a buffer and a consumer for each connection, but gets 214.58 MB/s with 15,982 stalls. So does `--consumers 1000`. With `--batch 1` it gets 467.71 MB/s and no stall, which even `--buffers 64` doesn't match. It's worst when chunks arrive together, as they do with little or no jitter. README.md never mentions `--batch`, and its "No consumer is idle while a completion waits" is true only of completions that are still in the ring. Should the report say how busy the consumers were, or README.md warn of this?
2. **README.md blames the consumers for a growing queue, though too few buffers cause one too.** It says that a peak that keeps pace with `--chunks` "means that the consumers can't keep up". With `--buffers 2` the peak is 188,372 bytes, and with `--chunks 10000` it's 1,850,506. `--consumers 100` doesn't help (1,875,283), but `--buffers 4` does (4,030). The run in the first point has such a peak too. Should that sentence name the other causes?
3. **No rule says whether a buffer that's returned in a microsecond is free for data that arrives in it, and runs differ.** With `--connections 1 --jitter 0 --gap 10us`, both `--buffers 1 --work 10us` and `--buffers 2 --work 20us` return a buffer just as the next chunk needs it. The first reports 999 stalls of no length, and 1,000 requests. The second reports no stall, and 1 request. Should returns always go first, or should NOTES.md give the order?
