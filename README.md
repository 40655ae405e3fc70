# ringsim

ringsim simulates a way of receiving network data, called a multishot receive, so that you can try a design before you build it. You describe the traffic, the buffers and the tasks that process them. It reports how much data got through, how long that took, and what held it up.

Time is simulated, to the microsecond. The report measures the design and not your machine, and the same options always give the same report.

## What it simulates
Data arrives on each *connection* in *chunks*, and waits in that connection's *queue*.

To receive it, a program posts a *request* for the connection, which names a *group* of buffers. Each chunk then takes a free buffer from that group, or several if it doesn't fit in one. For each buffer, the network *device* posts a *completion*, which is a notice of the buffer's id and length. All completions go into one *ring*, which has a fixed number of *slots*. If the ring is full, a completion waits for a slot.

The program's tasks are called *consumers*. A consumer *reaps* completions, which means that it takes a batch of them out of the ring. It then processes each one's buffer, and returns that to its group.

One request goes on producing completions until its *final* one, which has no data and says why the request ended:
- "closed" means that the connection has no more to send.
- "canceled" means that the program canceled the request.
- "out of buffers" means that the group was *dry*: data was ready, and found no free buffer. That data stays queued, and the program posts a new request once there's a buffer for it.

## Your first run
`stet build` writes the program to tmp/main. By default, four connections each get 1,000 chunks of about 1,024 bytes, about 50 us apart, and three consumers spend about 30 us on each buffer. This run gives them only four buffers:

    $ tmp/main --buffers 4
    time         50.707 ms, simulated
    received     4,116,827 bytes in 4,000 buffers
    throughput   81.19 MB/s, 78,884 buffers/s
    connections  4 closed, 0 canceled
    requests     460: 4 closed, 456 out of buffers, 0 canceled
    stalls       454: 13.281 ms in all, longest 0.065 ms
    buffers      at most 4 in use
    ring         at most 4 slots in use, 0 waits for a slot
    arrived      4,116,827 bytes in 4,000 chunks, 0 bytes left queued
    queues       at most 2,894 bytes, on connection 2
    drops        none
    latency      median 0.034 ms, p99 0.091 ms, longest 0.130 ms
    misuse       none

This design receives everything, but it often runs out of buffers. Here is how to read each line:

| Line | What it says |
|-|-|
| time | This is when the run's last event happened. |
| received | The consumers processed this many bytes, in this many buffers. |
| throughput | This is what was received, divided by the time. |
| connections | It says how the connections ended. If the program loses every buffer of a group, this line also counts the connections that *starved* for want of one. |
| requests | The program posted this many requests, and their final completions gave these reasons. |
| stalls | A *stall* lasts from when data finds its group dry until that data gets a buffer, or until the cancel time. The line counts the stalls of all connections, adds up their times, and gives the longest. |
| buffers | This is the most buffers that were in use at once, in all groups together. |
| ring | This is the most slots that were in use at once, and how many times a completion had to wait for one. |
| arrived | This counts the chunks as they were sent, including any that were dropped. Every byte that arrived was received, dropped, or left in a queue when the run ended. |
| queues | This is the most that any one queue held, and whose queue that was. |
| drops | A chunk is *dropped* if `--queue` leaves no room for it. The line gives the total, and then the most chunks that any one connection dropped. |
| latency | A chunk's *latency* runs from its arrival until its buffer has been processed. The median is the smallest latency that at least 50% of them don't exceed, and p99 is the same for 99%. |
| misuse | `--misuse` gives the program a bug, such as losing a buffer or returning one twice. Each kind that happened gets a line, with its count and its first time. |

ringsim exits with 0 after a clean run, 1 if there was misuse, 2 for a wrong option, and 101 if its output can't be written.

`tmp/main --help` lists the options, which set the traffic, the queues, the groups, the ring and the consumers. Sizes and times vary at random by `--jitter` percent, so the examples below use `--jitter 0` to hold them steady. Here are some other runs to try:

    tmp/main --ring 2 --ring-start 65535 --work 60us     # a crowded ring, whose counters wrap at once
    tmp/main --cancel-at 10ms                            # cancel every request partway through
    tmp/main --misuse leak --misuse double-return        # a program with bugs
    tmp/main --connections 1 --chunks 3 --trace          # every event, one to a line

In a trace, request 0.2 is connection 0's second request, and buffer 0.5 is id 5 in group 0.

## Sizing a queue
A queue has no limit unless you give it one. `--queue N` limits each connection's queue to N bytes, and drops the whole of any chunk that would take it past that. First run without it:

    $ tmp/main --connections 64 --gap 500us --buffers 64 --jitter 0
    ...
    queues       at most 224,256 bytes, on connection 16
    drops        none
    latency      median 70.260 ms, p99 138.870 ms, longest 140.580 ms

That peak is the smallest queue that loses nothing in this run. `--queue 224256` gives the very same output, and `--queue 224255` drops 48 chunks. With jitter the peak varies, so try several values of `--seed`, and a longer run.

A peak that keeps pace with `--chunks`, as this one does, means that no queue is large enough. It has three causes, and a run may have more than one. Stalls don't tell them apart, since each can cause those. So make these changes in turn, keeping each, and see which one stops the growth:

1. **Batches hold up buffers while consumers are idle.** Try `--batch 1`, and see "Choosing a batch" below.
2. **There are too few buffers.** Try many more `--buffers`. `--buffers 2 --chunks 10000` peaks at 1,850,506 bytes. `--consumers 100` doesn't help (1,875,283), but `--buffers 4` does (4,030). Each group needs enough for its own connections, and a leak uses them up.
3. **The consumers can't keep up.** Try more `--consumers`, or less `--work`. Together they can process at most `--consumers` buffers in each `--work`, which is 100,000 a second by default. The run above gets 99,909, so they're hardly ever idle. Neither `--batch 1` nor `--buffers 6400` helps it, but with `--consumers 4` it peaks at 1,024 bytes.

If the overload has to stay, a smaller queue trades data for latency:

    $ tmp/main --connections 64 --gap 500us --buffers 64 --jitter 0 --queue 4096
    ...
    queues       at most 4,096 bytes, on connection 0
    drops        14,073,856 bytes in 13,744 chunks, worst 215 on connection 16
    latency      median 2.750 ms, p99 3.070 ms, longest 3.100 ms

The program is told of drops, so that it doesn't parse across missing bytes. The next kept chunk's first completion says how many bytes are missing before it, or else "closed" does. A trace shows that as "after 128 dropped".

The exception is a connection that's canceled, or starved by the loss of its whole group. It gets no "closed", so it's never told of drops that come after the last byte that it received. It gets no bytes from beyond them either, so it can't misparse, but it would count too few losses. Only the report and the trace show those drops.

## Choosing a batch
`--batch N` is the most completions that one reap takes, and is 8 by default. A consumer works through its batch alone, however many others are idle, and each buffer in it stays in use until that consumer has processed it. This run has a consumer and a buffer for each connection, yet its stalls point at the buffers:

    $ tmp/main --connections 16 --consumers 16 --gap 35us --jitter 0
    ...
    throughput   214.58 MB/s, 209,547 buffers/s
    ...
    stalls       15,982: 1217.355 ms in all, longest 0.145 ms

Its chunks arrive together, so a few consumers reap them all. With a batch of 1, they're spread among the consumers, and the same buffers are enough:

    $ tmp/main --connections 16 --consumers 16 --gap 35us --jitter 0 --batch 1
    ...
    throughput   467.71 MB/s, 456,751 buffers/s
    ...
    stalls       none

A reap takes no simulated time, so the report doesn't show what a larger batch would save on real hardware.

## Sharing a buffer
Each chunk takes a buffer of its own, however small it is. This run offers 25.6 MB/s, but spends a 2,048-byte buffer, and its `--work`, on each 64 bytes:

    $ tmp/main --chunk-size 64 --gap 10us --jitter 0
    time         40.410 ms, simulated
    received     256,000 bytes in 4,000 buffers
    throughput   6.34 MB/s, 98,985 buffers/s
    ...
    stalls       743: 118.850 ms in all, longest 10.110 ms
    ...
    latency      median 16.770 ms, p99 29.850 ms, longest 30.410 ms

`--coalesce` lets chunks share a buffer. A completion then goes on into the chunks that are queued behind it on its connection, up to the size of the buffer. It takes what's there when it's posted, and never waits for more:

    $ tmp/main --chunk-size 64 --gap 10us --jitter 0 --coalesce
    time         11.220 ms, simulated
    received     256,000 bytes in 1,109 buffers
    throughput   22.82 MB/s, 98,841 buffers/s
    ...
    stalls       17: 32.390 ms in all, longest 10.110 ms
    ...
    latency      median 4.140 ms, p99 10.020 ms, longest 10.190 ms

The consumers process buffers at the same rate, but far fewer are needed. The longest stall is still there, since connection 0 has no backlog and goes on taking a buffer for each chunk. Both runs count a latency for each of their 4,000 chunks, so the median shows that most of those still wait out a long stall. More buffers end that:

    $ tmp/main --chunk-size 64 --gap 10us --jitter 0 --coalesce --buffers 64
    ...
    stalls       none
    ...
    latency      median 0.420 ms, p99 0.670 ms, longest 0.670 ms

A completion stops at a drop, even with room in its buffer, so that the next one can tell of it.

## Fine points
**A small ring can hide a shortage of buffers,** since data only looks for a buffer once the ring has a slot for it. Read the stalls together with the waits for a slot and the queues.

**Latency counts chunks, and not buffers.** Chunks that share a buffer each count, and one that's split over several buffers counts once in each. Data that was dropped or left queued has no latency, however long it waited.

**One connection can stall for most of a run.** Completions that wait for a slot take turns. So do a group's stalled connections, which get one new request for each free buffer. But no buffer is set aside, so data on any open request may take it first. The new request then ends "out of buffers", and its connection goes to the back of the line. Under overload this can happen to one connection again and again, and that shows as the longest stall. With `--connections 3 --buffers 2 --gap 10us --work 5us --consumers 1 --jitter 0`, one stall lasts 9.990 ms of a 15.010 ms run.

**An exact fit can go either way.** A buffer that's returned in the very microsecond that data arrives may or may not be free for it. With `--connections 1 --jitter 0 --gap 10us`, `--buffers 1 --work 10us` reports 999 stalls of no length, and `--buffers 2 --work 20us` reports none. So leave a margin, or use jitter. NOTES.md has the order within a microsecond.

## Time and memory
A million completions take 2 to 3 s, or about 5 s with 20,000 connections. Every chunk that arrives is counted, at about 20 million a second, even if it's dropped or left queued. Chunks that share buffers go at about 6 million a second, or 2 million if their latencies all differ.

Each connection needs about 3 KB. Each buffer of every group needs about 50 bytes even if it's never used. One that's been used also holds its bytes, and reading them takes two more copies. Until it's processed, it needs about 100 bytes more, and 16 for each chunk in it. Queued bytes take no memory, apart from a little for each gap that drops leave among them. Each distinct latency needs about 70 bytes. With `--coalesce` there can be one for every chunk, however few buffers there are, so 10 million chunks in a growing backlog take about 750 MB. A run that doesn't fit in memory exits with 102, or is killed by the system.

## What's proved
The proofs cover three parts: the device (the ring, the buffer groups and the requests), each connection's queue, and the way that consumers use the device. They say what an operation does if it returns, and don't rule out a panic.

How a run puts those parts together is only tested. That includes giving them the sizes in your options, calling each operation at the right time with the right bytes and count of drops, and every figure in the report and the trace.

These hold for any sequence of operations on the device (src/device.stet, src/ring.stet and src/buffers.stet):
- After a completion marked final, its request produces nothing more.
- An open request gets its completion whenever it's given data or a close and the ring has room. It only ends for its own close, its own cancel or a dry group.
- A cancel stops an open request at once, however full the ring is. From then on it can post only its final "canceled".
- A completion is never longer than a buffer. Its buffer holds as many of the bytes that the device was given as fit, and they don't change until it's returned.
- A completion's place in its connection's stream counts every earlier byte that was received or said to be dropped.
- Data and "closed" pass on the count of dropped bytes that the device was given. No other completion tells of any.
- A buffer id is only in a second completion if it has been returned since the first.
- Only a return frees a buffer, and it frees no other. A lost buffer stays lost.
- A completion's buffer can be read or returned once a reap has marked it as taken, until it's returned or lost. Any other try is refused and changes nothing, even if a later completion now has that buffer. The device doesn't check which consumer is asking.
- Reaping returns completions in the order they were posted, with none skipped or repeated. Nothing else takes one out of the ring.
- The count of free slots is exact, and from 0 to the capacity, even when the counters wrap.
- The count of a group's free buffers is exact.

These hold for any sequence of operations on a connection's queue (src/queue.stet):
- It never holds more than its limit.
- A chunk is kept whole if it fits, and otherwise dropped whole. Neither changes the bytes that are already queued.
- Bytes leave it in order, from the front, and only when they're removed.
- The bytes that it offers for coalescing are all that it holds, from its front as far as the first drop.

That a completion takes as many of those bytes as it should, and that just those leave the queue, is only tested.

These hold for the way that consumers use the device (src/driver.stet):
- A reap hands over just the completions that left the ring, in order, and marks just their buffers as taken. No other code takes a completion from the ring or marks a buffer as taken.
- A consumer returns each buffer that it reaps, or tells the device that it's lost. That it processes the buffer first, and that nobody else returns it in the meantime, is only tested.

The compiler also checks that a run doesn't read the machine's clock or its random numbers.

## What's only tested
Runs with generated options are audited event by event (src/simulation.tests and src/audits/). Nearly all are small, with up to 16 connections of 8 chunks or 4 of 24, and they run with and without each of `--queue` and `--coalesce`. The audits check that:
- Just the chunks that are due before the cancel and by the run's end arrive, each before any completion in its microsecond.
- Just the chunks that don't fit are dropped. Each kept byte is posted once and in order, or left queued, and each completion tells of just the drops that it should.
- A completion has bytes of just one connection. With `--coalesce`, it only leaves room in its buffer if it has emptied its queue or come to a drop. Without it, it stops at the end of its chunk.
- `--coalesce` changes no event until a queue holds parts of two chunks.
- A limit at the unlimited run's peak changes no event, and a lower one drops something.
- All that's sent is received or dropped, unless it's canceled or its whole group is lost, and every request gets its final completion.
- Data is posted as soon as it has arrived and has a request, a buffer and a slot, and no sooner. Each wait for a slot is counted once.
- Completions that wait for a slot are posted in the order that they began to wait, and none loses a slot to one that came due after it.
- Stalled connections get new requests when NOTES.md says, and in that order. Each has a free buffer that no other is counting on, and none stays in line while there's such a buffer.
- No consumer is idle while a completion is still in the ring. That says nothing of those that are waiting in another consumer's batch.
- Each buffer takes just its own time to process.
- --cancel-at reaches every request and ends every stall at that time, and changes nothing before it, or at all if the run has ended. The "canceled" completions are posted in order, each as soon as there's room.
- Each --misuse comes on its schedule, and one that's refused changes nothing else.
- Each chunk, or part of one, in a processed buffer has just one latency, from that chunk's own arrival.
- Of two designs for the same one-byte chunks, with none dropped, one that's slower for no chunk never reports a higher latency.
- Every line of the report, and the exit code, agree with the events.

Concurrent posts, cancels, reaps and returns are compared with a sequential model. Fixed cases test slots, stalls, cancels, misuse, drops, coalescing and latency, as well as the trace, the options' limits, the largest sizes, and that a run is the same in any order of its tasks.

## What's checked as it runs
In every run, consumers compare each buffer with the bytes that were sent at its offset, which also checks the drops that they were told of. The queue checks that the bytes for one completion have no drop among them. The device checks that a buffer is posted when a reap takes it, and still taken when its consumer reads, returns or loses it. A completion has to find a free slot when its turn comes. A failure of any of these would be a bug in the simulator, and stops it.

## Working on it
`stet prove --thorough` checks the proofs, and `stet test --thorough --scripts` runs the tests. SPEC.md is the owner's brief, and NOTES.md has the rules in detail.

Start reading at src/simulation.stet, which runs a task for each connection (src/link.stet) and each consumer (src/consumer.stet). They take turns on a simulated clock (src/timeline.stet), share the device (src/driver.stet), and record each event (src/journal.stet). src/totals.stet adds up the events, and src/report.stet words the result.

| To test | Add to |
|-|-|
| one module | the .tests file beside it, or the module itself if the test is short |
| one rule, by a command line and its output | that topic's file in src/cases/ |
| a rule that holds for any options | an audit in src/audits/, or a test in src/simulation.tests |
| a run that this page gives | test/readme.sh, which has them all |
| a run that's too large for those in src/ | test/run.sh |

The spec functions, the sequential model and the audits repeat the code on purpose. Keep them apart from the code that they check.
