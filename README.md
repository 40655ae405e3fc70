# ringsim

Simulates a multishot receive interface, so that you can try it before you build it. A request names a group of buffers. Each chunk that arrives on its connection takes one of them and posts a completion to a shared ring, until the connection closes, the group runs dry or the request is canceled. Consumers on several tasks reap the completions, process the bytes and return the buffers.

Time is simulated, to the microsecond. The report measures the design and not your machine, and the same options always give the same report.

## Running it
`stet build` writes the program to tmp/main. `tmp/main --help` lists the options, which set the traffic, the groups, the ring and the consumers.

    $ tmp/main --buffers 4
    time         50.726 ms, simulated
    received     4,116,827 bytes in 4,000 buffers
    throughput   81.16 MB/s, 78,855 buffers/s
    connections  4 closed, 0 canceled
    requests     464: 4 closed, 460 out of buffers, 0 canceled
    stalls       430: 13.314 ms in all, longest 0.080 ms
    buffers      at most 4 in use
    ring         at most 4 slots in use, 0 waits for a slot
    misuse       none

A *stall* lasts from when data finds its group dry until that data gets a buffer, or until the cancel time. The total adds up the stalls of all connections.

    tmp/main --ring 2 --ring-start 65535 --work 60us     # a crowded ring, whose counters wrap at once
    tmp/main --cancel-at 10ms                            # cancel every request partway through
    tmp/main --misuse leak --misuse double-return        # a program with bugs
    tmp/main --connections 1 --chunks 3 --trace          # every event, one to a line

In a trace, request 0.2 is connection 0's second request, and buffer 0.5 is id 5 in group 0.

It exits with 0 after a clean run, 1 if there was misuse, 2 for a wrong option, and 102 if the run doesn't fit in memory. A million completions take about 2 s, and each connection needs about 3 KB.

## What's proved
These hold for any sequence of operations on the device (src/device.stet, src/ring.stet and src/buffers.stet):
- After a completion marked final, its request produces nothing more.
- An open request gets its completion whenever the ring has room, and only ends for a close, a cancel or a dry group.
- A cancel stops an open request at once, however full the ring is. From then on it can post only its final "canceled".
- A buffer id is only in a second completion if it has been returned since the first.
- Only a return frees a buffer. A return or a read is refused unless the buffer is marked taken for that same completion.
- Reaping returns completions in the order they were posted, with none skipped or repeated.
- The count of free slots is exact, and from 0 to the capacity, even when the counters wrap.

The compiler also checks that a consumer returns each buffer that it reaps, or reports it lost.

## What's tested, or checked as it runs
- That a reap marks just its own buffers as taken is only tested. Concurrent posts, cancels, reaps and returns are compared with a sequential model.
- The simulated time, the tasks, the options and the report's figures are only tested. So is it that all that's sent arrives, unless it's canceled or its whole group is lost, and that a run is the same in any order of its tasks.
- That --cancel-at reaches every request and ends every stall at that time is only tested. So is it that every request gets its final completion, and that the "canceled" ones are posted in order, each as soon as there's room.
- In every run, consumers compare each buffer with the bytes that were sent. A difference would be a bug in the simulator, and stops it.
