# Notes

## Open questions about the spec
None.

## Rules that must always hold
1. Every request gets exactly one final completion, and produces nothing after it.
2. A buffer id is held by at most one completion at a time, and its bytes don't change while it's held. It goes back to its group only after its consumer returns it, and every buffer that a consumer takes is returned or reported lost.
3. Reaping returns completions in the order they were posted, each exactly once.
4. The ring's free slots never come to more than its capacity, even when the counters wrap.
5. Every byte that arrives is received, dropped or left queued, exactly once, and is only left queued if the run says why it stopped early. Consumers get just the kept bytes, unchanged and in order, and never get bytes from beyond a drop without being told.
6. No completion is longer than a buffer, or has bytes of two connections.
7. A completion never loses a slot to one that came due after it. Those that wait form one line, and are posted in the order they joined it, each as soon as there's room. One that comes due is posted at once if the ring has more free slots than there are completions in line. Otherwise it joins the back and counts as one wait, even if it's posted later in the same microsecond. A full ring ends no request.
8. A stalled connection only gets a new request for a free buffer that no other is counting on, and none stays in its group's line while there is such a buffer. It joins the back of that line when a consumer reads its "out of buffers". Then, and at each return, the first in line gets a request if its group has more free buffers than *resumed* connections. A connection is resumed from then until that request posts its first completion of any kind, even while it waits for a slot.
9. From the cancel time on, no request posts anything but its final "canceled", and no stall goes on, however full the ring is.
10. No queue ever holds more than `--queue` allows. A limit equal to the unlimited run's peak gives that run's very output, and any smaller one drops something.
11. A run in which no queue ever holds parts of two chunks gives the same output with and without `--coalesce`.
12. Every chunk, or part of one, in a processed buffer counts in the latencies exactly once, from that chunk's own arrival, even if the buffer is then leaked.
13. The same options always give the same report.

## Other rules

### Connections and their data
- A connection has one open request at most. Connection `c` uses group `c` modulo the number of groups.
- Chunks arrive on schedule however far behind the consumers are. Each joins its queue, even if it's posted at once, and its bytes leave piece by piece as their completions are posted.
- Sizes and times vary by whole bytes and microseconds, so one whose jitter comes to less than 1 doesn't vary.
- `--queue` is at least 1 byte. A drop takes no slot or buffer, ends no request, isn't misuse, and changes no other chunk's size or arrival.
- Each completion takes a turn of its own for a slot, even if it's final or holds the rest of a split chunk. It comes due no sooner than its connection's previous completion is posted. "closed" comes due once the last chunk has arrived and the queue is empty.
- With `--coalesce`, a completion's bytes include what arrived during a stall or a wait for a slot, even in the microsecond that it's posted. If its buffer fills partway through a chunk, the rest stays queued and begins the next completion. It has one line in the trace, which shows its whole length.

### Consumers and buffers
- A consumer reads its batch in order. Only processing a buffer takes time, which doesn't depend on its length or on how many chunks it holds, and the consumer returns it as soon as that's done.
- The buffer that was returned last is used first.
- Misuse is refused and changes nothing, apart from a leak, whose buffer is never used again.

### Cancels
- Chunks that are due at or after the cancel time never arrive. What's queued then is left queued, and completions that are already in the ring are still processed.
- A cancel empties the line for a slot, though those waits still count. The "canceled" completions are then posted in order of connection number, and one that finds the ring full at its turn counts as one more wait.
- A connection whose "closed" hasn't been posted by the cancel counts as canceled alone, even if it has starved. If it's stalled with no open request, it gets no further completion, and its trace line shows the cancel time.
- Canceling a request that has ended isn't misuse.

### The end of a run, and its report
- A starved connection doesn't keep a run going, though the run still waits for every other connection's "closed", even if all of that one's remaining chunks will be dropped. The starved connection's chunks go on arriving up to and including the run's last microsecond, and later ones never arrive. A cancel after the end changes nothing, even for it.
- A stall begins when its "out of buffers" is posted. Once begun, it goes on through any wait for a slot, and any new request that finds the group dry again. A starved connection's stall lasts until the end of the run.
- In the lines for queues and drops, a tie goes to the lowest connection number, which is written without commas, as in the trace.

### The order within a microsecond
- The chunks that arrive in a microsecond are kept or dropped before any completion is posted in it. They go by connection number, and then in the order they were sent. The trace shows their drops first in that microsecond, after only the run's opening requests.
- After those arrivals, connections and consumers act one at a time, in the order in which they booked their turns, however long ago that was. Neither returns nor data always go first.
- A consumer books a buffer's return when it begins to process it. A connection books its next data just after it posts its previous completion, or at the start of the run, or when the chunk that it was waiting for is dropped. That turn is at the data's arrival, or in the same microsecond if it has already arrived. A connection or consumer that's woken, by a completion, a slot or a new request, books a turn then, behind all that are already booked.
- So a returned buffer is free for data that arrives in the same microsecond if its processing began before the connection booked that data. This explains README.md's two exact fits, which have `--connections 1 --jitter 0 --gap 10us`:
  - With `--buffers 1 --work 10us`, the connection posts at 10 us and books 20 us, and only then does a consumer reap that buffer and book 20 us. The data goes first and finds the group dry.
  - With `--buffers 2 --work 20us`, the return at 30 us was booked at 10 us, and the data at 30 us was booked at 20 us. The return goes first.
