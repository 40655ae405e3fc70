# Notes

## Open questions about the spec
None.

## Rules that must always hold
1. After a completion marked final, its request produces nothing more. Every request gets exactly one.
2. A buffer id is held by at most one completion at a time, and its bytes don't change while it's held.
3. A buffer goes back to its group only after its consumer returns it, and every buffer that a consumer takes is returned or reported lost.
4. Reaping returns completions in the order they were posted, each exactly once.
5. The ring's free slots never come to more than its capacity, even when the counters wrap.
6. Consumers get the bytes that were sent, with none repeated or changed. None is missing, unless the run reports it as dropped or says why it stopped early.
7. The same options always give the same report.
8. From the cancel time on, no request posts anything but its final "canceled", and no stall goes on.
9. A completion never loses a slot to one that came due after it.
10. A connection is only resumed for a free buffer that no other resumed connection is counting on, and none stays in its group's line while there is such a buffer.
11. Every byte that arrives is received, dropped or left queued, exactly once.
12. Consumers get just the kept bytes, in order, and never get bytes from beyond a drop without being told.
13. No queue ever holds more than `--queue` allows. A limit equal to the unlimited run's peak gives that run's very output, and any smaller one drops something.
14. No completion is longer than a buffer, or has bytes of two connections.
15. A run in which no queue ever holds parts of two chunks gives the same output with and without `--coalesce`.
16. Every chunk, or part of one, in a processed buffer counts in the latencies exactly once, from that chunk's own arrival.

## Other rules
- Data is posted as soon as it has arrived and has a request, a buffer and a slot. An idle consumer reaps it at once, and reads its batch in order.
- A full ring makes a completion wait for a slot, and ends no request.
- Completions that wait for a slot form one line, in the order in which they began to wait. They're posted in that order, each as soon as there's room, and none loses its place.
- A completion that comes due is posted at once if the ring has more free slots than there are completions in that line. Otherwise it joins the back and counts as one wait, even if it's posted later in the same microsecond.
- Each completion takes a turn of its own, even if it's final or holds the rest of a split chunk. It comes due no sooner than its connection's previous completion is posted.
- A final completion carries no data. It says why the request ended.
- A group is dry when data arrives and finds no free buffer, and not as soon as the last one is taken. That data stays on the connection for the next request.
- A chunk that's larger than a buffer is split over several, with a completion for each. Without `--coalesce`, a completion stops at the end of its chunk.
- With `--coalesce`, a data completion goes on into the chunks behind it on its connection, until its buffer is full, the queue is empty or it comes to a drop, which the next completion tells of. The rest of a chunk stays queued, and begins the next completion.
- Such a completion's bytes are chosen when it's posted, so they include what arrived during a stall or a wait for a slot, even in that very microsecond. It never waits for more.
- However many chunks it holds, a completion has one buffer, one slot, one turn, one `--work` and one line in the trace, which shows its whole length.
- A connection has one open request at most. Connection `c` uses group `c` modulo the number of groups.
- A connection's chunks arrive on schedule however far behind the consumers are. Each joins its queue, even if it's posted at once, and its bytes leave piece by piece as their completions are posted.
- A queue has no limit unless `--queue` gives one, of at least 1 byte. A chunk that would take it past that is dropped whole.
- The chunks that arrive in a microsecond are kept or dropped before any completion is posted in it. They go by connection number, and then in the order they were sent. The trace shows their drops first in that microsecond, after only the run's opening requests.
- After those arrivals, connections and consumers act one at a time, in the order in which they booked their turns, however long ago that was. Neither returns nor data always go first.
- A consumer books a buffer's return when it begins to process it. A connection books its next data just after it posts its previous completion, or at the start of the run, or when the chunk that it was waiting for is dropped. That turn is at the data's arrival, or in the same microsecond if it has already arrived. A connection or consumer that's woken, by a completion, a slot or a new request, books a turn then, behind all that are already booked.
- So a returned buffer is free for data that arrives in the same microsecond if its processing began before the connection booked that data. With `--connections 1 --jitter 0 --gap 10us`:
  - With `--buffers 1 --work 10us`, the connection posts at 10 us and books 20 us, and only then does a consumer reap that buffer and book 20 us. The data goes first and finds the group dry, so each chunk after the first has a stall of no length.
  - With `--buffers 2 --work 20us`, the return at 30 us was booked at 10 us, and the data at 30 us was booked at 20 us. The return goes first, so there's no stall.
- A drop takes no slot or buffer, ends no request, isn't misuse, and changes no other chunk's size or arrival.
- A connection's "closed" comes due once its last chunk has arrived and its queue is empty.
- A kept chunk's first completion says how many bytes were dropped since the previous kept chunk, or the start. "closed" says how many were dropped after the last. No other completion does, so a canceled or starved connection may have drops that only the report and the trace show.
- Sizes and times vary by whole bytes and microseconds, so one whose jitter comes to less than 1 doesn't vary.
- The buffer that was returned last is used first.
- Only processing a buffer takes time, which doesn't depend on its length. A consumer returns each buffer as soon as it has processed it.
- After a consumer reads an "out of buffers" completion, its connection joins a line for that group. Then, and at each return, the first in line gets a new request if the group has more free buffers than resumed connections. Each group counts only its own.
- A stalled connection that gets a new request is *resumed* until that request posts its first completion of any kind, even while it waits for a slot.
- No buffer is set aside for a resumed connection. If other data takes it first, the new request ends "out of buffers", the stall goes on, and the connection joins the back of the line once that's read.
- A stall begins when its "out of buffers" is posted, so data that finds both the ring full and its group dry only counts as waiting for a slot. Once begun, a stall includes any wait for a slot. It also ends at the cancel time, even if its connection's final completion is posted or read later, or else at the end of the run.
- A connection that's stalled with no open request at the cancel gets no further completion, and counts as canceled. Its trace line shows the cancel time.
- A cancel stops every open request at once, however full the ring is. Chunks that are due at or after that time never arrive. What's queued then is left queued, and is neither delivered nor dropped. A connection whose "closed" hasn't been posted by then counts as canceled alone.
- A cancel empties the line for a slot. The "canceled" completions are then posted in order of connection number, each as soon as there's room. One that finds the ring full at its turn counts as one wait for a slot. Waits that began before the cancel still count.
- A cancel leaves completions that are already in the ring to be processed. Canceling a request that has ended isn't misuse.
- Misuse is refused and changes nothing, apart from a leak, whose buffer is never used again. A connection whose whole group is lost is reported as starved, and the run still ends.
- A run's time is that of its last event. A cancel after that changes nothing, even if the run ended with starved connections. An earlier one counts those as canceled.
- A starved connection's chunks go on arriving up to and including the run's last microsecond, but don't keep the run going, even if they're dropped. Later ones never arrive.
- A run with starved connections still waits for every other connection's "closed", even if all its remaining chunks will be dropped.
- In the report, "arrived" counts chunks as they were sent, including dropped ones, and "left queued" totals all queues at the end. "queues" is the most that any one queue held, and "worst" the most chunks that any one connection dropped. Ties go to the lowest connection number, which is written without commas, as in the trace.
- A processed buffer, even a leaked one, gives one latency for each chunk that it holds any bytes of: from that chunk's arrival until that buffer has been processed. Bytes that are dropped or left queued give none, and the report has no line for the age of what's left queued.
- The median is exactly the smallest latency that at least 50% of them don't exceed, and p99 the same for 99%.
