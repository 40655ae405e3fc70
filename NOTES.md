# Notes

## Open questions about the spec
- **What happens when the ring is full?** The spec gives three ways for a request to end, and this isn't one of them. So nothing is dropped and nothing ends: data, a close or a cancel waits for a free slot. (Linux's io_uring ends the request instead.)
- **Can a final completion carry data?** Here it never does. It only says why the request ended.
- **When has a group "run dry"?** Here, when data arrives and finds no free buffer, and not as soon as the last one is taken. That data stays on the connection for the next request.
- **What if a chunk is larger than a buffer?** Here it's split over several buffers, with a completion for each.

## Rules that must always hold
1. After a completion marked final, its request produces nothing more.
2. A buffer id is held by at most one completion at a time.
3. A buffer goes back to its group only after its consumer returns it, and every buffer that a consumer takes is returned or reported lost.
4. Reaping returns completions in the order they were posted, each exactly once.
5. The ring's free slots never come to more than its capacity, even when the counters wrap.
6. Consumers get the bytes that were sent, with none missing, repeated or changed, unless the run reports why it stopped early.
7. The same options always give the same report.
