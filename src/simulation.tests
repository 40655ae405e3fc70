// Whole runs, most of them with generated options, which the audits in audits/ judge.
import sim { always }
import ./audits/all { audit, totals_of }
import ./audits/cancel
import ./audits/completions { Auditor }
import ./audits/figures
import ./audits/queues
import ./completion { Loan }
import ./draws { Crowd, Draw, Few, Some, Trouble }
import ./journal { Event, Journal }
import ./misuse { Misuse }
import ./timeline { Time }

test "any run keeps the rules, and receives all that it doesn't drop" (draw: Draw) {
  auditor = audit(draw.options())
  auditor.expect_settled()
  auditor.expect_all_received()
}

test "a cancel at any time stops every connection, and loses nothing that was posted" (
  draw: Draw,
  at: Some,
) {
  auditor = audit(Options { ..draw.options(), cancel_at: at * 3us })
  auditor.expect_settled()
  expect auditor.finished.size == draw.connections
}

test "whatever the misuse, a connection only starves if its whole group is lost" (
  draw: Draw,
  trouble: Trouble,
) {
  chosen = trouble.added_to(draw.options())
  auditor = audit(chosen)
  auditor.expect_settled()
  if chosen.cancel_at is none and not chosen.misuse.has(:leak) { auditor.expect_all_received() }

  was_canceled = cancel.has_come(chosen, auditor.end_time())
  for connection in 0..chosen.connections {
    lost_count = auditor.holders.keys().count(key => key.0 == connection % chosen.groups)
    expect auditor.finished.has(connection) or (not was_canceled and lost_count == chosen.buffers)
  }
}

test "misuse that's refused changes nothing else" (draw: Draw, trouble: Trouble) {
  chosen = trouble.added_to(draw.options())
  expect audit(chosen).events.filter(((_, event)) => event is not :refused(_))
    == audit(Options { ..chosen, misuse: chosen.misuse.filter(kind => kind is :leak) }).events
}

test "a cancel changes nothing before its time, and stops all unless it's after the end" (
  draw: Draw,
  misuse: List<Misuse>,
  misuse_every: Few,
  at: Some,
) {
  chosen = Options { ..draw.options(), misuse: each([], misuse), misuse_every }
  whole = audit(chosen)
  end = Int(whole.end_time())
  cancel_time = each(end * at / 8, end, end + 1)
  canceled = audit(Options { ..chosen, cancel_at: cancel_time * 1us })
  expect canceled.events.filter(((time, _)) => time < cancel_time)
    == whole.events.filter(((time, _)) => time < cancel_time)
  if cancel_time > end {
    expect canceled.events == whole.events
  } else {
    expect canceled.finished.size == chosen.connections
  }
}

test "a limit at the unlimited run's peak changes nothing, and any lower one drops something" (
  draw: Draw,
  trouble: Trouble,
  share: Some,
) {
  chosen = trouble.added_to(draw.unlimited())
  events = audit(chosen).events
  peak = figures.queue_peaks(chosen, events).max() else panic("every run has a connection")
  limit = max(1, each(peak, peak - 1, peak * share / 8))
  limited = audit(Options { ..chosen, queue: limit }).events
  if limit >= peak {
    expect limited == events
  } else {
    expect limited.any(((_, event)) => event is :dropped(_, _))
  }
}

test "coalescing changes nothing until a queue holds parts of two chunks" (
  draw: Draw,
  trouble: Trouble,
) {
  chosen = trouble.added_to(draw.options())
  events = audit(chosen).events
  other = audit(Options { ..chosen, coalesce: not chosen.coalesce }).events
  if queues.first_backlog(chosen, events) is some(index) {
    expect other.first_items(index + 1) == events[..=index]
  } else {
    expect other == events
  }
}

// The usual draws have buffers about as small as their chunks, and short backlogs.
test "many chunks share a buffer, and none is lost" (draw: Draw, buffer_size: Crowd, room: Some) {
  auditor = audit(Options {
    ..draw.unlimited(),
    chunks: 3 * draw.chunks,
    buffer_size,
    queue: each(none, buffer_size + room),
  })

  auditor.expect_settled()
  auditor.expect_all_received()
}

// How long each chunk took, by connection and then in the order they were sent. Each has to be one
// byte, so that its place in the stream says which chunk it is, and none may be dropped.
fn chunk_times(options: Options, events: [(Time, Event)]) -> List<Time> {
  var done_at = Map<Loan, Time>(), done = List.filled(options.connections, List<Time>())
  for (time, event) in events {
    if event is :processed(_, loan, _) { done_at[loan] = time }
  }

  for (_, event) in events {
    if event is :posted(it) and it.outcome is :data(loan, _, length) {
      done[it.request.connection].grow_by(length, done_at.get(loan) else panic("all is processed"))
    }
  }

  var times = List<Time>()
  for connection, ends in done {
    for place, chunk in queues.chunks_sent(options, connection) {
      times.push(ends[place] - chunk.arrival)
    }
  }

  times
}

// Whatever the rule for latency, it mustn't lead anyone to choose the slower design.
test "a design that's slower for no chunk never reports a higher latency" (
  draw: Draw,
  buffer_size: Crowd,
) {
  chosen = Options { ..draw.unlimited(), chunks: 1 + 2 * draw.chunks, chunk_size: 1, buffer_size }
  designs = [
    chosen,
    Options { ..chosen, buffers: 4 * chosen.buffers },
    Options { ..chosen, consumers: chosen.consumers + 1 },
    Options { ..chosen, buffer_size: 2 },
  ].map(design => {
    var auditor = Auditor(design)
    with Journal = edit auditor { run(design) }
    (
      chunk_times(design, auditor.events),
      totals_of(auditor.events).latencies.summary() else panic("it has data"),
    )
  })

  for (times, summary) in designs {
    for (other_times, other) in designs {
      if (every i in 0..times.size { times[i] <= other_times[i] }) {
        expect summary.median <= other.median
        expect summary.p99 <= other.p99 and summary.longest <= other.longest
      }
    }
  }
}

// It takes long lines, and several reaps in one microsecond, to tell most wrong orders from the
// right one.
test "a crowd takes fair turns" (
  draw: Draw,
  connections: Crowd,
  misuse: List<Misuse>,
  misuse_every: Few,
  at: Some,
) {
  auditor = audit(Options {
    ..draw.options(),
    connections,
    misuse: each([], misuse),
    misuse_every,
    cancel_at: each(none, at * 5us),
  })

  auditor.expect_settled()
}

const crowded = Options {
  connections: 3,
  chunks: 4,
  gap: 5us,
  buffers: 3,
  ring: 2,
  ring_start: 65_533,
  consumers: 2,
}

test "a run is the same in every order of its tasks" with Journal = Auditor(crowded) {
  always(() => not Journal.has_posted_after_final, () => simulate(() => run(crowded)))
  expect Journal.events == audit(crowded).events
  expect Journal.endings.values().has(:out_of_buffers)
  expect Journal.events.any(((_, event)) => event is :joined_slot_line(_))
}

test "a cancel gets through a full ring, whenever it comes" {
  auditor = audit(Options { ..crowded, ring: each(1, 2), cancel_at: each(0..200) * 1us })
  auditor.expect_settled()
  expect auditor.finished.size == crowded.connections
}

// Drawn runs are short. In this one the counts pass 1,000, and the times pass a millisecond.
test "a longer run keeps the rules too" {
  auditor = audit(Options {
    connections: 5,
    chunks: 250,
    groups: 2,
    buffers: 3,
    buffer_size: 16,
    chunk_size: 12,
    ring: 4,
    batch: 3,
    cancel_at: each(none, 12ms),
    queue: each(none, 20),
  })

  auditor.expect_settled()
  expect auditor.endings.size > 100
    and auditor.events.count(((_, it)) => it is :processed(_, _, _)) > 1000
}
