// How chunks arrive in their queues. No actor waits for them here, so they can't keep a run going
// or change the order of its turns. Instead, an actor that has slept brings in all that have come
// due.
import ./completion { ByteCount }
import ./journal { Event, Journal }
import ./options { Options }
import ./queue { Queue }
import ./timeline { Actor, Time, Timeline }
import ./traffic { Chunk, Chunks }

pub shared port Arrivals = ArrivalsState { admit_next, front, unbroken_size, remove }

// A connection's next chunk.
data Upcoming { chunk: Chunk, connection: Int }

fn is_sooner(a: Upcoming, b: Upcoming) -> Bool {
  (a.chunk.arrival, a.connection) < (b.chunk.arrival, b.connection)
}

pub type ArrivalsState {
  cancel_at: Duration?,
  upcoming: Heap<Upcoming> = Heap(),

  // These are by connection.
  senders: List<Chunks>,
  queues: List<Queue>,
}

pub fn ArrivalsState.new(options: Options) -> ArrivalsState {
  var arrivals = ArrivalsState {
    cancel_at: options.cancel_at,
    senders: List.filled_by(options.connections, connection => Chunks(options, connection)),
    queues: List.filled(options.connections, Queue(options.queue)),
  }

  for connection in 0..options.connections { arrivals.send_next(connection) }
  arrivals
}

// A chunk that's due at or after the cancel never arrives.
fn ArrivalsState.send_next(edit self, connection: Int) {
  chunk = @senders[connection].next() else return
  if @cancel_at is some(delay) and chunk.arrival >= delay.micros() { return }
  @upcoming.push(Upcoming { chunk, connection }, is_sooner)
}

// Brings in the earliest chunk that's due by `now`, and returns its event and the time of that.
fn ArrivalsState.admit_next(edit self, now: Time) -> (Time, Event)? {
  Upcoming { chunk, connection } = try @upcoming.peek()
  if chunk.arrival > now { return none }
  @upcoming.pop(is_sooner)
  @send_next(connection)

  length = chunk.length()
  is_kept = @queues[connection].offer(length)
  (chunk.arrival, if is_kept { :queued(connection, length) } else { :dropped(connection, length) })
}

fn ArrivalsState.front(self, connection: Int) -> ByteCount { @queues[connection].front() }

fn ArrivalsState.unbroken_size(self, connection: Int) -> ByteCount {
  @queues[connection].unbroken_size()
}

fn ArrivalsState.remove(edit self, connection: Int, length: Int) {
  @queues[connection].remove(length)
}

// Sleeps, and then brings in the chunks that have come due, before anything else can happen.
// `simulation.run` claims that this and the next function are the only ways to sleep.
pub fn sleep_until(actor: Actor, time: Time) {
  actor.sleep_until(time)
  catch_up()
}

// This sleep doesn't keep the run going. If nobody else has a turn to come, the run is already
// over, even if it left some connections starved. Then no more chunks arrive, and it returns false.
pub fn sleep_unless_run_ends(actor: Actor, time: Time) -> Bool {
  actor.sleep_until(time)
  if not Timeline.has_turns_booked() { return false }
  catch_up()
  true
}

fn catch_up() {
  now = Timeline.now()
  while Arrivals.admit_next(now) is some((time, event)) { Journal.add(time, event) }
}
