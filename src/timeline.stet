// Simulated time for a set of tasks. Only one actor has the turn at once, and time jumps to the
// next that's due, so a run doesn't depend on the machine's speed or on how it orders its tasks.
import tasks { Notify }

// Microseconds since the run began. It's wide enough that no run of sleeps can overflow it.
pub type Time = i128

// What an actor can wait for.
pub type Topic = completion | free_slot | request(connection: Int)

// Turns at the same time go in the order they were booked.
data Turn { time: Time, booking: Int, actor: Int }

fn is_sooner(a: Turn, b: Turn) -> Bool { (a.time, a.booking) < (b.time, b.booking) }

// The lowest rank is woken first. Equal ranks go in the order they began to wait.
data Waiter { rank: Int, booking: Int, actor: Int }

fn is_ahead(a: Waiter, b: Waiter) -> Bool { (a.rank, a.booking) < (b.rank, b.booking) }

pub shared port Timeline = TimelineState {
  now,
  book,
  join_line,
  wake_one,
  pass_turn,
  may_run,
  is_over,
  has_turns_booked,
  signal,
}

pub type TimelineState {
  signals: List<Notify>,
  time: Time = 0,
  booking_count: Int = 0,
  turns: Heap<Turn> = Heap(),
  lines: Map<Topic, Heap<Waiter>> = Map(),

  // It's none once nobody is due, which is the end of the run.
  running: Int? = 0,
}

// The actors are numbered from 0, and start in that order.
pub fn TimelineState.new(actor_count: Size) -> TimelineState {
  var state = TimelineState { signals: List.filled_by(actor_count, _ => Notify.new()) }
  for actor in 1..actor_count { state.book(actor, 0) }
  state
}

fn TimelineState.now(self) -> Time { @time }

fn TimelineState.signal(self, actor: Int) -> Notify { @signals[actor] }

fn TimelineState.is_over(self) -> Bool { @running is none }

// If it has none, nothing more happens unless the running actor makes it.
fn TimelineState.has_turns_booked(self) -> Bool { @turns.peek() is not none }

fn TimelineState.may_run(self, actor: Int) -> Bool { @running == actor or @is_over() }

// A time that has passed means now.
fn TimelineState.book(edit self, actor: Int, time: Time) {
  @booking_count += 1
  @turns.push(Turn { time: max(time, @time), booking: @booking_count, actor }, is_sooner)
}

fn TimelineState.join_line(edit self, actor: Int, topic: Topic, rank: Int) {
  @booking_count += 1
  @lines.get_or_insert(topic, Heap())
    .push(Waiter { rank, booking: @booking_count, actor }, is_ahead)
}

// Makes the first actor in the topic's line due now, if there is one.
fn TimelineState.wake_one(edit self, topic: Topic) {
  edit line = @lines.get(topic) else return
  waiter = line.pop(is_ahead) else return
  @book(waiter.actor, @time)
}

fn TimelineState.pass_turn(edit self) {
  if @is_over() { return }
  if @turns.pop(is_sooner) is some(turn) {
    @time = turn.time
    @running = turn.actor
    @signals[turn.actor].wake_all()
  } else {
    @running = none
    for signal in @signals { signal.wake_all() }
  }
}

pub type Actor { number: Int, signal: Notify }

// Runs `work` as that actor. Each of the timeline's actors needs a task that calls this.
pub fn act(number: Int, work: fn(Actor)) {
  actor = Actor { number, signal: Timeline.signal(number) }
  actor.wait_for_turn()
  work(actor)
  Timeline.pass_turn()
}

fn Actor.wait_for_turn(self) {
  if not @signal.wait_until(forever, () => Timeline.may_run(@number)) {
    panic("nothing cancels an actor")
  }
}

// Others that are due by then go first, even if the time has already come. In a run, actors sleep
// through `arrivals.sleep_until`.
pub fn Actor.sleep_until(self, time: Time) {
  Timeline.book(@number, time)
  Timeline.pass_turn()
  @wait_for_turn()
}

// Returns false if nobody is left to wake it. The run is then over, and the actor has to return.
// One that was woken too soon can get its place back by giving the same rank.
pub fn Actor.wait_for(self, topic: Topic, rank: Int = 0) -> Bool {
  Timeline.join_line(@number, topic, rank)
  Timeline.pass_turn()
  @wait_for_turn()
  not Timeline.is_over()
}
