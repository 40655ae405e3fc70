// How completions take turns for the ring's slots. All that have to wait form one line.
import ./completion { Completion }
import ./device { Attempt }
import ./driver { SharedDevice }
import ./journal { record }
import ./timeline { Actor, Timeline }

pub shared port SlotLine = SlotLineState { join, leave, clear }

// Each waiter gets the next ticket. Those from `first` up to `next` are still in line.
pub type SlotLineState { first: Int = 0, next: Int = 0 }

pub fn SlotLineState.new() -> SlotLineState { SlotLineState {} }

// Returns none if there's no need to wait, since that would leave a slot for each waiter.
fn SlotLineState.join(edit self, free_slots: Int) -> Int? {
  if free_slots > @next - @first { return none }
  @next += 1
  @next - 1
}

// Returns false if the ticket's holder has to go on waiting.
fn SlotLineState.leave(edit self, ticket: Int, free_slots: Int) -> Bool {
  if ticket == @first and free_slots > 0 { @first += 1 }
  ticket < @first
}

// Only a cancel may do this, since it lets every waiter leave without a slot.
fn SlotLineState.clear(edit self) { @first = @next }

// Posts a completion that has just come due, when its turn comes. Returns none if its request is
// canceled before then.
pub fn post_in_turn(actor: Actor, connection: Int, post: fn() -> Attempt) -> Completion? {
  if SlotLine.join(SharedDevice.free_slots()) is some(ticket) {
    record(:joined_slot_line(connection))

    // Several waiters can be awake at once, so a wake doesn't mean that this one's turn has come.
    while not SlotLine.leave(ticket, SharedDevice.free_slots()) {
      if not actor.wait_for(:free_slot, rank: ticket) {
        panic("consumers empty the ring before a run ends")
      }
    }
  }

  outcome = post()

  // A reap wakes only one waiter, so each passes the wake on, even if it had nothing to post.
  if SharedDevice.free_slots() > 0 { Timeline.wake_one(:free_slot) }

  match outcome {
    :posted(completion) => {
      record(:posted(completion))
      Timeline.wake_one(:completion)
      completion
    }
    :no_request => none
    :ring_full => panic("a completion has a slot when its turn comes")
  }
}
