// How the simulated program keeps a request on each connection. One whose group ran dry is stalled,
// and gets a new request once there's a buffer for it.
import ./driver { SharedDevice }
import ./journal { record }
import ./misuse_schedule
import ./options { Options }
import ./slots { SlotLine, post_in_turn }
import ./timeline { Actor, Timeline }

pub shared port Stalled = StalledConnections { push, resume_first, note_posted, stop }

// One group's stalled connections. A resumed one has a new request that has posted nothing yet, so
// it's counting on one of the group's free buffers.
data Stalls { line: Deque<Int> = Deque(), resumed: Set<Int> = Set() }

pub type StalledConnections { by_group: Map<Int, Stalls>, is_stopped: Bool = false }

pub fn StalledConnections.new() -> StalledConnections { StalledConnections { by_group: Map() } }

// It does nothing after `stop`.
fn StalledConnections.push(edit self, group: Int, connection: Int) {
  if @is_stopped { return }
  @by_group.get_or_insert(group, Stalls {}).line.push_back(connection)
}

// Returns the first in line, if there's a free buffer that no resumed connection is counting on.
fn StalledConnections.resume_first(edit self, group: Int, free_buffers: Int) -> Int? {
  edit stalls = try @by_group.get(group)
  if free_buffers <= stalls.resumed.size { return none }
  connection = try stalls.line.pop_front()
  stalls.resumed.add(connection)
  connection
}

// This never leaves a buffer for the next in line. A resumed connection has data, so it has either
// taken a buffer or found none.
fn StalledConnections.note_posted(edit self, group: Int, connection: Int) {
  edit stalls = @by_group.get(group) else return
  _ = stalls.resumed.swap_remove(connection)
}

// Forgets all of them, and returns those that were in line.
fn StalledConnections.stop(edit self) -> List<Int> {
  @is_stopped = true
  replace(edit @by_group, Map()).values().flat_map(stalls => stalls.line.into_list())
}

pub fn post(options: Options, connection: Int) {
  group = options.group_of(connection)
  if misuse_schedule.is_due(options, :unknown_group) { submit(connection, options.groups) }
  submit(connection, group)
  if misuse_schedule.is_due(options, :double_post) { submit(connection, group) }
}

fn submit(connection: Int, group: Int) {
  request = SharedDevice.post_receive(connection, group) catch misuse {
    return record(:refused(misuse))
  }

  record(:requested(request, group))
  Timeline.wake_one(:request(connection))
}

pub fn stall(options: Options, connection: Int) {
  group = options.group_of(connection)
  Stalled.push(group, connection)

  // Buffers may have come back while the final completion was waiting to be read.
  resume_one(options, group)
}

// Call this for each buffer that's returned, and each connection that joins the line. It sets no
// buffer aside, so data on another request may still take it first.
pub fn resume_one(options: Options, group: Int) {
  connection = Stalled.resume_first(group, SharedDevice.free_buffers(group)) else return
  post(options, connection)
}

// Every request is canceled before any waits for a slot, since other actors run during that wait.
pub fn cancel_all(actor: Actor, options: Options) {
  SlotLine.clear()
  var stalled = Set.of(Stalled.stop()), canceled = List<Int>()
  for connection in 0..options.connections {
    if SharedDevice.open_request(connection) is some(request) {
      SharedDevice.cancel(request)
      record(:canceled(request))
      canceled.push(connection)
    } else if SharedDevice.is_out_of_buffers(connection) {
      stalled.add(connection)  // It only joins its line once a consumer has read that.
    }
  }

  for connection in stalled { record(:gave_up(connection)) }
  for connection in canceled {
    _ = post_in_turn(actor, connection, () => SharedDevice.post_canceled(connection))
  }
}
