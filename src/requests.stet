// How the simulated program keeps a request on each connection. One whose group ran dry is stalled,
// and gets a new request once there's a buffer for it.
import ./driver { Nic }
import ./journal { record }
import ./mistakes
import ./options { Options }
import ./slots { SlotLine, post_in_turn }
import ./timeline { Actor, Timeline }

pub shared port Stalled = StalledConnections { push, pop, stop }

pub type StalledConnections { by_group: Map<Int, Deque<Int>>, is_stopped: Bool = false }

pub fn StalledConnections.new() -> StalledConnections { StalledConnections { by_group: Map() } }

// It does nothing after `stop`.
fn StalledConnections.push(edit self, group: Int, connection: Int) {
  if @is_stopped { return }
  @by_group.get_or_insert(group, Deque()).push_back(connection)
}

fn StalledConnections.pop(edit self, group: Int) -> Int? {
  edit line = try @by_group.get(group)
  line.pop_front()
}

// Removes and returns all of them.
fn StalledConnections.stop(edit self) -> List<Int> {
  @is_stopped = true
  replace(edit @by_group, Map()).values().flat_map(line => line.into_list())
}

pub fn post(options: Options, connection: Int) {
  group = options.group_of(connection)
  if mistakes.is_due(options, :unknown_group) { submit(connection, options.groups) }
  submit(connection, group)
  if mistakes.is_due(options, :double_post) { submit(connection, group) }
}

fn submit(connection: Int, group: Int) {
  request = Nic.post_receive(connection, group) catch misuse { return record(:refused(misuse)) }
  record(:requested(request, group))
  Timeline.wake_one(:request(connection))
}

pub fn stall(options: Options, connection: Int) {
  group = options.group_of(connection)
  Stalled.push(group, connection)

  // Buffers may have come back while the final completion was waiting to be read.
  resume_one(options, group)
}

// Call this for each buffer that's returned, and each connection that joins the line. It sets no
// buffer aside, so several calls can resume connections for the same one.
pub fn resume_one(options: Options, group: Int) {
  if not Nic.is_dry(group) and Stalled.pop(group) is some(connection) { post(options, connection) }
}

// Every request is canceled before any waits for a slot, since other actors run during that wait.
pub fn cancel_all(actor: Actor, options: Options) {
  SlotLine.clear()
  var stalled = Set.of(Stalled.stop()), canceled = List<Int>()
  for connection in 0..options.connections {
    if Nic.open_request(connection) is some(request) {
      Nic.cancel(request)
      record(:canceled(request))
      canceled.push(connection)
    } else if Nic.is_out_of_buffers(connection) {
      stalled.add(connection)  // It only joins its line once a consumer has read that.
    }
  }

  for connection in stalled { record(:gave_up(connection)) }
  for connection in canceled {
    _ = post_in_turn(actor, connection, () => Nic.post_canceled(connection))
  }
}
