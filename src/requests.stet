// How the simulated program keeps a request on each connection. One whose group ran dry is stalled,
// and gets a new request once there's a buffer for it.
import ./driver { Nic }
import ./journal { record }
import ./options { Options }
import ./timeline { Timeline }

pub shared port Stalled = StalledConnections { push, pop }

pub type StalledConnections { by_group: Map<Int, Deque<Int>> }

pub fn StalledConnections.new() -> StalledConnections { StalledConnections { by_group: Map() } }

fn StalledConnections.push(edit self, group: Int, connection: Int) {
  @by_group.get_or_insert(group, Deque()).push_back(connection)
}

fn StalledConnections.pop(edit self, group: Int) -> Int? {
  edit line = try @by_group.get(group)
  line.pop_front()
}

pub fn post(options: Options, connection: Int) {
  group = options.group_of(connection)
  request = Nic.post_receive(connection, group) catch _ { panic("the last request has ended") }
  record(:requested(request, group))
  Timeline.wake_one(:request(connection))
}

pub fn stall(options: Options, connection: Int) {
  group = options.group_of(connection)
  Stalled.push(group, connection)

  // Buffers may have come back while the final completion was waiting to be read.
  resume_one(options, group)
}

// Call this for each buffer that's returned. It's one for one, since the rest would only stall
// again.
pub fn resume_one(options: Options, group: Int) {
  if not Nic.is_dry(group) and Stalled.pop(group) is some(connection) { post(options, connection) }
}
