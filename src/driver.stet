// How tasks share the device, and how a consumer takes buffers from it and settles them.
import ./completion { Completion, Loan }
import ./device { Device }

pub shared port SharedDevice = Device {
  post_receive,
  cancel,
  post_canceled,
  open_request,
  is_out_of_buffers,
  position,
  deliver,
  close,
  free_slots,
  free_buffers,
  advance_head,
  mark_taken,
  read,
  give_back,
  mark_lost,
}

// A consumer's hold on a buffer. It can't be dropped, so every path has to end in `give_back` or
// `report_lost`.
pub unique type Lease { pub readonly loan: Loan } must finish

pub fn Lease.read(self) -> List<u8> {
  SharedDevice.read(@loan) catch _ { panic("a leased buffer is taken") }
}

pub fn Lease.give_back(take self) {
  claim SharedDevice.give_back.calls.map(call => call.args.loan) == [old @loan]

  Lease { loan } = take self
  SharedDevice.give_back(loan) catch _ { panic("a leased buffer is taken") }
}

pub fn Lease.report_lost(take self) {
  claim SharedDevice.mark_lost.calls.map(call => call.args.loan) == [old @loan]

  Lease { loan } = take self
  SharedDevice.mark_lost(loan)
}

// A completion, and the lease on its buffer unless it's final.
pub data Reaped { completion: Completion, lease: Lease? }

// Takes up to `limit` completions from the ring, oldest first. It's one step, so that nobody sees a
// buffer that has left the ring and isn't yet taken.
pub fn reap(limit: Size) -> List<Reaped> {
  // It hands over just what left the ring, in order, each with the lease on its own buffer.
  claim SharedDevice.advance_head.calls.size == 1
  claim any SharedDevice.advance_head(asked) returned completions {
    asked == limit and result.map(reaped => reaped.completion) == completions
  }

  claim every reaped in result { reaped.lease?.loan == carried_by(reaped.completion) }

  // It marks those buffers as taken, and no others.
  claim SharedDevice.mark_taken.calls.map(call => call.args.loan)
    == result.filter_map(reaped => carried_by(reaped.completion))

  atomic SharedDevice {
    var batch = List<Reaped>()
    for completion in SharedDevice.advance_head(limit) {
      batch.push(Reaped { completion, lease: take_buffer(completion) })
    }

    batch
  }
}

// The claims don't use `Completion.loan`, since a slip in that would change them with the code.
spec fn carried_by(completion: Completion) -> Loan? {
  match completion.outcome {
    :data(loan, _, _) => loan
    :final(_) => none
  }
}

fn take_buffer(completion: Completion) -> Lease? {
  loan = try completion.loan()
  SharedDevice.mark_taken(loan)
  Lease { loan }
}
