// What the device tells the program through the ring.

// A count of a stream's bytes. A few billion of the largest chunks would overflow an Int.
pub type ByteCount = i128

// The `number`th receive request that was posted on a connection, counting from 1.
pub data RequestId { connection: Int, number: Int }

// One use of a buffer. `round` is how many times the buffer had been returned when this use began,
// which tells it apart from every other use of the same id.
pub data Loan { group: Int, id: Int, round: Int }

// Why a request ended.
pub table Ending | description: Str {
  closed         | "closed"
  out_of_buffers | "out of buffers"
  canceled       | "canceled"
}

pub type Outcome =
  // `offset` is its place in the connection's stream.
  | data(loan: Loan, offset: ByteCount, length: Int)
  | final(Ending)

// `dropped` is how many bytes of the stream are missing just before its data, or its "closed".
pub data Completion { request: RequestId, outcome: Outcome, dropped: ByteCount = 0 }

pub fn Completion.is_final(self) -> Bool { @outcome is :final(_) }

pub fn Completion.loan(self) -> Loan? {
  if @outcome is :data(loan, _, _) { loan } else { none }
}
