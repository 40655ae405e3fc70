// A group of buffers. Each one goes from free to posted (its completion is in the ring) to taken (a
// consumer has it), and then back to free, unless it's lost.
import ./completion { Loan }
import ./misuse { Misuse }

pub type BufferCount = Int
  where 1 <= it <= 65_536, "has to be from 1 to 65,536, since ids have 16 bits"

pub type State = free | posted | taken | lost

// `round` counts the times that the buffer has been returned.
pub data Buffer { state: State = :free, round: Int = 0, bytes: List<u8> = [] }

pub type Group {
  pub readonly number: Int,
  pub readonly buffers: List<Buffer>,

  // The last one is used next, so a returned buffer is reused at once.
  free_ids: List<Int>,
}
  // `free_ids` lists each free buffer once, and nothing else.
  claim every id in @free_ids { 0 <= id < @buffers.size and @buffers[id].state is :free }
  claim every id, buffer in @buffers {
    if buffer.state is :free { @free_ids.has(id) }
  }
  claim every i in 0..@free_ids.size {
    every j in 0..i { @free_ids[i] != @free_ids[j] }
  }
  claim @free_ids.size == @buffers.count(buffer => buffer.state is :free)

  // Only a return puts a buffer back in its group, or ends its round.
  claim every method except [give_back] {
    @buffers.size == old @buffers.size and every id, buffer in @buffers {
      buffer.round == (old @buffers)[id].round
        and (buffer.state is not :free or (old @buffers)[id].state is :free)
    }
  }

pub fn Group.new(number: Int, count: BufferCount) -> Group {
  claim result.number == number and result.buffers.size == count
  claim every buffer in result.buffers { buffer.state is :free }

  free_ids = List.filled_by(count, i => count - 1 - i)
  prove every id in 0..count { free_ids[count - 1 - id] == id }
  Group { number, buffers: List.filled(count, Buffer {}), free_ids }
}

pub fn Group.is_dry(self) -> Bool {
  claim result == every buffer in @buffers { buffer.state is not :free }

  @free_ids.is_empty()
}

pub fn Group.free_count(self) -> Int { @free_ids.size }

// Whether the loan is its buffer's current one, and the buffer is in that state.
pub fn Group.has(self, loan: Loan, state: State) -> Bool {
  claim result
    == (loan.group == @number
      and 0 <= loan.id < @buffers.size
      and @buffers[loan.id].round == loan.round
      and @buffers[loan.id].state == state)

  buffer = @buffers.get(loan.id) else return false
  loan.group == @number and buffer.round == loan.round and buffer.state == state
}

// Copies the bytes into a free buffer. Returns none if the group is dry.
pub fn Group.fill(edit self, bytes: [u8]) -> Loan? {
  claim (result is none) == (old self).is_dry()
  claim if result is some(loan) {
    (old self).has(loan, :free) and @has(loan, :posted) and @buffers[loan.id].bytes == bytes
  }

  id = try @free_ids.pop()
  edit buffer = @buffers[id]
  buffer.state = :posted
  buffer.bytes = bytes
  Loan { group: @number, id, round: buffer.round }
}

pub fn Group.mark_taken(edit self, loan: Loan) {
  require @has(loan, :posted)

  @buffers[loan.id].state = :taken
}

pub fn Group.read(self, loan: Loan) -> List<u8> {
  claim fails == not @has(loan, :taken)
  claim if succeeds { result == @buffers[loan.id].bytes }

  if not @has(loan, :taken) { fail Misuse.late_read }
  @buffers[loan.id].bytes
}

pub fn Group.give_back(edit self, loan: Loan) {
  // Only the loan's current holder can return it, and that frees no other buffer.
  claim fails == not (old self).has(loan, :taken)
  claim if fails { identical(self, old self) }
  claim if succeeds {
    @buffers[loan.id].state is :free and @buffers[loan.id].round > loan.round
  }

  claim @buffers.size == old @buffers.size
  claim every id, buffer in @buffers {
    if id != loan.id { buffer == (old @buffers)[id] }
  }

  if not @has(loan, :taken) { fail Misuse.double_return }
  @buffers[loan.id].state = :free
  @buffers[loan.id].round += 1
  @free_ids.push(loan.id)
}

// A lost buffer is never used again.
pub fn Group.mark_lost(edit self, loan: Loan) {
  require @has(loan, :taken)

  @buffers[loan.id].state = :lost
}
