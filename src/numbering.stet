// Datagrams can arrive late or twice, and a stray copy of an old withdrawal mustn't end a new lock.
// So each caller numbers their writes upward, and only a newer write is carried out.
import ./protocol { Refusal, Write }

// A time in milliseconds is within this of 0. With no limit, one mistyped number could leave a
// cleaner with none to withdraw a lock by.
const max_jump = 10_000_000_000_000

// Returns true for a write that is to be carried out, and false for a copy of the caller's last
// one, which only needs its reply again.
pub fn is_new(write: Write, last: Write?) -> Bool fails Refusal {
  spec last_number = last?.number else 0
  claim (succeeds and result) == (last_number < write.number <= last_number + max_jump)
  claim if succeeds and not result { last == write }

  // Past the times in milliseconds, it would take 10^15 writes to use up a caller's numbers.
  claim if succeeds {
    write.number - max(last_number, 10_000_000_000_000) <= Int.max_value() / 1_000_000_000_000_000
  }

  previous = last?.number else 0
  if write.number <= previous {
    if last == write { return false }
    fail :stale(previous)
  }

  if write.number - previous > max_jump { fail :too_far_ahead(previous) }
  true
}
