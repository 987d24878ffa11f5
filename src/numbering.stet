// Datagrams can arrive late or twice, and a stray copy of an old withdrawal mustn't end a new lock.
// So each caller numbers their writes upward, and only a newer write is carried out.
import ./protocol { Refusal, Write }

// A caller who reached the largest number would have none left to withdraw a lock by. So numbers
// may leap as far as a time in milliseconds could, and past that they only rise in small steps.
const max_time = 10_000_000_000_000
const max_step = 1_000

pub spec fn is_in_reach(number: Int, last: Int) -> Bool {
  number <= 10_000_000_001_000 or number <= last + 1_000
}

// Returns true for a write that is to be carried out, and false for a copy of the caller's last
// one, which only needs its reply again.
pub fn is_new(write: Write, last: Write?) -> Bool fails Refusal {
  spec last_number = last?.number else 0
  claim (succeeds and result)
    == (last_number < write.number and is_in_reach(write.number, last_number))
  claim if succeeds and not result { last == write }

  // Past the times in milliseconds, it would take 10^15 writes to use up a caller's numbers.
  claim if succeeds {
    write.number - max(last_number, 10_000_000_000_000) <= Int.max_value() / 1_000_000_000_000_000
  }

  previous = last?.number else 0
  if write.number <= previous {
    if last == write { return false }
    fail :stale(previous)
  }

  if write.number - max(previous, max_time) > max_step { fail :too_far_ahead(previous) }
  true
}
