// Who gives way to whom. Automatic control is below all of these, since it needs no order.

// A caller's role in the callers file is the rank of their priority.
pub table Priority | rank: Int {
  schedule         | 1
  staff            | 2
  wind             | 3
  cleaner          | 4
}
