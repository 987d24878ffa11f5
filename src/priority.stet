// Who gives way to whom. Automatic control is below all of these, since it needs no order.

// A caller's role in the callers file is the rank of their priority.
pub table Priority | rank: Int | may_order_facade: Bool {
  schedule         | 1         | true
  staff            | 2         | false
  wind             | 3         | true
  cleaner          | 4         | false
}
