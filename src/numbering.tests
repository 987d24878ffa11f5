fn numbered(number: protocol.Number) -> Write {
  Write { number, target: :facade, action: :withdraw }
}

fn is_taken(number: protocol.Number, last: protocol.Number) -> Bool {
  is_new(numbered(number), numbered(last)) catch _ { false }
}

type CountOrTime = Int where 0 <= it <= 10_000_000_000_000

test "a refused number stays refused, while its caller uses counts or times" (
  earlier: CountOrTime,
  later: CountOrTime,
  beyond: CountOrTime,
) {
  number = beyond + each(0, 10_000_000_000_000)
  if not is_taken(number, min(earlier, later)) { expect not is_taken(number, max(earlier, later)) }
}

test "past the times in milliseconds, a number can rise by 1,000 and no more" {
  last = each(0, 10_000_000_000_000, 50_000_000_000_000, Int.max_value() - 1_001)
  limit = max(last, 10_000_000_000_000) + 1_000
  expect is_taken(limit, last) and not is_taken(limit + 1, last)
}
