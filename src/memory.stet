// How much memory the orders need, and whether any more fit. A write on `*` rewrites every
// row, so the server holds several versions of each order at once, along with their log lines.
//
// Each cost is an estimate of that peak in bytes. They were measured on the built server, with
// some to spare, and slow/any_memory.py tests them. They don't go by the memory that's in use, so
// data that fitted once fits at every later start.
import ./blind { Blind }
import ./callers { Callers }
import ./protocol { Action }
import ./site { Site }

// The program itself, and the requests that are waiting.
const base_cost = 11 << 20

// This many callers are allowed for even if they aren't listed, so that more can be added later.
const min_callers = 1_000
const caller_cost = 1_000

// One write can be saved at a time for each this much of the limit.
const write_share = 4 << 20

const name_byte_cost = 10
const shape_cost = 100  // a desk or a building
const sun_row_cost = 200

fn row_cost(name_size: Size) -> Size { 500 + name_byte_cost * name_size }

fn order_cost(name_size: Size) -> Size { 900 + name_byte_cost * name_size }

// What some saved orders cost, including any that have ended.
pub data Usage { alarms: Size, others: Size }

pub fn usage_of(blind: Blind) -> Usage {
  var usage = Usage { alarms: 0, others: 0 }
  for caller, order in blind.orders {
    edit total = if order.priority is :wind { usage.alarms } else { usage.others }
    total += order_cost(caller.size)
  }

  usage
}

fn Usage.is_within(self, other: Usage) -> Bool {
  @alarms <= other.alarms and @others <= other.others
}

pub type Budget {
  limit: Int,   // the process's memory limit
  fixed: Size,  // what the server costs with no orders
  alarm: Size,  // one `alarm *`, by a caller with the longest name that any callers file can have
  locks: Size,  // one lock on every blind
}

// `rows` has the name of each blind's row that the store has, or could come to have.
pub fn Budget.new(limit: Int, facade: Site, listed: Callers, rows: [Text]) -> Budget {
  shapes = facade.buildings.size + facade.windows.map((_, window) => window.desks.size).sum()
  Budget {
    limit,
    fixed: base_cost
      + caller_cost * max(listed.count(), min_callers)
      + rows.sum(name => row_cost(name.size))
      + shape_cost * shapes
      + sun_row_cost * facade.sun.map((_, day) => day.size).sum(),
    alarm: rows.size * order_cost(callers.max_name_size),
    locks: facade.windows.size * order_cost(listed.longest_name(:cleaner)),
  }
}

// Each write that's being saved holds its own version of its rows, so the rest wait for their turn.
pub fn Budget.writes_at_once(self) -> Size { max(@limit / write_share, 1) }

// The least memory limit for these orders. Alarms can use the memory that's kept for one.
pub fn Budget.needed(self, usage: Usage) -> Int {
  @fixed + usage.others + max(usage.alarms, @alarm)
}

pub fn Budget.holds(self, usage: Usage) -> Bool { @needed(usage) <= @limit }

// Whether a write may take the saved orders from `before` to `after`.
pub fn Budget.allows(self, action: Action, before: Usage, after: Usage) -> Bool {
  if after.is_within(before) { return true }
  if action is not :move(_) { return @holds(after) }
  @fixed + after.others + after.alarms + @alarm + @locks <= @limit
}

// No write leaves more data than the server would start with.
claim every budget: Budget, action: Action, before: Usage, after: Usage {
  if budget.holds(before) and budget.allows(action, before, after) { budget.holds(after) }
}

// If no alarm stands, an `alarm *` fits, whatever the other orders are.
claim every budget: Budget, before: Usage, after: Usage {
  if budget.holds(before) and before.alarms == 0 {
    after.others > before.others
      or after.alarms > budget.alarm
      or budget.allows(:alarm, before, after)
  }
}
