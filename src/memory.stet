// How much memory the orders need, and keeping enough of it for the wind alarm. A write on `*`
// rewrites every row, so the server holds several versions of each order at once, along with their
// log lines.
//
// Each cost is an estimate of that peak in bytes. They were measured on the built server, with
// some to spare, and slow/any_memory.py tests them. They don't go by the memory that's in use, so
// data that fitted once fits at every later start.
import error
import server/config
import server/rules
import server/saved_state { Tx }
import ./blind { Blind, Order }
import ./callers { Caller, Callers }
import ./protocol { Action }
import ./site { Site }
import ./state { State, database }

// ## What things cost

// The program itself, and the requests that are waiting.
const base_cost = 11 << 20

// This many callers are allowed for even if they aren't listed, so that more can be added later.
const min_callers = 1_000
const caller_cost = 1_000

// One write can be saved at a time for each this much of the limit.
const memory_per_write = 4 << 20

const name_byte_cost = 10
const shape_cost = 100  // a desk or a building
const sun_row_cost = 200

fn row_cost(name_size: Size) -> Size { 500 + name_byte_cost * name_size }

fn order_cost(name_size: Size) -> Size { 900 + name_byte_cost * name_size }

// Alarms are counted apart from other orders, since some memory is kept for them.
pub type Share = alarms | others

fn share_of(order: Order) -> Share {
  if order.priority is :wind { :alarms } else { :others }
}

// What a blind's orders of this share cost, including any that have ended.
pub fn Share.cost_of(self, blind: Blind) -> Size {
  var total: Size = 0
  for caller, order in blind.orders {
    if share_of(order) == self { total += order_cost(caller.size) }
  }

  total
}

// Each share's total over all the blinds.
pub type Usage { alarms: Size, others: Size }

pub fn Usage.of(total: fn(Share) -> Size) -> Usage {
  Usage { alarms: total(:alarms), others: total(:others) }
}

fn Usage.is_within(self, other: Usage) -> Bool {
  @alarms <= other.alarms and @others <= other.others
}

// ## What fits

pub type Budget {
  limit: Int,   // the process's memory limit
  fixed: Size,  // what the server costs with no orders
  alarm: Size,  // one `alarm *`, by a caller with the longest name that any callers file can have
  locks: Size,  // one lock on every blind
}

// `rows` has the name of each blind's row that the store has, or could come to have.
pub fn Budget.new(limit: Int, facade: Site, listed: Callers, rows: [Text]) -> Budget {
  shapes = facade.buildings.size + facade.windows.map((_, window) => window.desks.size).sum()
  Budget {
    limit,
    fixed: base_cost
      + caller_cost * max(listed.count(), min_callers)
      + rows.sum(name => row_cost(name.size))
      + shape_cost * shapes
      + sun_row_cost * facade.sun.map((_, day) => day.size).sum(),
    alarm: rows.size * order_cost(callers.max_name_size),
    locks: facade.windows.size * order_cost(listed.longest_name(:cleaner)),
  }
}

// Each write that's being saved holds its own version of its rows, so the rest wait for their turn.
pub fn Budget.writes_at_once(self) -> Size { max(@limit / memory_per_write, 1) }

// The least memory limit for these orders. Alarms can use the memory that's kept for one.
fn Budget.needed(self, usage: Usage) -> Int { @fixed + usage.others + max(usage.alarms, @alarm) }

fn Budget.holds(self, usage: Usage) -> Bool { @needed(usage) <= @limit }

// Whether a write may take the saved orders from `before` to `after`.
fn Budget.allows(self, action: Action, before: Usage, after: Usage) -> Bool {
  if after.is_within(before) { return true }
  if action is not :move(_) { return @holds(after) }
  @fixed + after.others + after.alarms + @alarm + @locks <= @limit
}

// No write leaves more data than the server would start with.
claim every budget: Budget, action: Action, before: Usage, after: Usage {
  if budget.holds(before) and budget.allows(action, before, after) { budget.holds(after) }
}

// If no alarm stands, an `alarm *` fits, whatever the other orders are.
claim every budget: Budget, before: Usage, after: Usage {
  if budget.holds(before) and before.alarms == 0 {
    after.others > before.others
      or after.alarms > budget.alarm
      or budget.allows(:alarm, before, after)
  }
}

// ## Keeping to the budget

// The store has a limit of its own, and refuses to add data once memory is mostly in use. A wind
// caller's or a cleaner's write goes by the budget alone.
pub fn exempt_if_urgent(edit tx: Tx, caller: Caller) {
  if caller.priority is some(:wind | :cleaner) { tx.allow_when_full() }
}

// The store's errors carry HTTP statuses, and it gives this one when memory is short. Failing in
// the same way gets the same treatment, which is a line in the log and `try_again`.
const insufficient_storage = 507

// Fails unless the write that has just been made to `draft` fits. Orders that have ended give their
// memory back if it's needed, whichever blinds they're on.
pub fn Budget.fit_write(self, edit draft: State, action: Action, before: Usage, ended_by: Moment) {
  if @allows(action, before, draft.usage()) { return }
  _ = draft.forget_ended(ended_by)
  if not @allows(action, before, draft.usage()) {
    fail error.new(insufficient_storage, "the memory that's left is kept for the wind alarm")
  }
}

// Stops the server from starting unless an alarm fits beside the saved orders. They may have been
// saved with more memory than this run has, so ended ones are forgotten a few blinds at a time.
pub fn Budget.fit_saved_orders(self) {
  while not @holds(database.state().usage()) {
    was_any_ended = database.change(rules.no_caller(), (draft, tx) => {
      tx.allow_when_full()
      draft.forget_ended(state.forgettable_by(Clock.now(), tx), max_blinds: 10)
    })

    if not was_any_ended {
      megabytes = @needed(database.state().usage()).ceil_div(1 << 20)
      fail config.exit_error(
        2,
        "memory is too small for the wind alarm: this site and data need STET_MEMORY={megabytes}M",
      )
    }
  }
}
