// The rules that the store checks on every change, whatever code made it.
part of state

pub State is saved_state.Stored {
  // This runs after every change, and nothing is saved if a rule is broken.
  fn rules(before: State, after: State, edit tx: saved_state.Tx) {
    locks_hold = after.blinds.all_changes(before.blinds, (name, was, now) => {
      now is some(later) and not moved_while_locked(was else before.blind(name), later, tx.now)
    })

    kept_locks_hold = tx.keeps_rule("a locked blind doesn't move", locks_hold)
    proved require kept_locks_hold

    // Without this, a change could move a locked blind by dropping its lock.
    orders_are_own = after.blinds.all_changes(before.blinds, (name, was, now) => {
      after.owners_asked_for(before, name, was else before.blind(name), now else Blind(), tx.now)
    })

    kept_orders_are_own = tx.keeps_rule("only its own caller changes an order", orders_are_own)
    proved require kept_orders_are_own

    // The rule above would let a caller whose role has changed replace their own lock or alarm.
    holds_last = after.blinds.all_changes(before.blinds, (name, was, now) => {
      after.keeps_holds(before, name, was else before.blind(name), now else Blind())
    })

    kept_holds_last = tx.keeps_rule("only a withdrawal ends a lock or an alarm *", holds_last)
    proved require kept_holds_last

    numbers_rise = after.last_writes.all_changes(before.last_writes, (_, was, now) => {
      (now?.number else 0) > (was?.number else 0)
    })

    kept_numbers_rise = tx.keeps_rule("a caller's numbers only go up", numbers_rise)
    proved require kept_numbers_rise
  }
}

// Whether each order that differs between two versions of a blind was asked for by its own caller,
// or else was forgotten after its end.
fn State.owners_asked_for(
  self,
  before: State,
  name: Str,
  earlier: Blind,
  later: Blind,
  now: Moment,
) -> Bool {
  earlier.orders.all((owner, order) => {
    later.orders.has(owner)
      or not order.stands(now)
      or @new_action(before, owner, name) is some(:withdraw)
  })
    and later.orders.all((owner, order) => {
      earlier.orders.get(owner) == order
        or @new_action(before, owner, name) is some(:move(_) | :alarm | :lock)
    })
}

// Whether each lock, and each standing `alarm *`, still holds the blind or was withdrawn from it.
fn State.keeps_holds(self, before: State, name: Str, earlier: Blind, later: Blind) -> Bool {
  earlier.orders.all((owner, order) => {
    is_kept = match order.priority {
      :cleaner => later.is_locked_by(owner)
      :wind => later.is_held_by(owner) or not before.has_facade_alarm(owner)
      :schedule | :staff => true
    }

    is_kept or @new_action(before, owner, name) is some(:withdraw)
  })
}

// What the caller has asked of this blind since `before`, if anything.
fn State.new_action(self, before: State, caller: Str, name: Str) -> Action? {
  write = try @last_writes.get(caller)
  if before.last_writes.get(caller) == write { return none }
  if write.target is :blind(target) and target != name { return none }
  write.action
}

fn moved_while_locked(earlier: Blind, later: Blind, now: Moment) -> Bool {
  conditions = Conditions { automatic: position.open, lowest: 0 }  // A lock ignores these.
  earlier.is_locked()
    and later.is_locked()
    and earlier.position(conditions, now) != later.position(conditions, now)
}
