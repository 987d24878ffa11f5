// Carries out a write.
part of state

// If this fails, its edits have to be discarded, since some blinds may have taken the order.
pub fn State.apply(
  edit self,
  facade: Site,
  caller: Caller,
  write: Write,
  now: Moment,
  ended_by: Moment,
) fails Refusal {
  proved require ended_by <= now

  spec before = old self
  spec last = before.last_writes.row(caller.name)
  spec asked = timing_rules.asked_by(facade, caller, write)
  spec jump = write.number - (last?.number else 0)

  // A late or repeated write changes nothing, and is confirmed only if it's a copy of the last one.
  claim if jump <= 0 { identical(self, before) and succeeds == (last == write) }
  claim if succeeds { @last_writes.row(caller.name) == write }
  claim @last_writes.differs_only_at(before.last_writes, caller.name)

  // A new write is taken just when it's valid, and then every blind that it's for obeys it.
  claim if jump > 0 {
    spec is_in_reach = numbering.is_in_reach(write.number, last?.number else 0)
    succeeds
      == (is_in_reach
        and before.is_valid_write(facade, caller, write, now)
        and timing_rules.is_valid(caller, asked, now))
  }

  claim every name: Text {
    if succeeds and jump > 0 and is_for(write, name, facade) {
      spec conditions = if write.action is :lock {
        some(facade.conditions(name, now))
      } else {
        none
      }

      spec accepted = Acceptance { now, timing: timing_rules.grant(asked, now), ended_by: ended_by }
      if write.action is :alarm and not facade.windows.has(name) {
        @keeps_alarm(before, name, caller, accepted)
      } else {
        acting.is_obeyed(
          caller,
          write.action,
          before.blind(name),
          @blind(name),
          conditions,
          accepted,
        )
      }
    }
  }

  // It leaves other blinds alone, and other callers' orders that haven't ended.
  claim every name: Text { is_for(write, name, facade) or @leaves_alone(before, name) }

  claim if succeeds {
    every name: Text { @spares_others(before, name, caller, ended_by) }
  }

  // No write moves a blind that someone else has locked, now or as time and the sun move on.
  claim every name: Text {
    every cleaner, order in before.blind(name).orders {
      if succeeds and cleaner != caller.name and order.priority is :cleaner {
        before.blind(name).stays_at(order.position) and @blind(name).stays_at(order.position)
      }
    }
  }

  // After an alarm, the wind finds no blind down unless a cleaner is holding it.
  claim every name: Text {
    if succeeds and jump > 0 and write.action is :alarm and is_for(write, name, facade) {
      @blind(name).is_locked() or @blind(name).stays_up()
    }
  }

  // That goes for any window that a later site file may have, if the alarm is for the whole facade.
  claim every name: Text {
    if succeeds and jump > 0 and write.action is :alarm and write.target is :facade {
      @blind(name).is_held_by(caller.name) and @has_facade_alarm(caller.name)
    }
  }

  if not numbering.is_new(write, @last_write(caller)) { return }
  if write.target is :blind(name) and not facade.windows.has(name) { fail :no_such_blind }
  if write.timing is some(:daily(_)) and caller.priority is not some(:schedule) {
    fail :not_allowed
  }

  timing = timing_rules.grant(timing_rules.asked_by(facade, caller, write), now)
  accepted = Acceptance { now, timing, ended_by: ended_by }
  match (write.target, write.action) {
    (:blind(name), action) => {
      conditions = facade.conditions(name, now)
      if @must_withdraw_first(name, caller, action) { fail :not_allowed }
      @act_on(name, caller, action, conditions, accepted)
    }
    (:facade, :withdraw) => @withdraw_everywhere(caller, accepted)
    (:facade, action) => {
      @order_facade(facade, caller, action, accepted)
      if action is :alarm { @alarm_absent_windows(facade, caller, accepted) }
    }
  }

  // Any other reason comes before this one.
  if write.timing is some(:until(end)) and end <= now { fail :in_the_past }
  @last_writes.put(caller.name, write)
}

// This covers windows that have left the site file, so that one can't return with an old order.
fn State.withdraw_everywhere(edit self, caller: Caller, accepted: Acceptance) fails Refusal {
  claim succeeds and identical(@last_writes, (old self).last_writes)
  claim every name: Text { not @blind(name).orders.has(caller.name) }
  claim every name: Text { @spares_others(old self, name, caller, accepted.ended_by) }

  for name in @blinds.all().keys() {
    if @blind(name).orders.has(caller.name) { @act_on(name, caller, :withdraw, none, accepted) }
  }
}

fn State.order_facade(edit self, facade: Site, caller: Caller, action: Action, accepted: Acceptance)
    fails Refusal {
  proved require action is not :withdraw

  spec before = old self
  claim succeeds == before.can_all_take(facade, caller, action, accepted.now)
  claim identical(@last_writes, before.last_writes)
  claim every name: Text {
    facade.windows.has(name) or identical(@blinds.row(name), before.blinds.row(name))
  }

  claim every name, _ in facade.windows {
    if succeeds {
      acting.is_obeyed(caller, action, before.blind(name), @blind(name), none, accepted)
        and @spares_others(before, name, caller, accepted.ended_by)
    }
  }

  if caller.priority?.may_order_facade != true { fail :not_allowed }
  if facade.windows.any((name, _) => @must_withdraw_first(name, caller, action)) {
    fail :not_allowed
  }

  for name, _ in facade.windows {
    invariant every other: Text {
      if facade.windows.has(other) and not _rest.has(other) {
        acting.can_take(before.blind(other), caller, action, accepted.now)
          and acting.is_obeyed(caller, action, before.blind(other), @blind(other), none, accepted)
          and @spares_others(before, other, caller, accepted.ended_by)
      } else {
        identical(@blinds.row(other), before.blinds.row(other))
      }
    }

    @act_on(name, caller, action, none, accepted)
  }
}

// This covers the windows that have left the site file, and those that it has never had. They take
// the alarm even if they're full, so that a window that isn't there can't keep the others down.
fn State.alarm_absent_windows(edit self, facade: Site, caller: Caller, accepted: Acceptance)
    fails Refusal {
  spec before = old self
  claim succeeds == (caller.priority is some(:wind))
  claim identical(@last_writes, before.last_writes)
  claim every name, _ in facade.windows { identical(@blinds.row(name), before.blinds.row(name)) }
  claim every name: Text {
    if succeeds and not facade.windows.has(name) {
      @keeps_alarm(before, name, caller, accepted)
        and @spares_others(before, name, caller, accepted.ended_by)
    }
  }

  if caller.priority is not some(:wind) { fail :not_allowed }
  @blinds.put(new_windows, @blind(new_windows))
  names = @blinds.all().keys()
  for done, name in names {
    invariant every other: Text {
      if not facade.windows.has(other) and names[..done].has(other) {
        @blinds.row(other) is not none
          and @keeps_alarm(before, other, caller, accepted)
          and @spares_others(before, other, caller, accepted.ended_by)
      } else if other == new_windows {
        identical(@blinds.row(other), some(before.blind(other)))
      } else {
        identical(@blinds.row(other), before.blinds.row(other))
      }
    }

    if facade.windows.has(name) { continue }
    var blind = @blind(name)
    if blind.is_locked_by(caller.name) { continue }
    blind.place(caller.name, :wind, position.open)
    @blinds.put(name, blind)
  }
}

fn State.act_on(
  edit self,
  name: Str,
  caller: Caller,
  action: Action,
  conditions: Conditions?,
  accepted: Acceptance,
) fails Refusal {
  var blind = @blind(name)
  acting.act(edit blind, caller, action, conditions, accepted)
  @blinds.put(name, blind)
}

// The priority of the caller's order on a blind. Unlike `blind`, this doesn't copy the row.
fn State.priority_on(self, name: Str, caller: Str) -> Priority? {
  claim result == @blind(name).orders.get(caller)?.priority

  row = if @blinds.has(name) { name } else { new_windows }
  try @blinds.read(row, blind => blind.orders.get(caller)?.priority)
}

// A caller whose role has changed can't replace their own lock, or their standing `alarm *`.
fn State.must_withdraw_first(self, name: Str, caller: Caller, action: Action) -> Bool {
  match (@priority_on(name, caller.name), action) {
    (some(:cleaner), :move(_) | :alarm) => true
    (some(:wind), :move(_)) => @has_facade_alarm(caller.name)
    else => false
  }
}
