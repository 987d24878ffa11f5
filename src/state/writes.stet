// Carries out a write. Nothing is changed until refusals.stet has accepted it.
part of state

// The write may forget orders that had ended by `ended_by`.
pub fn State.apply(
  edit self,
  facade: Site,
  caller: Caller,
  write: Write,
  now: Moment,
  ended_by: Moment,
) fails Refusal {
  proved require ended_by <= now

  spec before = old self
  spec last = before.last_writes.row(caller.name)
  spec asked = timing_rules.asked_by(facade, caller, write)
  spec jump = write.number - (last?.number else 0)

  // A late or repeated write changes nothing, and is confirmed only if it's a copy of the last one.
  claim if jump <= 0 { identical(self, before) and succeeds == (last == write) }
  claim if succeeds { @last_writes.row(caller.name) == write }
  claim @last_writes.differs_only_at(before.last_writes, caller.name)

  // A new write is taken just when it's valid, and then every blind that it's for obeys it.
  claim if jump > 0 {
    spec is_in_reach = numbering.is_in_reach(write.number, last?.number else 0)
    succeeds
      == (is_in_reach
        and before.is_valid_write(facade, caller, write, now)
        and timing_rules.is_valid(caller, asked, now))
  }

  claim every name: Text {
    if succeeds and jump > 0 and is_for(write, name, facade) {
      spec conditions = if write.action is :lock {
        some(facade.conditions(name, now))
      } else {
        none
      }

      spec accepted = Acceptance { now, timing: timing_rules.grant(asked, now), ended_by }
      if write.action is :alarm and not facade.windows.has(name) {
        @keeps_alarm(before, name, caller, accepted)
      } else {
        acting.is_obeyed(
          caller,
          write.action,
          before.blind(name),
          @blind(name),
          conditions,
          accepted,
        )
      }
    }
  }

  // It leaves other blinds alone, and other callers' orders that haven't ended.
  claim every name: Text { is_for(write, name, facade) or @leaves_alone(before, name) }

  claim if succeeds {
    every name: Text { @spares_others(before, name, caller, ended_by) }
  }

  // Only its own caller's new withdrawal ends a lock, or takes a blind from under an `alarm *`.
  claim every name: Text, holder: Text {
    spec withdraws = jump > 0 and holder == caller.name and write.action is :withdraw
    if succeeds and not (withdraws and is_for(write, name, facade)) {
      @is_still_held(before, name, holder)
    }
  }

  // No write moves a blind that someone else has locked, now or as time and the sun move on.
  claim every name: Text {
    every cleaner, order in before.blind(name).orders {
      if succeeds and cleaner != caller.name and order.priority is :cleaner {
        before.blind(name).stays_at(order.position) and @blind(name).stays_at(order.position)
      }
    }
  }

  // After an alarm, the wind finds no blind down unless a cleaner is holding it.
  claim every name: Text {
    if succeeds and jump > 0 and write.action is :alarm and is_for(write, name, facade) {
      @blind(name).is_locked() or @blind(name).stays_up()
    }
  }

  // That goes for any window that a later site file may have, if the alarm is for the whole facade.
  claim every name: Text {
    if succeeds and jump > 0 and write.action is :alarm and write.target is :facade {
      @blind(name).is_held_by(caller.name) and @has_facade_alarm(caller.name)
    }
  }

  accepted = @accept(facade, caller, write, now, ended_by) else return
  match (write.target, write.action) {
    (:blind(name), action) => @act_on(name, caller, action, facade.conditions(name, now), accepted)
    (:facade, :withdraw) => @withdraw_everywhere(caller, accepted)
    (:facade, action) => {
      @order_facade(facade, caller, action, accepted)
      if action is :alarm { @alarm_absent_windows(facade, caller, accepted) }
    }
  }

  @last_writes.put(caller.name, write)
}

// This covers windows that have left the site file, so that one can't return with an old order.
fn State.withdraw_everywhere(edit self, caller: Caller, accepted: Acceptance) {
  spec before = old self
  claim identical(@last_writes, before.last_writes)
  claim every name: Text { not @blind(name).orders.has(caller.name) }
  claim every name: Text { @spares_others(before, name, caller, accepted.ended_by) }

  names = @blinds.all().keys()
  for done, name in names {
    invariant every other: Text {
      if names[..done].has(other) {
        @blinds.row(other) is not none
          and not @blind(other).orders.has(caller.name)
          and @spares_others(before, other, caller, accepted.ended_by)
      } else {
        identical(@blinds.row(other), before.blinds.row(other))
      }
    }

    if @blind(name).orders.has(caller.name) { @act_on(name, caller, :withdraw, none, accepted) }
  }
}

fn State.order_facade(
  edit self,
  facade: Site,
  caller: Caller,
  action: Action,
  accepted: Acceptance,
) {
  proved require action is not :withdraw and @can_all_take(facade, caller, action, accepted.now)

  spec before = old self
  claim identical(@last_writes, before.last_writes)
  claim every name: Text {
    facade.windows.has(name) or identical(@blinds.row(name), before.blinds.row(name))
  }

  claim every name, _ in facade.windows {
    acting.is_obeyed(caller, action, before.blind(name), @blind(name), none, accepted)
      and @spares_others(before, name, caller, accepted.ended_by)
  }

  for name, _ in facade.windows {
    invariant every other: Text {
      if facade.windows.has(other) and not _rest.has(other) {
        acting.is_obeyed(caller, action, before.blind(other), @blind(other), none, accepted)
          and @spares_others(before, other, caller, accepted.ended_by)
      } else {
        identical(@blinds.row(other), before.blinds.row(other))
      }
    }

    @act_on(name, caller, action, none, accepted)
  }
}

// This covers the windows that have left the site file, and those that it has never had. They take
// the alarm even if they're full, so that a window that isn't there can't keep the others down.
fn State.alarm_absent_windows(edit self, facade: Site, caller: Caller, accepted: Acceptance) {
  proved require caller.priority is some(:wind)

  spec before = old self
  claim identical(@last_writes, before.last_writes)
  claim every name, _ in facade.windows { identical(@blinds.row(name), before.blinds.row(name)) }
  claim every name: Text {
    if not facade.windows.has(name) {
      @keeps_alarm(before, name, caller, accepted)
        and @spares_others(before, name, caller, accepted.ended_by)
    }
  }

  // The first alarm makes the row that stands for windows to come, so that the loop finds it.
  if not @blinds.has(new_windows) { @blinds.put(new_windows, Blind()) }
  names = @blinds.all().keys()
  for done, name in names {
    invariant every other: Text {
      if not facade.windows.has(other) and names[..done].has(other) {
        @blinds.row(other) is not none
          and @keeps_alarm(before, other, caller, accepted)
          and @spares_others(before, other, caller, accepted.ended_by)
      } else if other == new_windows {
        identical(@blinds.row(other), some(before.blind(other)))
      } else {
        identical(@blinds.row(other), before.blinds.row(other))
      }
    }

    if facade.windows.has(name) { continue }
    var blind = @blind(name)
    if blind.is_locked_by(caller.name) { continue }
    blind.place(caller.name, :wind, position.open)
    @blinds.put(name, blind)
  }
}

fn State.act_on(
  edit self,
  name: Str,
  caller: Caller,
  action: Action,
  conditions: Conditions?,
  accepted: Acceptance,
) {
  proved require acting.can_take(@blind(name), caller, action, accepted.now)
  proved require action is not :lock or conditions is not none

  var blind = @blind(name)
  acting.act(edit blind, caller, action, conditions, accepted)
  @blinds.put(name, blind)
}
