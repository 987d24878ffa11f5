// The terms in which the claims about writes are stated. None of this runs.
part of state

// Whether a write is for this blind. Only `move *` is limited to the windows in the site file.
spec fn is_for(write: Write, name: Text, facade: Site) -> Bool {
  match write.target {
    :blind(target) => name == target
    :facade => write.action is :withdraw | :alarm or facade.windows.has(name)
  }
}

// Whether the caller's order would take the place of their lock, or lower a blind that's under
// their `alarm *`.
spec fn State.would_end_hold(self, name: Text, caller: Caller, action: Action) -> Bool {
  blind = @blind(name)
  (action is :move(_) | :alarm and blind.is_locked_by(caller.name))
    or (action is :move(_) and blind.is_held_by(caller.name) and @has_facade_alarm(caller.name))
}

spec fn State.can_take(self, name: Text, caller: Caller, action: Action, now: Moment) -> Bool {
  acting.can_take(@blind(name), caller, action, now) and not @would_end_hold(name, caller, action)
}

spec fn State.is_valid_write(
  self,
  facade: Site,
  caller: Caller,
  write: Write,
  now: Moment,
) -> Bool {
  match write.target {
    :blind(name) => facade.windows.has(name) and @can_take(name, caller, write.action, now)
    :facade => match write.action {
      :withdraw => true
      :alarm => caller.priority is some(:wind) and @can_all_take(facade, caller, :alarm, now)
      else => @can_all_take(facade, caller, write.action, now)
    }
  }
}

spec fn State.can_all_take(
  self,
  facade: Site,
  caller: Caller,
  action: Action,
  now: Moment,
) -> Bool {
  caller.priority is some(:schedule | :wind)
    and every name, _ in facade.windows { @can_take(name, caller, action, now) }
}

spec fn State.leaves_alone(self, before: State, name: Text) -> Bool {
  identical(@blinds.row(name), before.blinds.row(name))
    and identical(@blind(name), before.blind(name))
}

// Whether this blind has kept its row, and every standing order that isn't the caller's.
spec fn State.spares_others(
  self,
  before: State,
  name: Text,
  caller: Caller,
  ended_by: Moment,
) -> Bool {
  (before.blinds.row(name) is none or @blinds.row(name) is not none) and every other: Text {
    other == caller.name or @blind(name).spares(before.blind(name), other, ended_by)
  }
}

// Whether any lock, or standing `alarm *`, that this caller had on the blind still holds it.
spec fn State.is_still_held(self, before: State, name: Text, holder: Text) -> Bool {
  (earlier, later) = (before.blind(name), @blind(name))
  if earlier.is_locked_by(holder) { return later.is_locked_by(holder) }
  later.is_held_by(holder) or not (earlier.is_held_by(holder) and before.has_facade_alarm(holder))
}

// Whether a window that's out of the site file has taken the caller's alarm, or kept their lock.
spec fn State.keeps_alarm(
  self,
  before: State,
  name: Text,
  caller: Caller,
  accepted: Acceptance,
) -> Bool {
  (earlier, later) = (before.blind(name), @blind(name))
  if earlier.is_locked_by(caller.name) {
    later.orders.get(caller.name) == earlier.orders.get(caller.name)
  } else {
    acting.is_obeyed(caller, :alarm, earlier, later, none, accepted)
  }
}
