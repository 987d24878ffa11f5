// Why a write is refused. The checks come in the order of their reasons, and a caller is told the
// first that applies. Only a bad token or request comes before these, and only memory after them.
part of state

// Returns none for a copy of the caller's last write, which only needs its reply again.
fn State.accept(
  self,
  facade: Site,
  caller: Caller,
  write: Write,
  now: Moment,
  ended_by: Moment,
) -> Acceptance? fails Refusal {
  spec last = @last_writes.row(caller.name)
  spec asked = timing_rules.asked_by(facade, caller, write)
  spec last_number = last?.number else 0
  claim if write.number <= last_number { succeeds == (last == write) and (fails or result is none) }
  claim if write.number > last_number {
    succeeds
      == (numbering.is_in_reach(write.number, last_number)
        and @is_valid_write(facade, caller, write, now)
        and timing_rules.is_valid(caller, asked, now))
  }

  claim if write.number > last_number and succeeds {
    result == Acceptance { now, timing: timing_rules.grant(asked, now), ended_by }
  }

  // This fails with `stale` or `too_far_ahead`.
  if not numbering.is_new(write, @last_write(caller)) { return none }
  if write.target is :blind(name) and not facade.windows.has(name) { fail :no_such_blind }
  if write.timing is some(:daily(_)) and caller.priority is not some(:schedule) {
    fail :not_allowed
  }

  // This fails with `bad_request` if the order would end after the year 9999.
  timing = timing_rules.grant(timing_rules.asked_by(facade, caller, write), now)

  // A caller who has lost their priority can still take their orders back.
  if write.action is not :withdraw { @check_order(facade, caller, write, now) }
  if write.timing is some(:until(end)) and end <= now { fail :in_the_past }
  Acceptance { now, timing, ended_by }
}

// Fails unless the caller may place this order, and each of its blinds can take it.
fn State.check_order(self, facade: Site, caller: Caller, write: Write, now: Moment) fails Refusal {
  proved require write.action is not :withdraw
  proved require if write.target is :blind(name) { facade.windows.has(name) }
  claim succeeds == @is_valid_write(facade, caller, write, now)

  priority = caller.priority else fail :not_allowed
  if write.target is :facade and not priority.may_order_facade { fail :not_allowed }
  names: List<Text> = if write.target is :blind(name) { [name] } else { facade.windows.keys() }
  obstacles = names.map(name => @obstacle_on(name, caller, priority, write.action, now))
  if obstacles.has(:own_hold) { fail :not_allowed }
  for obstacle in obstacles {
    if obstacle is :full { fail :full }
    if not acting.has_command(priority, write.action) { fail :not_allowed }
  }

  prove every i in 0..names.size { obstacles[i] is :nothing }
  prove every name in names { @can_take(name, caller, write.action, now) }

  // With no windows nothing has been checked, but `alarm *` still waits for those that come.
  if write.action is :alarm and priority is not :wind { fail :not_allowed }
}

// A caller whose role has changed can't replace their own lock, or their standing `alarm *`. Either
// is their `own_hold`.
type Obstacle = nothing | own_hold | full

// Unlike `blind`, this doesn't copy the row.
fn State.obstacle_on(
  self,
  name: Str,
  caller: Caller,
  priority: Priority,
  action: Action,
  now: Moment,
) -> Obstacle {
  claim (result is :nothing)
    == (not @would_end_hold(name, caller, action)
      and @blind(name).has_slot_for(caller.name, priority, now))

  row = if @blinds.has(name) { name } else { new_windows }
  @blinds.read(row, blind => match (blind.orders.get(caller.name)?.priority, action) {
    (some(:cleaner), :move(_) | :alarm) => Obstacle.own_hold
    (some(:wind), :move(_)) if @has_facade_alarm(caller.name) => :own_hold
    _ if not blind.has_slot_for(caller.name, priority, now) => :full
    else => :nothing
  }) else :nothing
}
