// These tests break each rule in `State.rules` on purpose, which no write does.

const half_down = position.Position { height: 50, slats: 45 }
const in_shade = Conditions { automatic: position.open, lowest: 0 }

// Cleo has locked the east blind over Ann's order, in a storm. Each has made one write.
fn locked_in_a_storm() -> State {
  var state = State {}, east = Blind()
  east.place("ann", :staff, half_down)
  east.lock("cleo", in_shade, Moment.epoch())
  east.place("mast", :wind, position.open)
  state.blinds.put("east", east)
  state.edit_blind(new_windows, blind => blind.place("mast", :wind, position.open))
  state.record("ann", 1, :blind("east"), :move(half_down))
  state.record("cleo", 1, :blind("east"), :lock)
  state.record("mast", 1, :facade, :alarm)
  state
}

fn State.record(edit self, caller: Str, number: Int, target: protocol.Target, action: Action) {
  @last_writes.put(caller, Write { number, target, action })
}

fn State.edit_blind(edit self, name: Str, change: fn(edit Blind)) {
  var blind = @blind(name)
  change(edit blind)
  @blinds.put(name, blind)
}

fn is_allowed(change: fn(edit State)) -> Bool {
  before = locked_in_a_storm()
  var after = copy before, tx = saved_state.fake_tx("", Moment.epoch())
  change(edit after)
  saved_state.run_rules(before, after, edit tx)
  tx.broken_rule is none
}

fn may_drop_lock(caller: Str, number: Int, target: protocol.Target, action: Action) -> Bool {
  is_allowed(state => {
    state.edit_blind("east", blind => blind.withdraw("cleo"))
    state.record(caller, number, target, action)
  })
}

test "a lock is dropped only by its own cleaner's new withdrawal from that blind" {
  expect may_drop_lock("cleo", 2, :blind("east"), :withdraw)
  expect may_drop_lock("cleo", 2, :facade, :withdraw)
  expect not may_drop_lock("mast", 2, :blind("east"), :withdraw)
  expect not may_drop_lock("cleo", 2, :blind("west"), :withdraw)
  expect not may_drop_lock("cleo", 2, :blind("east"), :lock)
  expect not is_allowed(state => state.blinds.remove("east"))
}

test "an earlier withdrawal is no excuse for dropping a lock" {
  var before = locked_in_a_storm(), tx = saved_state.fake_tx("", Moment.epoch())
  before.record("cleo", 2, :facade, :withdraw)
  var after = copy before
  after.edit_blind("east", blind => blind.withdraw("cleo"))
  saved_state.run_rules(before, after, edit tx)
  expect tx.broken_rule is not none
}

test "not even its own cleaner can lock a blind again somewhere else" {
  expect not is_allowed(state => {
    var moved = state.blind("east")
    moved.withdraw("cleo")
    moved.lock("cleo", in_shade, Moment.epoch())
    state.blinds.put("east", moved)
    state.record("cleo", 2, :blind("east"), :lock)
  })
}

test "not even its own caller can replace a lock, or an alarm * on any window, with a move" {
  (name, caller) = each(("east", "cleo"), ("east", "mast"), ("west", "mast"))
  expect not is_allowed(state => {
    state.edit_blind(name, blind => blind.place(caller, :staff, half_down))
    state.record(caller, 2, :blind(name), :move(half_down))
  })
}

test "an alarm * is ended only by its own caller's withdrawal from the whole facade" {
  (caller, is_for_facade) = (each("mast", "ann"), each(false, true))
  allowed = is_allowed(state => {
    state.edit_blind(new_windows, blind => blind.withdraw("mast"))
    state.record(caller, 2, if is_for_facade { :facade } else { :blind("east") }, :withdraw)
  })

  expect allowed == (caller == "mast" and is_for_facade)
}

test "an order is placed or replaced only by its own caller's write" {
  (name, writer) = (each("east", "west"), each("ann", "bob"))
  allowed = is_allowed(state => {
    state.edit_blind(name, blind => blind.place("ann", :staff, position.open))
    state.record(writer, 2, :blind(name), :move(position.open))
  })

  expect allowed == (writer == "ann")
}

test "a caller's last write is never forgotten, or replaced by one that isn't newer" {
  expect is_allowed(state => state.record("ann", 2, :facade, :withdraw))
  expect not is_allowed(state => state.record("ann", each(0, 1), :facade, :withdraw))
  expect not is_allowed(state => state.last_writes.remove("ann"))
}

test "another caller's write can forget an order once it has ended, and can never change its end" {
  (age, is_extended) = (each(-1s, 0s), each(false, true))
  end = Moment.epoch() + 1h
  var before = locked_in_a_storm(), tx = saved_state.fake_tx("", end + age)
  before.edit_blind("east", blind => blind.place("bob", :staff, half_down, :until(end)))
  var after = copy before
  after.edit_blind("east", blind => {
    blind.withdraw("bob")
    if is_extended { blind.place("bob", :staff, half_down, :until(end + 1h)) }
  })

  after.record("ann", 2, :blind("east"), :move(half_down))
  saved_state.run_rules(before, after, edit tx)
  expect (tx.broken_rule is none) == (age == 0s and not is_extended)
}
