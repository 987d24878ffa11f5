const automatic = Position { height: 55, slats: 15 }
const now = Moment.epoch()

fn at(height: position.Height) -> Position { Position { height, slats: 45 } }

fn unlimited(unordered: Position) -> Conditions { Conditions { automatic: unordered, lowest: 0 } }

fn Blind.controlling_caller(self, moment: Moment = now) -> Text {
  @controller(moment).map(((name, _)) => name) else "auto"
}

test "control passes down the priorities, whichever order they were placed in" {
  var blind = Blind()
  blind.place("ann", :staff, at(20))
  blind.place("mast", :wind, position.open)
  blind.place("timer", :schedule, at(0))
  for (caller, expected) in [("mast", position.open), ("ann", at(20)), ("timer", at(0))] {
    expect blind.controlling_caller() == caller
      and blind.position(unlimited(automatic), now) == expected
    blind.withdraw(caller)
  }

  expect blind.controller(now) is none and blind.position(unlimited(automatic), now) == automatic
}

test "among equals the latest order wins, and the one before it is next" {
  var blind = Blind()
  for caller in ["ann", "bob", "cat", "ann"] { blind.place(caller, :staff, at(20)) }
  for caller in ["ann", "cat", "bob", "auto"] {
    expect blind.controlling_caller() == caller
    blind.withdraw(caller)
  }
}

test "an order that's withdrawn while it's outranked doesn't come back" {
  var blind = Blind()
  blind.place("ann", :staff, at(20))
  blind.place("mast", :wind, position.open)
  blind.withdraw("ann")
  expect blind.controlling_caller() == "mast"
  blind.withdraw("mast")
  expect blind.controlling_caller() == "auto"
}

test "a full priority has a slot for a change of mind, and doesn't crowd out the others" {
  var blind = Blind()
  for i in 0..100 {
    expect blind.has_slot_for("worker-{i}", :staff, now)
    blind.place("worker-{i}", :staff, at(20))
  }

  expect not blind.has_slot_for("ann", :staff, now)
  expect blind.has_slot_for("worker-7", :staff, now)
  expect blind.has_slot_for("mast", each(Priority.schedule, Priority.wind, Priority.cleaner), now)
}

test "a lock keeps the position that automatic control had, when the sun moves on" {
  var blind = Blind()
  blind.lock("cleo", unlimited(automatic), now)
  blind.lock("carl", unlimited(position.open), now)
  blind.lock("cleo", unlimited(at(0)), now)
  blind.withdraw(each("cleo", "carl"))
  expect blind.position(unlimited(at(10)), now) == automatic
}

test "an order controls a blind up to its end, and not at it" {
  var blind = Blind()
  blind.place("timer", :schedule, at(0), :until(now + 9s))
  blind.place("ann", :staff, at(20), :until(now + 2s))
  blind.place("bob", :staff, at(70), :until(now + 5s))
  for (wait, caller) in [(5s - 1us, "bob"), (5s, "timer"), (9s - 1us, "timer"), (9s, "auto")] {
    expect blind.controlling_caller(now + wait) == caller
  }
}
