const automatic = Position { height: 55, slats: 15 }

fn at(height: position.Height) -> Position { Position { height, slats: 45 } }

fn Blind.controlling_caller(self) -> Text { @controller().map(((name, _)) => name) else "auto" }

test "control passes down the priorities, whichever order they were placed in" {
  var blind = Blind()
  blind.place("ann", :staff, at(20))
  blind.place("mast", :wind, position.open)
  blind.place("timer", :schedule, at(0))
  for (caller, expected) in [("mast", position.open), ("ann", at(20)), ("timer", at(0))] {
    expect blind.controlling_caller() == caller and blind.position(automatic) == expected
    blind.withdraw(caller)
  }

  expect blind.controller() is none and blind.position(automatic) == automatic
}

test "among equals the latest order wins, and the one before it is next" {
  var blind = Blind()
  for caller in ["ann", "bob", "cat", "ann"] { blind.place(caller, :staff, at(20)) }
  for caller in ["ann", "cat", "bob", "auto"] {
    expect blind.controlling_caller() == caller
    blind.withdraw(caller)
  }
}

test "an order that's withdrawn while it's outranked doesn't come back" {
  var blind = Blind()
  blind.place("ann", :staff, at(20))
  blind.place("mast", :wind, position.open)
  blind.withdraw("ann")
  expect blind.controlling_caller() == "mast"
  blind.withdraw("mast")
  expect blind.controlling_caller() == "auto"
}

test "a full priority has room for a change of mind, and doesn't crowd out the others" {
  var blind = Blind()
  for i in 0..100 {
    expect blind.has_room_for("worker-{i}", :staff)
    blind.place("worker-{i}", :staff, at(20))
  }

  expect not blind.has_room_for("ann", :staff)
  expect blind.has_room_for("worker-7", :staff)
  expect blind.has_room_for("mast", each(Priority.schedule, Priority.wind, Priority.cleaner))
}

test "a lock keeps the position that automatic control had, when the sun moves on" {
  var blind = Blind()
  blind.lock("cleo", automatic)
  blind.lock("carl", position.open)
  blind.lock("cleo", at(0))
  blind.withdraw(each("cleo", "carl"))
  expect blind.position(at(10)) == automatic
}
