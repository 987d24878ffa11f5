// Writes when memory is short. Nothing runs out in a simulation, so test/memory.py and slow/ test
// the estimates.
import tasks
import server/scenarios { move_clock }
import ../main { with_server }
import ./helpers { by_bob, fill_memory, little_memory, locked_open, many_schedules, send }

with scenarios

test "a move that there's no memory for changes nothing, until a withdrawal gives memory back" {
  with_server(callers: many_schedules, memory_limit: little_memory, () => {
    count = fill_memory("move * 0 90")
    latest = "height=0 slats=90 control=schedule by=timer{count - 1}"
    for name in ["east", "west"] {
      expect send("lobby", 0, "orders {name}") == "ok count={count} {latest}"
    }

    expect send("timer1", 2, "move * 5 5") == "ok blinds=2 locked=0"  // This takes no more memory.
    expect send("timer{count}", 1, "move * 0 90") == "err try_again"
    expect send("timer0", 2, "withdraw *") == "ok blinds=2 locked=0"
    expect send("timer{count}", 1, "move * 0 90") == "ok blinds=2 locked=0"
  })
}

test "orders give their memory back when they end, even to another blind" {
  with_server(callers: many_schedules, memory_limit: little_memory, () => {
    _ = send("ann", 1, "move east 20 30 for 600")
    _ = fill_memory("move east 0 90 for 60")
    expect send("bob", 1, "move west 70 0") == "err try_again"
    move_clock(2m)
    expect send("bob", 1, "move west 70 0") == by_bob
    expect send("lobby", 0, "orders east").starts_with("ok count=1 height=20 slats=30 ")
  })
}

test "moves that race for the last memory leave enough for an alarm, and a lock on every blind" {
  with_server(callers: many_schedules, memory_limit: little_memory, () => {
    replies = simulate(only: [], () => tasks.map_index(40, i => send("timer{i}", 1, "move * 0 90")))
    count = replies.count(reply => reply == "ok blinds=2 locked=0")
    expect 0 < count < 40 and replies.count(reply => reply == "err try_again") == 40 - count
    expect send("lobby", 0, "orders west").starts_with("ok count={count} ")

    expect send("mast", 1, "alarm *") == "ok blinds=2 locked=0"
    for number, name in ["east", "west"] {
      expect send("cleo", number + 1, "lock {name}") == locked_open
    }
  })
}

test "a move that there's no memory for is still refused for any other reason first" {
  with_server(callers: many_schedules, memory_limit: little_memory, () => {
    _ = fill_memory("move east 0 90")
    expect send("ann", 1, "move * 0 90") == "err not_allowed"
    expect send("timer", 1, "move * 0 90 until 2020-01-01T00:00:00Z") == "err in_the_past"
  })
}
