// Who controls a blind, and that their orders are kept.
import tasks
import server/scenarios { move_clock, set_disk_fault }
import ../main { with_server }
import ./helpers { by_ann, by_bob, by_mast, by_timer, open_auto, restart_after_power_loss, send }

with scenarios

test "automatic control follows the sun, and leaves the shaded window open" {
  with_server(() => {
    for east in ["height=62 slats=0", "height=30 slats=31", "height=100 slats=0"] {
      move_clock(1h)
      expect send("lobby", 0, "poll east") == "ok {east} control=auto"
      expect send("lobby", 0, "poll west") == open_auto
    }
  })
}

test "a withdrawal hands control to the next order, and at last to automatic control" {
  with_server(() => {
    expect send("ann", 1, "move east 20 30") == by_ann
    expect send("timer", 1, "move east 0 90") == by_ann
    expect send("bob", 1, "move east 70 0") == by_bob
    expect send("lobby", 1, "poll west") == open_auto

    expect send("bob", 2, "withdraw east") == by_ann
    expect send("bob", 3, "withdraw east") == by_ann
    expect send("ann", 2, "withdraw east") == by_timer
    expect send("timer", 2, "withdraw east") == open_auto
  })
}

test "the wind alarm raises a blind over the staff's orders, which come back after it" {
  with_server(() => {
    _ = send("ann", 1, "move east 20 30")
    expect send("mast", 1, "alarm east") == by_mast
    expect send("bob", 1, "move east 0 90") == by_mast
    expect send("mast", 2, "withdraw east") == "ok height=0 slats=90 control=staff by=bob"
  })
}

test "one alarm raises the whole facade, apart from what's locked" {
  with_server(() => {
    expect send("timer", 1, "move * 0 90") == "ok blinds=2 locked=0"
    _ = send("cleo", 1, "lock east")
    expect send("mast", 1, "alarm *") == "ok blinds=2 locked=1"
    expect send("lobby", 0, "poll east") == "ok height=0 slats=90 control=cleaner by=cleo"
    expect send("lobby", 0, "poll west") == by_mast

    expect send("cleo", 2, "withdraw *") == "ok blinds=2 locked=0"
    expect send("lobby", 0, "poll east") == by_mast
    _ = send("mast", 2, "withdraw *")
    for name in ["east", "west"] { expect send("lobby", 0, "poll {name}") == by_timer }
  })
}

// ## Races and faults

test "orders that arrive together all stand" {
  with_server(() => {
    _ = simulate(
      only: [],
      () => tasks.map(["ann", "bob", "timer"], caller => send(caller, 1, "move east 5 5")),
    )
    expect send("ann", 2, "withdraw east") == "ok height=5 slats=5 control=staff by=bob"
    expect send("bob", 2, "withdraw east") == "ok height=5 slats=5 control=schedule by=timer"
  })
}

test "orders keep their places through a power cut" {
  with_server(() => {
    _ = send("bob", 1, "move east 70 0")
    _ = send("ann", 1, "move east 20 30")
    restart_after_power_loss()
    expect send("lobby", 1, "poll east") == by_ann
    expect send("ann", 2, "withdraw east") == by_bob
  })
}

test "an order that can't be saved isn't confirmed, and polls go on" {
  with_server(() => {
    set_disk_fault(:full)
    expect send("ann", 1, "move east 20 30") == "err try_again"
    expect send("lobby", 1, "poll east") == open_auto
    set_disk_fault(:ok)
    expect send("ann", 1, "move east 20 30") == by_ann
  })
}

test "whatever fails, an alarm raises every blind or none" {
  with_server(() => {
    _ = send("timer", 1, "move * 0 90")
    reply = simulate(() => send("mast", 1, "alarm *"))
    east = send("lobby", 0, "poll east")
    expect send("lobby", 0, "poll west") == east
    expect east.ends_with("by=mast") or (east.ends_with("by=timer") and not reply.starts_with("ok"))
  })
}
