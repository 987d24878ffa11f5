// The operator changes the site file or the callers file between runs.
import server/scenarios
import ../main { with_server }
import ./helpers {
  by_ann, by_mast, by_timer, callers_file, hundred_callers, open_auto, restart_after_power_loss,
  restart_with, send, site_json, site_with_windows, site_without_east,
}

with scenarios

// ## Windows come and go

test "a window that leaves the site file has its orders when it returns" {
  with_server(() => {
    _ = send("ann", 1, "move east 20 30")
    locked = send("cleo", 1, "lock east")
    restart_with("site.json", site_without_east())
    expect send("lobby", 0, "poll east") == "err no_such_blind"
    expect send("cleo", 2, "withdraw east") == "err no_such_blind"
    expect send("mast", 1, "alarm *") == "ok blinds=2 locked=0"

    restart_with("site.json", site_json)
    expect send("lobby", 0, "poll east") == locked
    expect send("cleo", 2, "withdraw east") == by_mast
    expect send("mast", 2, "withdraw east") == by_ann
  })
}

test "withdrawing from the whole facade clears a window that has left the site file" {
  with_server(() => {
    _ = send("ann", 1, "move east 20 30")
    _ = send("mast", 1, "alarm *")
    restart_with("site.json", site_without_east())
    expect send("mast", 2, "withdraw *") == "ok blinds=2 locked=0"
    restart_with("site.json", site_json)
    expect send("lobby", 0, "poll east") == by_ann
  })
}

test "a schedule's move on the whole facade covers a new window only when it's placed again" {
  with_server(() => {
    _ = send("timer", 1, "move * 0 90")
    restart_with("site.json", site_without_east())
    expect send("timer", 1, "move * 0 90") == "ok blinds=2 locked=0"
    expect send("lobby", 0, "poll attic") == open_auto
    _ = send("timer", 2, "move * 0 90")
    expect send("lobby", 0, "poll attic") == by_timer
  })
}

test "an alarm on the whole facade covers a new window, until it's withdrawn" {
  with_server(() => {
    _ = send("mast", 1, "alarm *")
    restart_with("site.json", site_without_east())
    expect send("lobby", 0, "poll attic") == by_mast
    expect send("ann", 1, "move attic 0 90") == by_mast
    _ = send("mast", 2, "withdraw {each("*", "attic")}")
    restart_after_power_loss()
    expect send("lobby", 0, "poll attic") == "ok height=0 slats=90 control=staff by=ann"
  })
}

test "a returning window has the alarms that it missed, in the order that they were placed" {
  with_server(() => {
    _ = send("mast", 1, "alarm *")
    _ = send("mast", 2, "withdraw east")
    restart_with("site.json", site_without_east())
    _ = send("vane", 1, "alarm *")
    _ = send("mast", 3, "alarm *")
    restart_with("site.json", site_json)
    expect send("lobby", 0, "poll east") == by_mast
    expect send("mast", 4, "withdraw east") == "ok height=100 slats=0 control=wind by=vane"
  })
}

test "a window that's full while it's away takes an alarm, and doesn't refuse it" {
  with_server(() => {
    restart_with("callers", callers_file + hundred_callers("vane", 3))
    for i in 0..100 { _ = send("vane{i}", 1, "alarm east") }
    expect send("mast", 1, "alarm *") == "err full"
    restart_with("site.json", site_without_east())
    expect send("mast", 1, "alarm *") == "ok blinds=2 locked=0"

    restart_with("site.json", site_json)
    expect send("lobby", 0, "poll east") == by_mast
    expect send("mast", 2, "alarm *") == "ok blinds=2 locked=0"
    expect send("vane", 1, "alarm east") == "err full"
  })
}

test "only the wind's alarm waits for windows, when the site file has none" {
  with_server(() => {
    restart_with("site.json", site_with_windows([]))
    expect send("mast", 1, "alarm *") == "ok blinds=0 locked=0"
    expect send("timer", 1, "alarm *") == "err not_allowed"
    restart_with("site.json", site_json)
    expect send("lobby", 0, "poll east") == by_mast
  })
}

// ## Callers change their roles, or leave

test "a caller's new role applies only to their new orders" {
  with_server(() => {
    _ = send("ann", 1, "move east 20 30")
    _ = send("timer", 1, "move * 0 90")
    restart_with("callers", callers_file.replace("ann   2", "ann 1").replace("timer 1", "timer 2"))
    expect send("lobby", 0, "poll east") == by_ann
    expect send("lobby", 0, "poll west") == by_timer
    expect send("timer", 2, "move * 5 5") == "err not_allowed"
    expect send("timer", 2, "move west 5 5") == "ok height=5 slats=5 control=staff by=timer"
    expect send("ann", 2, "move east 70 0") == "ok height=70 slats=0 control=schedule by=ann"
  })
}

test "a former wind caller's move replaces an alarm that was for just that blind" {
  with_server(() => {
    _ = send("mast", 1, "alarm east")
    restart_with("callers", callers_file.replace("mast  3", "mast 2"))
    expect send("mast", 2, "move east 0 90") == "ok height=0 slats=90 control=staff by=mast"
  })
}

test "a wind caller who loses their role can't lower a blind that their alarm * still holds" {
  (role, control, target) = each((1, "schedule", "*"), (2, "staff", "east"))
  with_server(() => {
    _ = send("mast", 1, "alarm *")
    restart_with("callers", callers_file.replace("mast  3", "mast {role}"))
    expect send("mast", 2, "move {target} 0 90") == "err not_allowed"
    expect send("lobby", 0, "poll east") == by_mast
    _ = send("mast", 2, "withdraw east")
    expect send("mast", 3, "move east 0 90") == "ok height=0 slats=90 control={control} by=mast"
    expect send("lobby", 0, "poll west") == by_mast
  })
}

test "a removed caller's orders stand, until their name is listed with a new token" {
  with_server(() => {
    _ = send("cleo", 1, "lock west")
    locked = send("cleo", 7, "lock east")
    others = callers_file.lines().filter(line => not line.starts_with("cleo")).join("\n")
    restart_with("callers", others)
    expect send("cleo", 8, "withdraw *") == "err bad_token"
    expect send("ann", 1, "move east 20 30") == locked

    restart_with("callers", "{others}\ncleo {each(0, 4)} token-of-the-caller-operator\n")
    expect send("cleo", 8, "withdraw *") == "err bad_token"
    expect send("operator", 1, "withdraw *") == "err stale last=7"
    expect send("operator", 8, "withdraw *") == "ok blinds=2 locked=0"
    expect send("lobby", 0, "poll east") == by_ann
  })
}
