// A cleaner's lock, which holds a blind still until it's withdrawn.
import tasks
import server/scenarios { move_clock }
import ../main { with_server }
import ./helpers {
  as_asked, by_ann, by_mast, by_timer, callers_file, expect_orders, hundred_callers, limited_site,
  locked_open, open_auto, position_in, raised_to, restart_after_power_loss, restart_with, send,
  send_raw, site_json, site_with_lowest, site_without_east,
}

with scenarios

// ## What a lock holds against

test "a locked blind doesn't move for anyone, until the last cleaner withdraws" {
  with_server(() => {
    locked = "ok height=20 slats=30 control=cleaner by=cleo"
    _ = send("ann", 1, "move east 20 30")
    expect send("cleo", 1, "lock east") == locked
    expect send("ann", 2, "withdraw east") == locked
    expect send("bob", 1, "move east 0 90") == locked
    expect send("mast", 1, "alarm east") == locked
    expect send("carl", 1, "withdraw east") == locked

    restart_after_power_loss()
    expect send("carl", 2, "lock east") == "ok height=20 slats=30 control=cleaner by=carl"
    expect send("carl", 3, "withdraw east") == locked
    expect send("cleo", 2, "withdraw east") == by_mast
  })
}

test "a lock holds a blind where the sun had it, and it catches up afterward" {
  with_server(() => {
    move_clock(1h)
    locked = "ok height=62 slats=0 control=cleaner by=cleo"
    expect send("cleo", 1, "lock east") == locked
    move_clock(1h)
    expect send("lobby", 0, "poll east") == locked
    expect send("cleo", 2, "lock east") == locked
    expect send("cleo", 3, "withdraw east") == "ok height=30 slats=31 control=auto"
  })
}

test "a lock holds a blind where a timed order had it, or where its end left it" {
  (delay, held) = each((0s, "height=70 slats=0"), (2m, "height=20 slats=30"))
  with_server(() => {
    _ = send("ann", 1, "move east 20 30 for 600")
    _ = send("bob", 1, "move east 70 0 for 60")
    move_clock(delay)
    expect send("cleo", 1, "lock east") == "ok {held} control=cleaner by=cleo"
    move_clock(20m)
    expect send("lobby", 0, "poll east") == "ok {held} control=cleaner by=cleo"
    expect send("cleo", 2, "withdraw east") == open_auto
  })
}

test "a lock holds a blind where its limit had it, whatever the limit does next" {
  with_server(limited_site, () => {
    locked = "ok height=62 slats=90 control=cleaner by=cleo"
    _ = send("ann", 1, "move east 40 90")
    move_clock(1h)
    expect send("cleo", 1, "lock east") == locked
    expect_orders("east", [locked, as_asked])
    for _ in 0..2 {
      move_clock(1h)
      expect send("lobby", 0, "poll east") == locked
    }

    for index, site_file in [site_json, site_with_lowest("100")] {
      restart_with("site.json", site_file)
      expect send("lobby", 0, "poll east") == locked
      expect send("cleo", 2 + index, "lock east") == locked
    }

    expect send("cleo", 4, "withdraw east") == raised_to(100)
  })
}

test "a lock holds a blind when the site file moves its desk" {
  with_server(() => {
    move_clock(1h)
    _ = send("cleo", 1, "lock east")
    restart_with("site.json", site_json.replace(`"distance": 1500`, `"distance": 1000`))
    expect send("lobby", 0, "poll east") == "ok height=62 slats=0 control=cleaner by=cleo"
    expect send("cleo", 2, "withdraw east") == "ok height=37 slats=0 control=auto"
  })
}

test "a lock doesn't move a blind just after the clock has been set back" {
  with_server(() => {
    move_clock(1h)
    _ = send("ann", 1, "move west 20 30")
    move_clock(-30s)
    expect send("lobby", 0, "poll east") == open_auto
    expect send("cleo", 1, "lock east") == locked_open
  })
}

// ## Races and faults

test "a lock that races other orders holds the position that the cleaner was told" {
  with_server(() => {
    _ = send("timer", 1, "move east 50 50")
    (told, _, _) = simulate(
      only: [],
      () => tasks.all(
        () => send("cleo", 1, "lock east"),
        () => send("ann", 1, "move east 20 30"),
        () => send("mast", 1, "alarm east"),
      ),
    )
    expect told.ends_with("control=cleaner by=cleo") and send("lobby", 1, "poll east") == told
  })
}

test "a lock that races staff moves never holds a blind below its limit" {
  with_server(limited_site, () => {
    (told, _, _) = simulate(
      only: [],
      () => tasks.all(
        () => send("cleo", 1, "lock east"),
        () => send("ann", 1, "move east 40 90"),
        () => send("bob", 1, "move east 0 45"),
      ),
    )
    expect position_in(told) is "ok height=100 slats=0" | "ok height=80 slats=90"
      | "ok height=80 slats=45"
    expect told.ends_with("control=cleaner by=cleo") and send("lobby", 0, "poll east") == told
  })
}

// `reply` is what Cleo got for locking the east blind, over Ann's order.
fn check_lock_after_faults(reply: Str) {
  locked = "ok height=20 slats=30 control=cleaner by=cleo"
  seen = send("lobby", 1, "poll east")
  expect seen == locked or (seen == by_ann and not reply.starts_with("ok"))

  // A copy of the first reply may still be waiting on Cleo's own socket.
  expect send_raw("again", "1 token-of-the-caller-cleo lock east") == "1 {locked}"
}

test "whatever fails, a confirmed lock is kept, and one that's sent again is confirmed" {
  with_server(() => {
    _ = send("ann", 1, "move east 20 30")
    check_lock_after_faults(simulate(() => send("cleo", 1, "lock east")))
  })
}

test "a lock that's sent again is confirmed, after a failed save whose refusal came twice" {
  with_server(() => {
    _ = send("ann", 1, "move east 20 30")
    check_lock_after_faults(
      simulate(
        replay: "error(Disk.write_at, 1, failed(other)), repeated(datagram, 2)",
        () => send("cleo", 1, "lock east"),
      )
    )
  })
}

// ## A cleaner whose role changes

test "a cleaner who loses their role keeps their lock until they withdraw it" {
  (role, request, reply) = each(
    (0, "move east 70 0", "err not_allowed"),
    (1, "move east 70 0", "ok height=70 slats=0 control=schedule by=cleo"),
    (1, "move * 70 0", "ok blinds=2 locked=0"),
    (2, "move east 70 0", "ok height=70 slats=0 control=staff by=cleo"),
    (3, "alarm east", "ok height=100 slats=0 control=wind by=cleo"),
    (3, "alarm *", "ok blinds=2 locked=0"),
  )

  with_server(() => {
    locked = send("cleo", 1, "lock east")
    restart_with("callers", callers_file.replace("cleo  4", "cleo {role}"))
    expect send("timer", 1, "move east 0 90") == locked
    expect send("cleo", 2, "lock west") == "err not_allowed"
    expect send("cleo", 2, request) == "err not_allowed"
    expect send("lobby", 0, "poll east") == locked
    expect send("lobby", 0, "poll west") == open_auto
    expect send("cleo", 2, "withdraw east") == by_timer
    expect send("cleo", 3, request) == reply
  })
}

test "a former cleaner's order is refused for their lock, even if a blind is also full" {
  with_server(() => {
    _ = send("cleo", 1, "lock west")
    restart_with("callers", callers_file.replace("cleo  4", "cleo 1") + hundred_callers("timer", 1))
    for i in 0..100 { _ = send("timer{i}", 1, "move * 0 90") }
    expect send("cleo", 2, "move east 70 0") == "err full"
    for target in ["west", "*"] {
      expect send("cleo", 2, "move {target} 70 0") == "err not_allowed"
    }
  })
}

test "a former cleaner's alarm * leaves their lock on a window that's away" {
  with_server(() => {
    _ = send("ann", 1, "move east 20 30")
    locked = send("cleo", 1, "lock east")
    restart_with("callers", callers_file.replace("cleo  4", "cleo 3"))
    restart_with("site.json", site_without_east())
    expect send("cleo", 2, "alarm *") == "ok blinds=2 locked=0"
    restart_with("site.json", site_json)
    expect send("lobby", 0, "poll east") == locked
  })
}
