// Time stands still for a blind while its lock is being saved.
import random
import time
import server/scenarios { checkpoint, move_clock, set_disk_fault }
import ../main { with_server }
import ./helpers {
  by_ann, fill_memory, limited_site, little_memory, locked_open, many_schedules, open_auto,
  position_in, post, raised_to, restart_with, send,
}

with scenarios

// ## What a pause holds against

test "a blind doesn't follow the sun and jump back while its lock is being saved" {
  with_server(() => {
    set_disk_fault(:slow(2s))
    post("cleo", 1, "lock east")
    move_clock(1h)
    expect send("lobby", 0, "poll east") == open_auto
    scenarios.wait(10s)
    expect send("lobby", 0, "poll east") == locked_open
  })
}

test "an order's end doesn't move a blind while its lock is being saved" {
  with_server(() => {
    _ = send("bob", 1, "move east 70 0 for 60")
    set_disk_fault(:slow(2s))
    post("cleo", 1, "lock east")
    move_clock(2m)
    expect position_in(send("lobby", 0, "poll east")) == "ok height=70 slats=0"
    scenarios.wait(10s)
    expect send("lobby", 0, "poll east") == "ok height=70 slats=0 control=cleaner by=cleo"
  })
}

test "waking or falling asleep doesn't move a blind that's locked, or whose lock is being saved" {
  (hours, held) = each(("09:01 19:00", "height=100 slats=0"), ("19:00 09:01", "height=0 slats=90"))
  with_server(() => {
    _ = send("timer", 1, "move west 0 90 daily {hours}")
    set_disk_fault(:slow(2s))
    post("cleo", 1, "lock west")
    move_clock(2m)
    expect position_in(send("lobby", 0, "poll west")) == "ok {held}"
    scenarios.wait(10s)
    for _ in 0..2 {
      expect send("lobby", 0, "poll west") == "ok {held} control=cleaner by=cleo"
      move_clock(12h)
    }
  })
}

test "a limit that falls or rises doesn't move a blind while its lock is being saved" {
  (delay, held) = each((0h, 80), (1h, 62))
  with_server(limited_site, () => {
    _ = send("ann", 1, "move east 40 90")
    move_clock(delay)
    set_disk_fault(:slow(2s))
    post("cleo", 1, "lock east")
    move_clock(2h)
    expect send("lobby", 0, "poll east") == raised_to(held)
    scenarios.wait(10s)
    expect send("lobby", 0, "poll east") == "ok height={held} slats=90 control=cleaner by=cleo"
  })
}

test "a lock finds an ended order that polls still show, even if a move gets in ahead of it" {
  with_server(() => {
    _ = send("carl", 1, "lock west")
    _ = send("bob", 1, "move east 70 0 for 60")
    set_disk_fault(:slow(2s))
    post("carl", 3, "withdraw west")
    post("carl", 2, "lock east")  // This will be stale by its turn, but stops the blind until then.
    move_clock(2m)
    post("timer", 1, "move {each("east", "*")} 0 90")
    post("cleo", 1, "lock east")
    expect position_in(send("lobby", 0, "poll east")) == "ok height=70 slats=0"
    scenarios.wait(20s)
    expect send("lobby", 0, "poll east") == "ok height=70 slats=0 control=cleaner by=cleo"
  })
}

test "a lock finds an ended order that polls still show, even if a move needs its memory" {
  with_server(callers: many_schedules, memory_limit: little_memory, () => {
    _ = send("bob", 1, "move east 70 0 for 60")
    _ = fill_memory("move west 0 90")
    set_disk_fault(:slow(2s))
    post("carl", 3, "withdraw west")
    post("carl", 2, "lock east")  // This will be stale by its turn, but stops the blind until then.
    move_clock(2m)
    post("ann", 1, "move west 20 30")
    post("cleo", 1, "lock east")
    scenarios.wait(20s)
    expect send("lobby", 0, "poll east") == "ok height=70 slats=0 control=cleaner by=cleo"
  })
}

// At 10:00 the sun's row changes, any timed order ends or wakes, and the limit on Bob's move falls.
// The clock stays some seconds clear of that, so the blind moves only when the clock is set, and a
// poll follows each time.
test "a lock finds a blind where polls last showed it, whatever the clock and the disk do" {
  set_time_limit(120s)
  (seed, sync_time) = (each(0..30), each(0ms, 300ms))
  (mover, timing) =
    each(("", ""), ("timer", "for 3600"), ("timer", "daily 10:00 11:00"), ("bob", ""))
  with_server(() => {
    if mover == "bob" { restart_with("site.json", limited_site) }
    if mover != "" {
      expect send(mover, 1, "move east 5 5 {timing}").starts_with("ok")
    }

    move_clock(1h - 15s)
    if sync_time > 0ms { set_disk_fault(:slow(sync_time), optional: true) }
    var rng = random.new(seed), shown = send("lobby", 0, "poll east")
    var is_past_ten = false, was_lock_sent = false
    for number in 1..=12 {
      match rng.below(7) {
        0..=2 => {
          move_clock(if is_past_ten { -30s } else { 30s })
          is_past_ten = not is_past_ten
        }
        3 | 4 => post("ann", number, "move west 20 30")
        5 => {
          post(if rng.below(2) == 0 { "cleo" } else { "carl" }, number, "lock east")
          was_lock_sent = true
        }
        else => scenarios.wait(400ms)
      }

      earlier = replace(edit shown, send("lobby", 0, "poll east"))
      if shown.contains("control=cleaner") { expect position_in(shown) == position_in(earlier) }
    }

    scenarios.wait(3s)
    settled = send("lobby", 0, "poll east")
    expect position_in(settled) == position_in(shown)
    expect settled.contains("control=cleaner") == was_lock_sent
  })
}

// ## What doesn't pause a blind

test "a lock that's being saved stops the sun only for its own blind, and only for a cleaner" {
  (caller, request) = each(("cleo", "lock west"), ("ann", "lock east"), ("cleo", "withdraw east"))
  with_server(() => {
    set_disk_fault(:slow(2s))
    post("bob", 1, "move west 20 30")
    post(caller, 1, request)
    move_clock(1h)
    expect send("lobby", 0, "poll east") == "ok height=62 slats=0 control=auto"
  })
}

test "a blind goes on following the sun after a lock that can't be saved" {
  with_server(() => {
    set_disk_fault(:full)
    expect send("cleo", 1, "lock east") == "err try_again"
    move_clock(1h)
    expect send("lobby", 0, "poll east") == "ok height=62 slats=0 control=auto"
  })
}

test "a lock with a bad number doesn't keep an ended order in control" {
  (number, reason) = each((1, "stale"), (99_999_999_999_999_999, "too_far_ahead"))
  with_server(() => {
    _ = send("cleo", 1, "lock east")
    _ = send("cleo", 2, "withdraw east")
    _ = send("ann", 1, "move east 20 30")
    _ = send("bob", 1, "move east 70 0 for 60")
    set_disk_fault(:slow(2s))
    post("timer", 1, "move * 0 90")
    post("cleo", number, "lock east")
    move_clock(2m)
    expect send("lobby", 0, "poll east") == by_ann
    expect send("cleo", number, "lock east") == "err {reason} last=2"
  })
}

// At 10:00 the sun's row changes, any timed order ends or wakes, and the limit on Bob's move falls.
test "however busy the server is, no lock with a bad number changes what polls show" {
  set_time_limit(120s)
  (mover, timing) = each(("", ""), ("timer", "for 60"), ("timer", "daily 10:00 11:00"), ("bob", ""))
  last = each(5, 10_000_000_000_000)
  limit = 10_000_000_001_000
  number = each(0, last - 1, last, limit + 1, Int.max_value())
  with_server(limited_site, () => {
    _ = send("cleo", last, "lock west")
    if mover != "" {
      expect send(mover, 1, "move east 5 5 {timing}").starts_with("ok")
    }

    foretold = send("lobby", 0, "poll east {time.format(Moment.from_ms(checkpoint().at) + 1h)}")
    expect foretold != send("lobby", 0, "poll east")

    // Once this is saved, a number just over the limit would no longer be too far ahead.
    set_disk_fault(:slow(2s))
    post("cleo", limit, "withdraw west")
    post("cleo", number, "lock east")
    move_clock(1h)
    for _ in 0..8 {
      expect send("lobby", 0, "poll east") == foretold
      post("cleo", min(number, last), "lock east")
      scenarios.wait(1s)
    }
  })
}
