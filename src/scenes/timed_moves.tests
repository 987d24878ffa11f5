// Moves that end, or that are awake for some hours of each day.
import tasks
import server/scenarios { move_clock, power_loss, set_disk_fault, start, write_file }
import ../main { with_attempted_start, with_server }
import ./helpers {
  by_ann, by_bob, by_mast, by_timer, callers_file, expect_refused_start, fill_east, locked_open,
  open_auto, post, restart_after_power_loss, restart_with, send, send_raw, set_clock, site_json,
  site_with_staff_seconds, site_without_east,
}

with scenarios

// ## Ends

test "a timed move ends on a whole second, and hands control to the next order" {
  timing = each("for 60", "until 2099-02-10T07:01:00.2Z", "until 2099-02-10T08:01:01+01:00")
  with_server(() => {
    _ = send("ann", 1, "move east 20 30")
    set_clock("2099-02-10T07:00:00.5Z")
    timed = "{by_bob} until=2099-02-10T07:01:01Z"
    expect send("bob", 1, "move east 70 0 {timing}") == timed
    set_clock("2099-02-10T07:01:00.9Z")
    expect send("lobby", 0, "poll east") == timed
    set_clock("2099-02-10T07:01:01Z")
    expect send("lobby", 0, "poll east") == by_ann
    expect send("bob", 2, "move east 70 0") == by_bob
  })
}

test "any fraction of a second rounds an end up, however small" {
  (fraction, second) =
    each((".000000000000", 0), (".000001", 1), (".000000000001", 1), (".9999999", 1))
  with_server(() => {
    expect send("ann", 1, "move east 20 30 until 2099-01-01t01:00:00{fraction}+01:00")
      == "{by_ann} until=2099-01-01T00:00:0{second}Z"
  })
}

test "an order can last a year, or to the end of 9999" {
  with_server(() => {
    last = "9999-12-31T23:59:59Z"
    expect send("ann", 1, "move east 20 30 until {last}") == "{by_ann} until={last}"
    set_clock("2098-06-01T00:00:00.5Z")
    expect send("ann", 2, "move east 20 30 for 31536000") == "{by_ann} until=2099-06-01T00:00:01Z"
  })
}

test "a new order replaces the old one's timing" {
  with_server(() => {
    _ = send("ann", 1, "move east 20 30 for 60")
    expect send("ann", 2, "move east 20 30") == by_ann
    _ = send("bob", 1, "move east 70 0")
    _ = send("bob", 2, "move east 70 0 for 60")
    move_clock(2m)
    expect send("lobby", 0, "poll east") == by_ann
  })
}

test "an order ends while it's outranked, its window is away and the server is down" {
  with_server(() => {
    _ = send("ann", 1, "move east 20 30")
    expect send("timer", 1, "move * 0 90 for 60") == "ok blinds=2 locked=0"
    restart_with("site.json", site_without_east())
    expect send("lobby", 0, "poll west").contains("by=timer until=")
    power_loss()
    scenarios.wait(2m)
    write_file("site.json", site_json)
    start([])
    expect send("ann", 2, "withdraw east") == open_auto
    expect send("lobby", 0, "poll west") == open_auto
  })
}

test "an order that has ended takes up no slot, and keeps none for its caller" {
  with_server(() => {
    fill_east(i => if i == 7 { "for 60" } else { "for 600" })
    expect send("timer", 1, "move east 5 5") == "err full"
    expect send("timer", 1, "move * 5 5 until 2020-01-01T00:00:00Z") == "err full"
    move_clock(61s)
    expect send("timer", 1, "move east 5 5") == "ok height=5 slats=5 control=schedule by=timer"
    expect send("timer7", 2, "move east 5 5") == "err full"
  })
}

test "a timing that's malformed, or isn't on a move, is a bad request" {
  with_server(() => {
    for timing in [
      "for",
      "for 0",
      "for 31536001",
      "for -1",
      "for +5",
      "for 1.5",
      "for 5 5",
      "FOR 5",
      "until",
      "for 5 until 2099-01-01T00:00:00Z",
      "until 2099-01-01",
      "until 2099-01-01T00:00:00",
      "until 2099-02-30T00:00:00Z",
      "until 2099-01-01T00:00:00+01",
      "until 2099-01-01T00:00:00+0100",
      "until 9999-12-31T23:59:59.1Z",
      "until 9999-12-31T23:30:00-01:00",
    ] {
      expect send("ann", 1, "move east 20 30 {timing}") == "err bad_request"
    }

    for (caller, command) in [("cleo", "lock"), ("mast", "alarm"), ("ann", "withdraw")] {
      for timing in ["for 60", "until 2099-01-01T00:00:00Z"] {
        expect send(caller, 1, "{command} east {timing}") == "err bad_request"
      }
    }

    expect send("lobby", 0, "poll east") == open_auto
  })
}

test "an end that has passed is refused, if nothing else refuses the write" {
  with_server(() => {
    _ = send("ann", 1, "move east 20 30")
    set_clock("2099-02-10T07:00:00.2Z")
    past = "0 0 until 2099-02-10T07:00:00.1Z"  // Rounded up, this would be in the future.
    expect send("ann", 2, "move east {past}") == "err in_the_past"
    expect send("timer", 1, "move * {past}") == "err in_the_past"
    expect send("ann", 1, "move east {past}") == "err stale last=1"
    expect send("ann", 2, "move north {past}") == "err no_such_blind"
    expect send("ann", 2, "move * {past}") == "err not_allowed"
    expect send("mast", 1, "move east {past}") == "err not_allowed"
    set_clock("2099-02-10T06:00:00Z")
    expect send("lobby", 0, "poll east") == by_ann and send("lobby", 0, "poll west") == open_auto
  })
}

// ## The clock, copies and faults

test "an ended order stands again if the clock is set back, unless a move has since cleared it away" {
  is_cleared = each(false, true)
  with_server(() => {
    _ = send("ann", 1, "move east 20 30")
    timed = send("bob", 1, "move east 70 0 for 60")
    move_clock(2m)
    expect send("timer", 1, if is_cleared { "move east 0 90" } else { "poll east" }) == by_ann
    move_clock(-2m)
    expect send("lobby", 0, "poll east") == if is_cleared { by_ann } else { timed }
  })
}

test "a move is timed by the clock as it's accepted, even just after that has been set back" {
  with_server(() => {
    set_clock("2099-02-10T07:00:30Z")
    _ = send("ann", 1, "move east 20 30")
    set_clock("2099-02-10T07:00:00.5Z")
    timed = "{by_bob} until=2099-02-10T07:00:06Z"
    expect send("bob", 1, "move east 70 0 for 5") == timed
    expect send("timer", 1, "move east 0 90") == timed
  })
}

test "time spent waiting behind another write isn't taken off a move" {
  with_server(() => {
    _ = send("ann", 1, "move west 20 30")
    set_disk_fault(:slow(2s))
    post("ann", 2, "move west 20 30")
    expect send("bob", 1, "move east 70 0 for 3").starts_with("{by_bob} until=")
  })
}

test "a timed move that's sent again is confirmed, and is never extended or revived" {
  request = "move east 70 0 {each("for 60", "until 2099-02-10T07:01:01Z")}"
  with_server(() => {
    set_clock("2099-02-10T07:00:00.5Z")
    _ = send("bob", 1, request)
    for expected in ["{by_bob} until=2099-02-10T07:01:01Z", open_auto] {
      restart_after_power_loss()
      move_clock(40s)
      expect send("bob", 1, request) == expected
      expect send("bob", 1, "move east 70 0 for 61") == "err stale last=1"
    }
  })
}

test "timed moves that race their own copies, and each other, each get one end" {
  with_server(() => {
    callers = ["ann", "bob", "ann", "bob"]
    replies = simulate(only: [], () => tasks.map_index(callers.size, i => {
      send_raw("socket-{i}", "1 token-of-the-caller-{callers[i]} move west 5 5 for 600")
    }))

    standing = [1, 2].map(place => send("lobby", 0, "orders west {place}"))
    for reply in replies { expect standing.has(reply.replace("1 ok", "ok count=2")) }
    move_clock(601s)
    expect send("lobby", 0, "orders west") == "ok count=0"
  })
}

test "whatever fails, a confirmed order keeps the end that its caller was told" {
  with_server(() => {
    request = "move west 70 0 for 86400"
    told = simulate(() => send("bob", 1, request))
    move_clock(1h)
    again = send_raw("again", "1 token-of-the-caller-bob {request}")
    expect again.starts_with("1 {by_bob} until=")
    if told.starts_with("ok") { expect again == "1 {told}" }
  })
}

// ## The site's staff_seconds

test "staff_seconds times only a new staff move that has no timing" {
  with_server(() => {
    _ = send("ann", 1, "move east 20 30")
    restart_with("site.json", site_with_staff_seconds("60"))
    set_clock("2099-02-10T07:00:00.2Z")
    expect send("ann", 1, "move east 20 30") == by_ann
    expect send("timer", 1, "move west 0 90") == by_timer
    expect send("mast", 1, "alarm west") == by_mast
    expect send("cleo", 1, "lock west") == locked_open
    expect send("bob", 1, "move east 70 0 for 600") == "{by_bob} until=2099-02-10T07:10:01Z"
    expect send("bob", 2, "move east 70 0") == "{by_bob} until=2099-02-10T07:01:01Z"
    move_clock(61s)
    expect send("lobby", 0, "poll east") == by_ann
  })
}

test "a move that's sent again keeps its end, after staff_seconds has changed or gone" {
  with_server(() => {
    restart_with("site.json", site_with_staff_seconds("60"))
    timed = send("bob", 1, "move east 70 0")
    restart_with(
      "site.json",
      if each(false, true) { site_with_staff_seconds("31536000") } else { site_json },
    )
    expect send("bob", 1, "move east 70 0") == timed
    move_clock(61s)
    expect send("bob", 1, "move east 70 0") == open_auto
  })
}

test "the server doesn't start if staff_seconds is out of range" {
  site_file = site_with_staff_seconds(each("0", "-1", "31536001", "1.5", `"60"`, "null"))
  with_attempted_start(site_file, server => expect_refused_start(server, "staff_seconds"))
}

// ## Daily hours

test "a daily order is awake from its first minute up to its last, day after day" {
  (from, to) = each(("19:00", "07:00"), ("07:00", "19:00"), ("00:00", "23:59"), ("23:59", "00:00"))
  with_server(() => {
    awake = "{by_timer} daily={from}-{to}"
    expect send("timer", 1, "move * 0 90 daily {from} {to}") == "ok blinds=2 locked=0"
    for date in ["2099-02-10", "2100-07-01"] {
      for (edge, earlier, later) in [(from, open_auto, awake[..]), (to, awake[..], open_auto)] {
        set_clock("{date}T{edge}:00Z")
        expect send("lobby", 0, "poll west") == later
        move_clock(-1s)
        expect send("lobby", 0, "poll west") == earlier
      }

      restart_after_power_loss()
    }
  })
}

test "a daily order ranks by when it was placed, and not by when it woke" {
  with_server(() => {
    expect send("timer", 1, "move west 0 90 daily 19:00 07:00") == open_auto
    restart_with("callers", callers_file.replace("ann   2", "ann 1"))
    later = send("ann", 1, "move west 20 30 daily 09:00 21:00")
    set_clock("2099-02-10T20:00:00Z")
    expect send("lobby", 0, "poll west") == later and later.ends_with("by=ann daily=09:00-21:00")
    move_clock(1h)
    expect send("lobby", 0, "poll west") == "{by_timer} daily=19:00-07:00"
    expect send("timer", 2, "withdraw west") == open_auto
  })
}

test "an order that's asleep still takes up a slot" {
  with_server(() => {
    fill_east(_ => "daily 19:00 07:00")
    expect send("lobby", 0, "poll east") == open_auto
    expect send("timer", 1, "move east 5 5") == "err full"
    expect send("timer7", 2, "move east 5 5") == "ok height=5 slats=5 control=schedule by=timer7"
  })
}

test "daily hours are two different times, and are only for a schedule's move" {
  with_server(() => {
    for hours in [
      "", "09:00", "09:00 09:00", "9:00 17:00", "09:00 24:00", "09:60 17:00", "09:00:00 17:00",
      "+9:00 17:00", "09:00-17:00", "09:00 17:00 for 5",
    ] {
      expect send("timer", 1, "move east 0 90 daily {hours}") == "err bad_request"
    }

    for caller in ["lobby", "ann", "mast", "cleo"] {
      for target in ["east", "*"] {
        expect send(caller, 1, "move {target} 0 90 daily 09:00 17:00") == "err not_allowed"
      }

      for command in ["lock", "alarm", "withdraw"] {
        expect send(caller, 1, "{command} east daily 09:00 17:00") == "err bad_request"
      }
    }

    expect send("ann", 1, "move north 0 90 daily 09:00 17:00") == "err no_such_blind"
    expect send("lobby", 0, "poll east") == open_auto
  })
}
