// Looking at the sun, ahead in time, and under the top order.
import server/scenarios { move_clock }
import ../main { with_server }
import ./helpers {
  by_ann, by_mast, by_timer, expect_orders, open_auto, restart_with, send, set_clock,
  site_without_east,
}

with scenarios

test "a caller can ask how far the sun reaches, now or at any time" {
  with_server(() => {
    _ = send("ann", 1, "move east 0 90")
    move_clock(1h)
    expect send("lobby", 0, "sun east") == "ok reach=3000 height=62 slats=0"
    expect send("lobby", 0, "sun west") == "ok reach=0 height=100 slats=0"
    expect send("lobby", 0, "sun east 9999-12-31T11:30:00Z") == "ok reach=5249 height=30 slats=31"
    expect send("lobby", 0, "sun east noon") == "err bad_request"
    expect send("lobby", 0, "sun *") == "err no_such_blind"
  })
}

test "a poll for a later time has the orders and the sun of that time, and changes nothing" {
  with_server(() => {
    _ = send("timer", 1, "move * 0 90 daily 19:00 07:00")
    timed = send("ann", 5, "move east 20 30 until 2099-02-10T10:30:00Z")
    for (at, expected) in [
      ("2099-02-10T19:00:00Z", "{by_timer} daily=19:00-07:00"),
      ("2099-02-10T11:30:00+01:00", "ok height=62 slats=0 control=auto"),
      ("2099-02-10T10:29:59.9999999Z", timed),
      ("2099-02-09T19:00:00Z", timed),
    ] {
      expect send("ann", each(0, 9), "poll east {at}") == expected
    }

    expect send("lobby", 0, "poll east") == timed
    expect send("ann", 6, "withdraw west") == open_auto
  })
}

test "a lock or an alarm holds a blind at any later time" {
  (caller, request) = each(("cleo", "lock east"), ("mast", "alarm east"))
  with_server(() => {
    _ = send("ann", 1, "move east 20 30 for 60")
    held = send(caller, 1, request)
    expect send("lobby", 0, "poll east 9999-12-31T10:30:00Z") == held and held.ends_with(caller)
  })
}

test "a poll for a time that has passed is refused, if nothing else refuses it" {
  with_server(() => {
    past = "2099-02-10T07:00:00Z"
    set_clock(past)
    expect send("lobby", 0, "poll east {past}") == "err in_the_past"
    expect send("lobby", 0, "poll north {past}") == "err no_such_blind"
    expect send("eve", 0, "poll east {past}") == "err bad_token"
    for words in [
      "* {past}",
      "* 2100-01-01T00:00:00Z",
      "east noon",
      "east é",
      "east {past} {past}",
    ] {
      expect send("lobby", 0, "poll {words}") == "err bad_request"
    }
  })
}

test "orders lists what stands, asleep or awake, each with its own position" {
  with_server(() => {
    expect send("lobby", 0, "orders east") == "ok count=0"
    _ = send("ann", 1, "move east 20 30")
    timed = send("bob", 1, "move east 70 0 for 60")
    locked = send("cleo", 1, "lock east")
    _ = send("mast", 1, "alarm *")
    _ = send("timer", 1, "move east 0 90 daily 19:00 07:00")
    asleep = "{by_timer} daily=19:00-07:00"
    expect_orders("east", [locked, by_mast, timed, by_ann, asleep])
    expect send("ann", 1, "orders east") == "ok count=5 height=70 slats=0 control=cleaner by=cleo"
    move_clock(2m)
    expect_orders("east", [locked, by_mast, by_ann, asleep])

    restart_with("site.json", site_without_east())
    expect_orders("attic", [by_mast])
    expect send("lobby", 0, "orders east") == "err no_such_blind"
  })
}

test "orders takes one blind, and any place from 1 up" {
  with_server(() => {
    expect send("lobby", 0, "orders east 99999999999999999999") == "ok count=0"
    expect send("eve", 0, "orders east") == "err bad_token"
    for words in ["", "*", "* 1", "east 0", "east -1", "east first", "east 1 1"] {
      expect send("lobby", 0, "orders {words}") == "err bad_request"
    }
  })
}
