// A window's `lowest`, which limits how far staff can lower its blind.
import server/scenarios { move_clock }
import ../main { with_attempted_start, with_server }
import ./helpers {
  as_asked, by_mast, by_timer, callers_file, expect_orders, expect_refused_start, limited_site,
  open_auto, raised_to, restart_with, send, site_json, site_with_lowest,
}

with scenarios

test "lowest can be from 0 to 100, and leaves automatic control and sun as they were" {
  with_server(() => {
    restart_with("site.json", site_with_lowest(each("0", "80", "100")))
    move_clock(1h)
    expect send("lobby", 0, "poll east") == "ok height=62 slats=0 control=auto"
    expect send("lobby", 0, "sun east") == "ok reach=3000 height=62 slats=0"
    expect send("lobby", 0, "poll west") == open_auto
  })
}

test "the server doesn't start with any other lowest" {
  value = each("-1", "101", "50.5", `"60"`, "null", "true", "[60]", "99999999999999999999")
  with_attempted_start(site_with_lowest(value), server => expect_refused_start(server, "lowest"))
}

test "a staff move is raised to a limit that follows the sun, and keeps its own height" {
  with_server(limited_site, () => {
    expect send("ann", 1, "move east 40 90") == raised_to(80)
    for (hour, expected) in [(10, raised_to(62)), (11, as_asked), (12, raised_to(80))] {
      expect send("lobby", 0, "poll east 2099-02-10T{hour}:00:00Z") == expected
      move_clock(1h)
      expect send("lobby", 0, "poll east") == expected
      expect send("ann", 1, "move east 40 90") == expected
      expect_orders("east", [as_asked])
    }
  })
}

test "a reply ends with the height that was asked for, just when the limit has raised it" {
  (asked, height, ending) =
    each((0, 80, " asked=0"), (79, 80, " asked=79"), (80, 80, ""), (81, 81, ""))
  with_server(limited_site, () => {
    end = "2099-02-10T07:00:00Z"
    expect send("ann", 1, "move east {asked} 30 until {end}")
      == "ok height={height} slats=30 control=staff by=ann until={end}{ending}"
    expect send("lobby", 0, "poll east {end}") == open_auto
  })
}

test "a limit raises only staff, and still does when control comes back to them" {
  with_server(limited_site, () => {
    _ = send("ann", 1, "move east 40 90")
    expect send("timer", 1, "move east 0 90") == raised_to(80)
    expect send("mast", 1, "alarm east") == by_mast
    expect send("mast", 2, "withdraw east") == raised_to(80)
    expect send("ann", 2, "withdraw east") == by_timer
  })
}

test "a standing move follows a new lowest, by the role that its caller had" {
  with_server(() => {
    _ = send("ann", 1, "move east 40 90")
    _ = send("timer", 1, "move * 0 90")
    restart_with("callers", callers_file.replace("ann   2", "ann 1").replace("timer 1", "timer 2"))
    for lowest in [80, 100, 41] {
      restart_with("site.json", site_with_lowest("{lowest}"))
      expect send("lobby", 0, "poll east") == raised_to(lowest)
      expect send("lobby", 0, "poll west") == by_timer
    }

    restart_with("site.json", site_json)
    expect send("lobby", 0, "poll east") == as_asked
  })
}
