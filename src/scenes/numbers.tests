// A write's number keeps a late or repeated datagram from undoing a newer one.
import tasks
import server/scenarios { power_loss, set_disk_fault, start, udp_connect_to, write_bytes }
import ../main { with_server }
import ./helpers { by_bob, locked_open, open_auto, restart_after_power_loss, send, send_raw }

with scenarios

test "a late copy of a withdrawal doesn't end a newer lock, even after a restart" {
  with_server(() => {
    _ = send("cleo", 1, "lock east")
    _ = send("cleo", 2, "withdraw east")
    locked = send("cleo", 3, "lock east")
    if each(false, true) { restart_after_power_loss() }

    expect send("cleo", 2, "withdraw east") == "err stale last=3"
    expect send("cleo", 3, "withdraw east") == "err stale last=3"
    expect send("cleo", 0, "poll east") == locked and locked.ends_with("by=cleo")
  })
}

test "an order that's overtaken by its own withdrawal doesn't stand" {
  with_server(() => {
    expect send("ann", 2, "withdraw east") == open_auto
    expect send("ann", 1, "move east 0 90") == "err stale last=2"
  })
}

test "an order that's sent again is confirmed, but doesn't jump ahead of a later one" {
  with_server(() => {
    _ = send("ann", 1, "move east 20 30")
    _ = send("bob", 1, "move east 70 0")
    expect send("ann", 1, "move east 20 30") == by_bob
  })
}

test "a copy of a write isn't confirmed while the first is still on its way to the disk" {
  with_server(() => {
    request = "1 token-of-the-caller-cleo lock east"
    set_disk_fault(:slow(2s))
    udp_connect_to("first", 8090)
    expect write_bytes("first", request, 100ms).bytes().is_empty()
    expect send("lobby", 0, "poll east") == open_auto
    expect send_raw("second", request) == "1 {locked_open}"

    power_loss()
    set_disk_fault(:ok)
    start([])
    expect send("lobby", 0, "poll east") == locked_open
  })
}

test "a lock stands if it races copies of itself and of an older withdrawal" {
  with_server(() => {
    requests = [(1, "withdraw *"), (2, "lock east"), (1, "withdraw *"), (2, "lock east")]
    replies = simulate(only: [], () => tasks.map_index(requests.size, i => {
      send_raw("socket-{i}", "{requests[i].0} token-of-the-caller-cleo {requests[i].1}")
    }))

    expect replies[1] == "2 {locked_open}" and replies[3] == "2 {locked_open}"
    expect send("lobby", 0, "poll east") == locked_open
  })
}

// ## Numbers that are too far ahead

test "a number can be a time in milliseconds, but can't use up a caller's numbers" {
  with_server(() => {
    expect send("cleo", 0, "lock east") == "err stale last=0"
    expect send("cleo", Int.max_value(), "lock east") == "err too_far_ahead last=0"
    expect send("cleo", 1_800_000_000_000, "lock east").ends_with("by=cleo")
  })
}

test "a caller can't run through their numbers in leaps, and leave a lock that nobody can end" {
  with_server(() => {
    expect send("cleo", 10_000_000_000_000, "lock east").ends_with("by=cleo")
    expect send("cleo", 20_000_000_000_000, "lock east") == "err too_far_ahead last=10000000000000"
    expect send("cleo", 10_000_000_000_001, "withdraw east").ends_with("control=auto")
  })
}

test "a late copy of a withdrawal with a mistyped number doesn't end a newer lock" {
  with_server(() => {
    mistyped = 11_800_000_000_000
    expect send("cleo", mistyped, "withdraw east") == "err too_far_ahead last=0"
    locked = send("cleo", 1_800_000_000_500, "lock east")
    expect send("cleo", mistyped, "withdraw east") == "err too_far_ahead last=1800000000500"
    expect send("lobby", 0, "poll east") == locked and locked.ends_with("by=cleo")
  })
}
