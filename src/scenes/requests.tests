// Which datagrams are answered, and who may ask for what.
import server/scenarios { checkpoint, set_disk_fault }
import ../main { with_server }
import ./helpers { many_schedules, open_auto, send, send_raw }

with scenarios

test "a poll gives a blind's position and who controls it" {
  with_server(() => {
    expect send_raw("ann", "7 token-of-the-caller-ann poll east")
      == "7 ok height=100 slats=0 control=auto"
    expect send("lobby", 8, "poll north") == "err no_such_blind"
    expect send("lobby", 9, "poll") == "err bad_request"
  })
}

test "a stranger is refused in fewer bytes than they sent" {
  with_server(() => {
    expect send("eve", 1, "poll east") == "err bad_token"
    expect send_raw("eve", "1 0123456789abcdef") == "1 err bad_token"
    expect send_raw("eve", "1 0123456789abcde poll east") == ""
  })
}

test "a token is never logged or saved" {
  with_server(() => {
    since = checkpoint()
    _ = send("ann", 1, "move east 20 30")
    _ = send("eve", 1, "move east 20 30")
    set_disk_fault(:full)
    expect send("bob", 1, "move east 20 30") == "err try_again"
    set_disk_fault(:ok)
    expect since.was_logged("can't save an order") and not since.was_logged("token-of-the")
    expect scenarios.count_files_containing("token-of-the") == 1  // That's the callers file.
  })
}

test "a datagram of another protocol gets no reply" {
  with_server(() => {
    expect send_raw("stranger", "poll east") == ""
    expect send_raw("stranger", "1 err bad_token") == ""
    expect send_raw("stranger", [0, 1, 0xff]) == ""
  })
}

test "a datagram of over 1,024 bytes is dropped whole, and the server carries on" {
  with_server(() => {
    request = "1 token-of-the-caller-ann move east 20 30"
    expect send_raw("ann", request.pad_end(each(1_025, 9_000))) == ""
    expect send("lobby", 0, "poll east") == open_auto
    expect send_raw("ann", request.pad_end(1_024)) == "1 ok height=20 slats=30 control=staff by=ann"
  })
}

test "an order that's malformed or not allowed changes nothing" {
  with_server(() => {
    for position in ["101 0", "0 91", "-1 0", "half 0", "50", "50 0 0", "99999999999999999999 0"] {
      expect send("ann", 1, "move east {position}") == "err bad_request"
    }

    expect send("ann", 1, "move north 0 0") == "err no_such_blind"
    expect send("lobby", 1, "move east 0 0") == "err not_allowed"
    expect send("eve", 1, "move east 0 0") == "err bad_token"
    expect send("lobby", 1, "poll east") == open_auto
  })
}

test "each kind of order is only for its own callers" {
  with_server(() => {
    for (request, outsiders) in [
      ("move east 0 0", "lobby mast cleo"),
      ("alarm east", "lobby timer ann cleo"),
      ("lock east", "lobby timer ann mast"),
    ] {
      for caller in outsiders.words() { expect send(caller, 1, request) == "err not_allowed" }
    }
  })
}

test "staff and cleaners order one blind at a time" {
  with_server(() => {
    expect send("ann", 1, "move * 0 90") == "err not_allowed"
    expect send("cleo", 1, "lock *") == "err not_allowed"
    expect send("timer", 1, "alarm *") == "err not_allowed"
    expect send("lobby", 0, "poll *") == "ok blinds=2 locked=0"
  })
}

test "a full blind says so before it looks at the command, and `*` goes window by window" {
  (full, on_facade) = each(("east", "err full"), ("west", "err not_allowed"))
  with_server(callers: many_schedules, () => {
    for i in 0..100 { _ = send("timer{i}", 1, "move {full} 0 90") }
    for command in ["alarm", "lock"] {
      expect send("timer", 1, "{command} {full}") == "err full"
      expect send("timer", 1, "{command} *") == on_facade
    }

    expect send("timer", 1, "move * 0 90") == "err full"
    expect send("lobby", 1, "move {full} 0 90") == "err not_allowed"
  })
}
