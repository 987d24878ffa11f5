// These tests run the real main on a simulated network, disk and clock.
import server/scenarios { checkpoint, send_sigterm, udp_connect_to, write_bytes }

with scenarios

const site_json = `{"windows": [{"name": "east"}, {"name": "west"}]}`

const callers_file = """
  lobby 0 token-of-the-caller-lobby
  timer 1 token-of-the-caller-timer
  ann   2 token-of-the-caller-ann
  bob   2 token-of-the-caller-bob
  mast  3 token-of-the-caller-mast
  cleo  4 token-of-the-caller-cleo
  carl  4 token-of-the-caller-carl
  """

const arguments: List<Str> = [
  "--listen", "127.0.0.1:8090", "--site", "site.json", "--callers", "callers",
]

fn with_server(scenario: fn()) {
  scenarios.run(
    main,
    settings: arguments,
    files: [("site.json", site_json), ("callers", callers_file)],
    scenario,
  )
}

// Sends a datagram from the named socket. Returns the reply, which is empty if there wasn't one.
fn send_raw(socket: Str, datagram: [u8]) -> Text {
  udp_connect_to(socket, 8090)
  write_bytes(socket, datagram, 5s).bytes().utf8_lossy().trim_end()
}

// Sends a request as the named caller, and returns the reply without its number.
fn send(caller: Str, number: Int, request: Str) -> Text {
  send_raw(caller, "{number} token-of-the-caller-{caller} {request}\n").trim_prefix("{number} ")
}

test "a poll gives a blind's position and who controls it" {
  with_server(() => {
    expect send_raw("ann", "7 token-of-the-caller-ann poll east")
      == "7 ok height=100 slats=0 control=auto"
    expect send("lobby", 8, "poll north") == "err no_such_blind"
    expect send("lobby", 9, "poll") == "err bad_request"
  })
}

test "a stranger is refused in fewer bytes than they sent" {
  with_server(() => {
    expect send("eve", 1, "poll east") == "err bad_token"
    expect send_raw("eve", "1 0123456789abcdef") == "1 err bad_token"
    expect send_raw("eve", "1 0123456789abcde poll east") == ""
  })
}

test "the server doesn't start if a caller's role is unknown, or they have two" {
  line = each("dora 5 token-of-the-caller-dora", "cleo 2 another-token-of-cleo")
  files: List<(Str, [u8])> = [("site.json", site_json), ("callers", "{callers_file}\n{line}\n")]
  scenarios.run(main, autostart: false, files: files, () => {
    result = scenarios.run_command(arguments.join(" "))
    expect result.exit_code == 2 and result.stderr.contains("just one role")
  })
}

test "a datagram of another protocol gets no reply" {
  with_server(() => {
    expect send_raw("stranger", "poll east") == ""
    expect send_raw("stranger", "1 err bad_token") == ""
    expect send_raw("stranger", [0, 1, 0xff]) == ""
  })
}

test "the server stops cleanly when it's told to" {
  with_server(() => {
    since = checkpoint()
    send_sigterm()
    expect since.exit_codes() == [0]
  })
}
