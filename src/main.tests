// These tests run the real main on a simulated network, disk and clock.
import server/scenarios { checkpoint, send_sigterm, udp_connect_to, write_bytes }

with scenarios

const site_json = `{"windows": [{"name": "east"}, {"name": "west"}]}`

fn with_server(scenario: fn()) {
  scenarios.run(
    main,
    settings: ["--listen", "127.0.0.1:8090", "--site", "site.json"],
    files: [("site.json", site_json)],
    scenario,
  )
}

// Sends a datagram from the named socket. Returns the reply, which is empty if there wasn't one.
fn send_raw(socket: Str, datagram: [u8]) -> Text {
  udp_connect_to(socket, 8090)
  write_bytes(socket, datagram, 5s).bytes().utf8_lossy().trim_end()
}

test "a poll gives a blind's position and who controls it" {
  with_server(() => {
    expect send_raw("ann", "7 poll east\n") == "7 ok height=100 slats=0 control=auto"
    expect send_raw("ann", "8 poll north") == "8 err no_such_blind"
    expect send_raw("ann", "9 poll") == "9 err bad_request"
  })
}

test "a datagram of another protocol gets no reply" {
  with_server(() => {
    expect send_raw("stranger", "poll east") == ""
    expect send_raw("stranger", [0, 1, 0xff]) == ""
  })
}

test "the server stops cleanly when it's told to" {
  with_server(() => {
    since = checkpoint()
    send_sigterm()
    expect since.exit_codes() == [0]
  })
}
