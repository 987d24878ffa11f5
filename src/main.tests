// Runs the real main on a simulated network, disk and clock. The tests that use this are in
// scenes/, with a file for each subject.
import server/scenarios { checkpoint, send_sigterm }
import ./scenes/helpers { callers_file, site_json }

with scenarios

const arguments: List<Str> = [
  "--listen", "127.0.0.1:8090", "--site", "site.json", "--callers", "callers",
]

// `memory_limit` is only what the server is told that it has, since nothing runs out here.
pub fn with_server(
  site_file: Str = site_json,
  callers: [u8] = callers_file,
  memory_limit: Int? = none,
  autostart: Bool = true,
  scene: fn(),
) {
  files: List<(Str, [u8])> = [("site.json", site_file), ("callers", callers)]
  match memory_limit {
    none => scenarios.run(main, autostart, arguments, files, scene)
    some(limit) => scenarios.run(() => run(limit), autostart, arguments, files, scene)
  }
}

// For files that the server may refuse. The scene begins once it has had time to listen or exit.
pub fn with_attempted_start(
  site_file: Str = site_json,
  callers: [u8] = callers_file,
  scene: fn(scenarios.HostProcess),
) {
  with_server(site_file, callers, autostart: false, () => {
    server = scenarios.start_command(arguments.join(" "))
    scenarios.wait(1s)
    scene(server)
  })
}

test "the server stops cleanly when it's told to" {
  with_server(() => {
    since = checkpoint()
    send_sigterm()
    expect since.exit_codes() == [0]
  })
}
