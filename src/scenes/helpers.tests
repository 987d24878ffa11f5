// The files, replies and steps that the scenes share.
import time
import server/scenarios {
  checkpoint, move_clock, power_loss, send_sigterm, start, udp_connect_to, write_bytes, write_file,
}

// ## The files

// A test begins just after 09:00, before the sun comes round. The west window is behind a tower.
pub const site_json = `
  {
    "facing": 180,
    "windows": {
      "east": {
        "left": 0, "width": 2000, "floor": 0, "sill": 1000, "height": 2000, "room_depth": 6000,
        "desks": [{"left": 200, "width": 1600, "distance": 1500, "depth": 800, "height": 750}]
      },
      "west": {
        "left": 9000, "width": 2000, "floor": 0, "sill": 1000, "height": 2000, "room_depth": 6000,
        "desks": [{"left": 9200, "width": 1600, "distance": 1500, "depth": 800, "height": 750}]
      }
    },
    "buildings": [{"left": 5000, "width": 9000, "distance": 20000, "depth": 9000, "height": 40000}],
    "sun": {
      "01-01": {
        "08:00": {"azimuth": 80, "elevation": 20},
        "10:00": {"azimuth": 180, "elevation": 45},
        "11:00": {"azimuth": 180, "elevation": 29.75},
        "12:00": {"azimuth": 180, "elevation": -5}
      }
    }
  }
  `

pub fn site_without_east() -> Text { site_json.replace(`"east"`, `"attic"`) }

pub fn site_with_staff_seconds(value: Str) -> Text {
  site_json.replace(`"facing"`, "\"staff_seconds\": {value}, \"facing\"")
}

// Gives both windows this value.
pub fn site_with_lowest(value: Str, site_file: Str = site_json) -> Text {
  site_file.replace(`"desks"`, "\"lowest\": {value}, \"desks\"")
}

// The east blind's limit is 80, but 62 from 10:00, and 30 from 11:00 until 12:00.
pub const limited_site = site_with_lowest("80")

// These windows have no desks, so automatic control leaves them open.
pub fn site_with_windows(names: [Text]) -> Text {
  window = `{"left": 0, "width": 2000, "floor": 0, "sill": 1000, "height": 2000,`
    + ` "room_depth": 6000, "desks": []}`
  windows = names.map(name => "\"{name}\": {window}").join(", ")
  table = `{"01-01": {"00:00": {"azimuth": 180, "elevation": 45}}}`
  "\{\"facing\": 180, \"windows\": \{{windows}}, \"sun\": {table}}"
}

pub const callers_file = """
  lobby 0 token-of-the-caller-lobby
  timer 1 token-of-the-caller-timer
  ann   2 token-of-the-caller-ann
  bob   2 token-of-the-caller-bob
  mast  3 token-of-the-caller-mast
  vane  3 token-of-the-caller-vane
  cleo  4 token-of-the-caller-cleo
  carl  4 token-of-the-caller-carl
  """

// Lines to add to the callers file, for callers such as timer0 to timer99.
pub fn hundred_callers(name: Str, role: Int) -> Text {
  List.filled_by(100, i => "\n{name}{i} {role} token-of-the-caller-{name}{i}").join("") + "\n"
}

pub const many_schedules = callers_file + hundred_callers("timer", 1)

// This is enough for some dozens of orders.
pub const little_memory = 12 << 20

// ## Replies

pub const open_auto = "ok height=100 slats=0 control=auto"
pub const by_ann = "ok height=20 slats=30 control=staff by=ann"
pub const by_bob = "ok height=70 slats=0 control=staff by=bob"
pub const by_timer = "ok height=0 slats=90 control=schedule by=timer"
pub const by_mast = "ok height=100 slats=0 control=wind by=mast"
pub const locked_open = "ok height=100 slats=0 control=cleaner by=cleo"

// The reply while a limit has raised Ann's `move east 40 90` to this height.
pub fn raised_to(height: Int) -> Text {
  "ok height={height} slats=90 control=staff by=ann asked=40"
}

pub const as_asked = "ok height=40 slats=90 control=staff by=ann"

pub fn position_in(reply: Str) -> Text { reply.cut_text(" control=").0 }

// ## Steps

// Sends a datagram from the named socket. Returns the reply, which is empty if there wasn't one.
pub fn send_raw(socket: Str, datagram: [u8]) -> Text {
  udp_connect_to(socket, 8090)
  write_bytes(socket, datagram, 5s).bytes().utf8_lossy().trim_end()
}

// Sends a request as the named caller, and returns the reply without its number.
pub fn send(caller: Str, number: Int, request: Str) -> Text {
  send_raw(caller, "{number} token-of-the-caller-{caller} {request}\n").trim_prefix("{number} ")
}

// Sends a request from a socket of its own, and doesn't wait for the reply.
pub fn post(caller: Str, number: Int, request: Str) {
  socket = "{caller}-{number}"
  udp_connect_to(socket, 8090)
  _ = write_bytes(socket, "{number} token-of-the-caller-{caller} {request}", 10ms)
}

pub fn set_clock(to: Str) {
  move_clock((time.parse(to) else panic("not a time")) - Moment.from_ms(checkpoint().at))
}

pub fn restart_with(file: Str, contents: Str) {
  send_sigterm()
  write_file(file, contents)
  start([])
}

pub fn restart_after_power_loss() {
  power_loss()
  start([])
}

// Lists 100 more callers, from timer0 on, and gives each an order on the east blind.
pub fn fill_east(timing: fn(Int) -> Text) {
  restart_with("callers", many_schedules)
  for i in 0..100 {
    expect send("timer{i}", 1, "move east 0 90 {timing(i)}").starts_with("ok")
  }
}

// Has `many_schedules` send this in turn. Returns how many did before one was refused.
pub fn fill_memory(request: Str) -> Int {
  for i in 0..100 {
    reply = send("timer{i}", 1, request)
    if reply == "err try_again" and i > 0 { return i }
    expect reply.starts_with("ok")
  }

  panic("the memory never filled")
}

// `expected` has a poll's reply for each order, from the highest down.
pub fn expect_orders(name: Str, expected: [Text]) {
  count = "ok count={expected.size}"
  for index, reply in expected {
    expect send("lobby", 0, "orders {name} {index + 1}") == count + reply.trim_prefix("ok")
  }

  expect send("lobby", 0, "orders {name} {expected.size + 1}") == count
}

pub fn expect_refused_start(server: scenarios.HostProcess, reason: Str) {
  expect server.exit_code() == 2 and server.stdout().is_empty()
  expect server.stderr().contains(reason) and not server.stderr().contains("token-of-the")
}
