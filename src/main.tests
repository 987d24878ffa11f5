// These tests run the real main on a simulated network, disk and clock.
import random
import time
import server/scenarios { checkpoint, move_clock, power_loss, send_sigterm, start, write_file }
import ./scenes/helpers {
  callers_file, expect_orders, position_in, restart_after_power_loss, restart_with, send, set_clock,
  site_json, site_with_lowest, site_with_staff_seconds, site_with_windows,
}

with scenarios

const arguments: List<Str> = [
  "--listen", "127.0.0.1:8090", "--site", "site.json", "--callers", "callers",
]

// `memory_limit` is only what the server is told that it has, since nothing runs out here.
pub fn with_server(
  site_file: Str = site_json,
  callers: [u8] = callers_file,
  memory_limit: Int? = none,
  autostart: Bool = true,
  scene: fn(),
) {
  files: List<(Str, [u8])> = [("site.json", site_file), ("callers", callers)]
  match memory_limit {
    none => scenarios.run(main, autostart, arguments, files, scene)
    some(limit) => scenarios.run(() => run(limit), autostart, arguments, files, scene)
  }
}

// For files that the server may refuse. The scene begins once it has had time to listen or exit.
pub fn with_attempted_start(
  site_file: Str = site_json,
  callers: [u8] = callers_file,
  scene: fn(scenarios.HostProcess),
) {
  with_server(site_file, callers, autostart: false, () => {
    server = scenarios.start_command(arguments.join(" "))
    scenarios.wait(1s)
    scene(server)
  })
}

test "the server stops cleanly when it's told to" {
  with_server(() => {
    since = checkpoint()
    send_sigterm()
    expect since.exit_codes() == [0]
  })
}

// ## A plain model of one blind, written from the spec

data Standing { caller: Text, control: Text, position: Text }

// `standing` is in the order that it was placed.
fn expected_status(standing: [Standing], automatic: Str) -> (Text, Text) {
  for control in ["cleaner", "wind", "staff", "schedule"] {
    if standing.last_where(it => it.control == control) is some(order) {
      return (order.position, "{control} by={order.caller}")
    }
  }

  (automatic, "auto")
}

test "a long run of orders, withdrawals and power cuts agrees with the model" {
  set_time_limit(120s)
  with_server(() => {
    var rng = random.new(7), standing = List<Standing>(), automatic = "height=100 slats=0"
    roles = [
      ("timer", "schedule"),
      ("ann", "staff"),
      ("bob", "staff"),
      ("mast", "wind"),
      ("cleo", "cleaner"),
      ("carl", "cleaner"),
    ]
    for number in 1..=600 {
      if number is 200 | 400 {
        restart_after_power_loss()
        move_clock(1h)
        automatic = if number == 200 { "height=62 slats=0" } else { "height=30 slats=31" }
      }

      (caller, control) = roles[rng.below(roles.size)]
      height = rng.below(101)
      (request, position) = match control {
        "cleaner" => ("lock east", expected_status(standing, automatic).0)
        "wind" => ("alarm east", "height=100 slats=0")
        else => ("move east {height} 45", "height={height} slats=45")
      }

      // Withdrawals are commoner, so that the lower priorities get their turn.
      withdraws = rng.below(3) > 0
      standing.retain(it => it.caller != caller)
      if not withdraws { standing.push(Standing { caller, control, position }) }
      (shown, controller) = expected_status(standing, automatic)
      expect send(caller, number, if withdraws { "withdraw east" } else { request })
        == "ok {shown} control={controller}"
    }
  })
}

// ## A plain model of a facade whose windows come and go, written from the ticket

const window_names: List<Text> = ["a", "b", "c", "d"]

// `standing` has each window's orders, whether or not it's `present` in the site file. `alarms` has
// the callers whose `alarm *` stands.
type FacadeModel {
  present: List<Text> = [],
  standing: Map<Text, List<Standing>> = Map(),
  alarms: Set<Text> = Set(),
}

fn FacadeModel.status(self, name: Str) -> (Text, Text) {
  expected_status(@standing.get(name) else [], "height=100 slats=0")
}

fn FacadeModel.has_order(self, name: Str, caller: Str, control: Str) -> Bool {
  @standing.get(name) is some(orders)
    and orders.any(it => it.caller == caller and it.control == control)
}

fn FacadeModel.allows(self, caller: Str, command: Str, target: Str) -> Bool {
  @present.filter(name => target == "*" or target == name).all(name => match command {
    "move" if @alarms.has(caller) and @has_order(name, caller, "wind") => false
    "move" | "alarm" => not @has_order(name, caller, "cleaner")
    else => true
  })
}

fn FacadeModel.write(edit self, caller: Str, control: Str, command: Str, target: Str, height: Int) {
  if target == "*" and command == "alarm" { @alarms.add(caller) }
  if target == "*" and command == "withdraw" { @alarms.swap_remove(caller) }
  for name in window_names {
    is_covered = target == name or (target == "*" and (command != "move" or @present.has(name)))
    if not is_covered or (command == "alarm" and @has_order(name, caller, "cleaner")) { continue }
    position: Text = match command {
      "lock" => @status(name).0
      "alarm" => "height=100 slats=0"
      else => "height={height} slats=45"
    }

    edit orders = @standing.get_or_insert(name, [])
    orders.retain(it => it.caller != caller)
    if command != "withdraw" { orders.push(Standing { caller, control, position }) }
  }
}

test "whatever windows come and go, and roles change, every blind agrees with the model" {
  set_time_limit(120s)
  (seed, do_roles_change) = (each(0..12), each(false, true))
  with_server(() => {
    var rng = random.new(seed), model = FacadeModel {}
    var roles = [("timer", 1), ("ann", 2), ("mast", 3), ("vane", 3), ("cleo", 4)]
    for number in 1..=80 {
      // The later names are seen for the first time only after some orders have been placed.
      if number % 8 == 1 {
        model.present = window_names.first_items(1 + number / 16).filter(_ => rng.below(3) > 0)
        for edit listed in roles {
          if do_roles_change and rng.below(2) == 0 { listed.1 = 1 + rng.below(4) }
        }

        power_loss()
        write_file("site.json", site_with_windows(model.present))
        lines = roles.map(((name, role)) => "{name} {role} token-of-the-caller-{name}\n")
        write_file("callers", "lobby 0 token-of-the-caller-lobby\n" + lines.join(""))
        start([])
      }

      (caller, role) = roles[rng.below(roles.size)]
      control = ["schedule", "staff", "wind", "cleaner"][role - 1]
      command = match control {
        _ if rng.below(3) == 0 => "withdraw"
        "cleaner" => "lock"
        "wind" => "alarm"
        else => "move"
      }

      var targets = copy model.present
      if command == "withdraw" or control is "schedule" | "wind" { targets.push("*") }
      if rng.choice(targets) is some(target) {
        height = rng.below(100)
        request = if command == "move" { "move {target} {height} 45" } else { "{command} {target}" }
        if model.allows(caller, command, target) {
          model.write(caller, control, command, target, height)
          expect send(caller, number, request).starts_with("ok ")
        } else {
          expect send(caller, number, request) == "err not_allowed"
        }
      }

      for name in model.present {
        (shown, controller) = model.status(name)
        expect send("lobby", 0, "poll {name}") == "ok {shown} control={controller}"
      }
    }
  })
}

// ## A plain model of timed orders and limits on one blind, written from the tickets

// Times are in seconds. `awake_hours` lists each hour of the day in which the order is awake.
data TimedOrder {
  caller: Text,
  role: Int,
  height: Int,
  reply: Text,
  end: Int?,
  awake_hours: List<Int>,
}

data ModelWindow { name: Text, lowest: Int? }

// Returns the height and the slats.
fn ModelWindow.automatic(self, hour: Int) -> (Int, Int) {
  match hour {
    10 if @name == "east" => (62, 0)
    11 if @name == "east" => (30, 31)
    else => (100, 0)
  }
}

fn ModelWindow.site_file(self) -> Text {
  unlimited = site_with_staff_seconds("7200")
  if @lowest is some(lowest) { site_with_lowest("{lowest}", unlimited) } else { unlimited }
}

fn hours_between(from: Int, to: Int) -> List<Int> {
  var hours: List<Int> = [from]
  while (from + hours.size) % 24 != to { hours.push((from + hours.size) % 24) }
  hours
}

// `placed` is in the order that it was placed.
fn highest_first(placed: [TimedOrder]) -> List<TimedOrder> {
  [4, 3, 2, 1].flat_map(role => placed.filter(order => order.role == role).reversed())
}

fn expected_poll(window: ModelWindow, placed: [TimedOrder], at: Int) -> Text {
  hour = at / 3_600 % 24
  (automatic_height, automatic_slats) = window.automatic(hour)
  for order in highest_first(placed) {
    if order.end is some(end) and at >= end { continue }
    if not order.awake_hours.has(hour) { continue }
    lowest = window.lowest else return order.reply
    limit = min(lowest, automatic_height)
    if order.role != 2 or order.height >= limit { return order.reply }
    raised = order.reply.replace("height={order.height}", "height={limit}")
    return "{raised} asked={order.height}"
  }

  "ok height={automatic_height} slats={automatic_slats} control=auto"
}

fn stamp(seconds: Int) -> Text {
  time.format(Moment.from_seconds(seconds)).replace(".000", "")
}

// Returns a request, and the order that it places if it's sent partway through the second `now`.
fn draw_order(
  edit rng: random.Rng,
  name: Str,
  caller: Str,
  role: Int,
  shown: Str,
  now: Int,
) -> (Text, TimedOrder) {
  height = rng.below(101)
  (command, words) = match role {
    4 => ("lock {name}", "{position_in(shown)} control=cleaner")
    3 => ("alarm {name}", "height=100 slats=0 control=wind")
    2 => ("move {name} {height} 45", "height={height} slats=45 control=staff")
    else => ("move {name} {height} 45", "height={height} slats=45 control=schedule")
  }

  var request: Text = command, end: Int? = none, awake_hours = hours_between(0, 0)
  var reply = "ok {words.trim_prefix("ok ")} by={caller}"
  seconds = [1, 2, 3_600, 90_000][rng.below(4)]
  match (role, rng.below(4)) {
    (1 | 2, 0) => {
      request.add(" for {seconds}")
      end = now + 1 + seconds
    }
    (1 | 2, 1) => {
      request.add(" until {stamp(now + seconds)}")
      end = now + seconds
    }
    (1, 2) => {
      from = rng.below(24)
      to = (from + 1 + rng.below(23)) % 24
      request.add(" daily {from.zero_pad(2)}:00 {to.zero_pad(2)}:00")
      reply.add(" daily={from.zero_pad(2)}:00-{to.zero_pad(2)}:00")
      awake_hours = hours_between(from, to)
    }
    (2, _) => end = now + 1 + 7_200
    else => {}
  }

  if end is some(second) { reply.add(" until={stamp(second)}") }
  (request, TimedOrder { caller, role, height, reply, end, awake_hours })
}

test "a long run of timed orders, copies and power cuts agrees with the model" {
  set_time_limit(120s)
  (seed, has_limits) = (each(0..6), each(false, true))
  name = if has_limits { "east" } else { "west" }
  with_server(() => {
    var window = ModelWindow { name, lowest: if has_limits { 80 } else { none } }
    write_file("site.json", window.site_file())
    restart_with("callers", callers_file.replace("vane  3", "vane 1"))
    roles = [("timer", 1), ("vane", 1), ("ann", 2), ("bob", 2), ("mast", 3), ("cleo", 4)]
    var rng = random.new(seed), now = 4_000_000_000, placed = List<TimedOrder>()
    var last_writes = Map<Text, (Int, Text)>()
    for number in 1..=150 {
      if rng.below(25) == 0 {
        power_loss()
        if has_limits {
          window.lowest = if rng.below(5) == 0 { none } else { rng.below(101) }
          write_file("site.json", window.site_file())
        }

        start([])
      }

      now += [1, 1, 2, 3_600 - now % 3_600, 3_600, 20_000][rng.below(6)]
      set_clock(time.format(Moment.from_seconds(now) + 1ms))
      placed.retain(order => now < (order.end else Int.max_value()))

      // Locks and alarms are mostly withdrawn, so that the moves get their turn.
      (caller, role) = roles[rng.below(roles.size)]
      is_copy = last_writes.has(caller) and rng.below(4) == 0
      if not is_copy {
        shown = expected_poll(window, placed, now)
        (request, order) = draw_order(edit rng, name, caller, role, shown, now)
        withdraws = rng.below(6) < (if role > 2 { 5 } else { 1 })
        placed.retain(it => it.caller != caller)
        if not withdraws { placed.push(order) }
        last_writes[caller] = (number, if withdraws { "withdraw {name}" } else { request })
      }

      expect send(caller, last_writes[caller].0, last_writes[caller].1)
        == expected_poll(window, placed, now)
      expect_orders(name, highest_first(placed).map(order => order.reply))
      later = now + [1, 2, 3, 3_600, 3_601, 50_000][rng.below(6)]
      expect send("lobby", 0, "poll {name} {stamp(later)}") == expected_poll(window, placed, later)
    }
  })
}
