// Plain models of who controls a blind. They follow SPEC.md and README.md, and share no code with
// the server.
import random
import server/scenarios { move_clock, power_loss, start, write_file }
import ../main { with_server }
import ./helpers { restart_after_power_loss, send, site_with_windows }

with scenarios

// ## One blind

data Standing { caller: Text, control: Text, position: Text }

// `standing` is in the order that it was placed.
fn expected_status(standing: [Standing], automatic: Str) -> (Text, Text) {
  for control in ["cleaner", "wind", "staff", "schedule"] {
    if standing.last_where(it => it.control == control) is some(order) {
      return (order.position, "{control} by={order.caller}")
    }
  }

  (automatic, "auto")
}

test "a long run of orders, withdrawals and power cuts agrees with the model" {
  set_time_limit(120s)
  with_server(() => {
    var rng = random.new(7), standing = List<Standing>(), automatic = "height=100 slats=0"
    roles = [
      ("timer", "schedule"),
      ("ann", "staff"),
      ("bob", "staff"),
      ("mast", "wind"),
      ("cleo", "cleaner"),
      ("carl", "cleaner"),
    ]
    for number in 1..=600 {
      if number is 200 | 400 {
        restart_after_power_loss()
        move_clock(1h)
        automatic = if number == 200 { "height=62 slats=0" } else { "height=30 slats=31" }
      }

      (caller, control) = roles[rng.below(roles.size)]
      height = rng.below(101)
      (request, position) = match control {
        "cleaner" => ("lock east", expected_status(standing, automatic).0)
        "wind" => ("alarm east", "height=100 slats=0")
        else => ("move east {height} 45", "height={height} slats=45")
      }

      // Withdrawals are commoner, so that the lower priorities get their turn.
      withdraws = rng.below(3) > 0
      standing.retain(it => it.caller != caller)
      if not withdraws { standing.push(Standing { caller, control, position }) }
      (shown, controller) = expected_status(standing, automatic)
      expect send(caller, number, if withdraws { "withdraw east" } else { request })
        == "ok {shown} control={controller}"
    }
  })
}

// ## A facade whose windows come and go

const window_names: List<Text> = ["a", "b", "c", "d"]

// `standing` has each window's orders, whether or not it's `present` in the site file. `alarms` has
// the callers whose `alarm *` stands.
type FacadeModel {
  present: List<Text> = [],
  standing: Map<Text, List<Standing>> = Map(),
  alarms: Set<Text> = Set(),
}

fn FacadeModel.status(self, name: Str) -> (Text, Text) {
  expected_status(@standing.get(name) else [], "height=100 slats=0")
}

fn FacadeModel.has_order(self, name: Str, caller: Str, control: Str) -> Bool {
  @standing.get(name) is some(orders)
    and orders.any(it => it.caller == caller and it.control == control)
}

fn FacadeModel.allows(self, caller: Str, command: Str, target: Str) -> Bool {
  @present.filter(name => target == "*" or target == name).all(name => match command {
    "move" if @alarms.has(caller) and @has_order(name, caller, "wind") => false
    "move" | "alarm" => not @has_order(name, caller, "cleaner")
    else => true
  })
}

fn FacadeModel.write(edit self, caller: Str, control: Str, command: Str, target: Str, height: Int) {
  if target == "*" and command == "alarm" { @alarms.add(caller) }
  if target == "*" and command == "withdraw" { @alarms.swap_remove(caller) }
  for name in window_names {
    is_covered = target == name or (target == "*" and (command != "move" or @present.has(name)))
    if not is_covered or (command == "alarm" and @has_order(name, caller, "cleaner")) { continue }
    position: Text = match command {
      "lock" => @status(name).0
      "alarm" => "height=100 slats=0"
      else => "height={height} slats=45"
    }

    edit orders = @standing.get_or_insert(name, [])
    orders.retain(it => it.caller != caller)
    if command != "withdraw" { orders.push(Standing { caller, control, position }) }
  }
}

test "whatever windows come and go, and roles change, every blind agrees with the model" {
  set_time_limit(120s)
  (seed, do_roles_change) = (each(0..12), each(false, true))
  with_server(() => {
    var rng = random.new(seed), model = FacadeModel {}
    var roles = [("timer", 1), ("ann", 2), ("mast", 3), ("vane", 3), ("cleo", 4)]
    for number in 1..=80 {
      // The later names are seen for the first time only after some orders have been placed.
      if number % 8 == 1 {
        model.present = window_names.first_items(1 + number / 16).filter(_ => rng.below(3) > 0)
        for edit listed in roles {
          if do_roles_change and rng.below(2) == 0 { listed.1 = 1 + rng.below(4) }
        }

        power_loss()
        write_file("site.json", site_with_windows(model.present))
        lines = roles.map(((name, role)) => "{name} {role} token-of-the-caller-{name}\n")
        write_file("callers", "lobby 0 token-of-the-caller-lobby\n" + lines.join(""))
        start([])
      }

      (caller, role) = roles[rng.below(roles.size)]
      control = ["schedule", "staff", "wind", "cleaner"][role - 1]
      command = match control {
        _ if rng.below(3) == 0 => "withdraw"
        "cleaner" => "lock"
        "wind" => "alarm"
        else => "move"
      }

      var targets = copy model.present
      if command == "withdraw" or control is "schedule" | "wind" { targets.push("*") }
      if rng.choice(targets) is some(target) {
        height = rng.below(100)
        request = if command == "move" { "move {target} {height} 45" } else { "{command} {target}" }
        if model.allows(caller, command, target) {
          model.write(caller, control, command, target, height)
          expect send(caller, number, request).starts_with("ok ")
        } else {
          expect send(caller, number, request) == "err not_allowed"
        }
      }

      for name in model.present {
        (shown, controller) = model.status(name)
        expect send("lobby", 0, "poll {name}") == "ok {shown} control={controller}"
      }
    }
  })
}
