// A plain model of timed orders and limits on one blind. It follows README.md, and shares no code
// with the server.
import random
import time
import server/scenarios { power_loss, start, write_file }
import ../main { with_server }
import ./helpers {
  callers_file, expect_orders, position_in, restart_with, send, set_clock, site_with_lowest,
  site_with_staff_seconds,
}

with scenarios

// Times are in seconds. `awake_hours` lists each hour of the day in which the order is awake.
data TimedOrder {
  caller: Text,
  role: Int,
  height: Int,
  reply: Text,
  end: Int?,
  awake_hours: List<Int>,
}

data ModelWindow { name: Text, lowest: Int? }

// Returns the height and the slats.
fn ModelWindow.automatic(self, hour: Int) -> (Int, Int) {
  match hour {
    10 if @name == "east" => (62, 0)
    11 if @name == "east" => (30, 31)
    else => (100, 0)
  }
}

fn ModelWindow.site_file(self) -> Text {
  unlimited = site_with_staff_seconds("7200")
  if @lowest is some(lowest) { site_with_lowest("{lowest}", unlimited) } else { unlimited }
}

fn hours_between(from: Int, to: Int) -> List<Int> {
  var hours: List<Int> = [from]
  while (from + hours.size) % 24 != to { hours.push((from + hours.size) % 24) }
  hours
}

// `placed` is in the order that it was placed.
fn highest_first(placed: [TimedOrder]) -> List<TimedOrder> {
  [4, 3, 2, 1].flat_map(role => placed.filter(order => order.role == role).reversed())
}

fn expected_poll(window: ModelWindow, placed: [TimedOrder], at: Int) -> Text {
  hour = at / 3_600 % 24
  (automatic_height, automatic_slats) = window.automatic(hour)
  for order in highest_first(placed) {
    if order.end is some(end) and at >= end { continue }
    if not order.awake_hours.has(hour) { continue }
    lowest = window.lowest else return order.reply
    limit = min(lowest, automatic_height)
    if order.role != 2 or order.height >= limit { return order.reply }
    raised = order.reply.replace("height={order.height}", "height={limit}")
    return "{raised} asked={order.height}"
  }

  "ok height={automatic_height} slats={automatic_slats} control=auto"
}

fn stamp(seconds: Int) -> Text {
  time.format(Moment.from_seconds(seconds)).replace(".000", "")
}

// Returns a request, and the order that it places if it's sent partway through the second `now`.
fn draw_order(
  edit rng: random.Rng,
  name: Str,
  caller: Str,
  role: Int,
  shown: Str,
  now: Int,
) -> (Text, TimedOrder) {
  height = rng.below(101)
  (command, words) = match role {
    4 => ("lock {name}", "{position_in(shown)} control=cleaner")
    3 => ("alarm {name}", "height=100 slats=0 control=wind")
    2 => ("move {name} {height} 45", "height={height} slats=45 control=staff")
    else => ("move {name} {height} 45", "height={height} slats=45 control=schedule")
  }

  var request: Text = command, end: Int? = none, awake_hours = hours_between(0, 0)
  var reply = "ok {words.trim_prefix("ok ")} by={caller}"
  seconds = [1, 2, 3_600, 90_000][rng.below(4)]
  match (role, rng.below(4)) {
    (1 | 2, 0) => {
      request.add(" for {seconds}")
      end = now + 1 + seconds
    }
    (1 | 2, 1) => {
      request.add(" until {stamp(now + seconds)}")
      end = now + seconds
    }
    (1, 2) => {
      from = rng.below(24)
      to = (from + 1 + rng.below(23)) % 24
      request.add(" daily {from.zero_pad(2)}:00 {to.zero_pad(2)}:00")
      reply.add(" daily={from.zero_pad(2)}:00-{to.zero_pad(2)}:00")
      awake_hours = hours_between(from, to)
    }
    (2, _) => end = now + 1 + 7_200
    else => {}
  }

  if end is some(second) { reply.add(" until={stamp(second)}") }
  (request, TimedOrder { caller, role, height, reply, end, awake_hours })
}

test "a long run of timed orders, copies and power cuts agrees with the model" {
  set_time_limit(120s)
  (seed, has_limits) = (each(0..6), each(false, true))
  name = if has_limits { "east" } else { "west" }
  with_server(() => {
    var window = ModelWindow { name, lowest: if has_limits { 80 } else { none } }
    write_file("site.json", window.site_file())
    restart_with("callers", callers_file.replace("vane  3", "vane 1"))
    roles = [("timer", 1), ("vane", 1), ("ann", 2), ("bob", 2), ("mast", 3), ("cleo", 4)]
    var rng = random.new(seed), now = 4_000_000_000, placed = List<TimedOrder>()
    var last_writes = Map<Text, (Int, Text)>()
    for number in 1..=150 {
      if rng.below(25) == 0 {
        power_loss()
        if has_limits {
          window.lowest = if rng.below(5) == 0 { none } else { rng.below(101) }
          write_file("site.json", window.site_file())
        }

        start([])
      }

      now += [1, 1, 2, 3_600 - now % 3_600, 3_600, 20_000][rng.below(6)]
      set_clock(time.format(Moment.from_seconds(now) + 1ms))
      placed.retain(order => now < (order.end else Int.max_value()))

      // Locks and alarms are mostly withdrawn, so that the moves get their turn.
      (caller, role) = roles[rng.below(roles.size)]
      is_copy = last_writes.has(caller) and rng.below(4) == 0
      if not is_copy {
        shown = expected_poll(window, placed, now)
        (request, order) = draw_order(edit rng, name, caller, role, shown, now)
        withdraws = rng.below(6) < (if role > 2 { 5 } else { 1 })
        placed.retain(it => it.caller != caller)
        if not withdraws { placed.push(order) }
        last_writes[caller] = (number, if withdraws { "withdraw {name}" } else { request })
      }

      expect send(caller, last_writes[caller].0, last_writes[caller].1)
        == expected_poll(window, placed, now)
      expect_orders(name, highest_first(placed).map(order => order.reply))
      later = now + [1, 2, 3, 3_600, 3_601, 50_000][rng.below(6)]
      expect send("lobby", 0, "poll {name} {stamp(later)}") == expected_poll(window, placed, later)
    }
  })
}
