// The site file, in which the operator describes the facade, its neighbors and the sun.
import json { Json }
import settings
import ./blind { Order }
import ./daylight { Window }
import ./position { Conditions, Position }
import ./protocol { Refusal }
import ./rays { Distance, Rays }
import ./shadow { Building }
import ./sun
import ./sunlight { Sunlight }
import ./timing { Seconds }

const max_windows = 5_000

const name_characters =
  ascii_set_where(c => c is 'a'..='z' | 'A'..='Z' | '0'..='9' | '-' | '_' | '.')

// A blind has the name of its window.
pub type Name = Text
  where 1 <= it.size <= 64 and it.bytes.all(c => name_characters.has(c)),
    "must be 1 to 64 letters, digits, dashes, underscores or dots"

pub data Site {
  facing: sun.Bearing,  // the way that the windows look
  windows: Map<Name, Window>,
  buildings: List<Building> = [],
  sun: sun.Table,
  staff_seconds: Seconds? = none,  // how long a staff move lasts, if it doesn't say
} where windows.size <= max_windows, "can have at most 5,000 windows"

pub Site is Json { null_is_none = false }

pub fn load(file: Path) -> Site { settings.json_file<Site>(file) }

fn Site.window(self, name: Str) -> read Window fails Refusal {
  @windows.get(name) else fail :no_such_blind
}

fn Site.sunlight_at(self, now: Moment) -> Sunlight? {
  sunlight.on_facade(sun.direction_at(@sun, now), @facing)
}

fn Site.rays_at(self, now: Moment) -> Rays? { @sunlight_at(now)?.rays }

pub fn Site.reach(self, name: Str, now: Moment) -> Distance fails Refusal {
  claim succeeds == @windows.has(name)
  claim if succeeds and @windows.get(name) is some(window) {
    result == window.reach(@buildings, @rays_at(now))
  }

  @window(name).reach(@buildings, @rays_at(now))
}

pub fn Site.automatic_position(self, name: Str, now: Moment) -> Position fails Refusal {
  spec light = @rays_at(now)
  claim succeeds == @windows.has(name)
  claim if succeeds and @windows.get(name) is some(window) and window.is_shaded(@buildings, light) {
    result == Position { height: 100, slats: 0 }
  }

  // No sun gets under the blind to a desk, and some would if it were one percent higher.
  claim if succeeds and @windows.get(name) is some(window) {
    not window.glares_under(result.height, @buildings, light)
      and (result.height == 100 or window.glares_under(result.height + 1, @buildings, light))
  }

  // Nobody loses daylight for nothing.
  claim if succeeds
      and @windows.get(name) is some(window)
      and not window.glares_under(100, @buildings, light) {
    result == Position { height: 100, slats: 0 }
  }

  @window(name).automatic_position(@buildings, @sunlight_at(now))
}

pub fn Site.conditions(self, name: Str, now: Moment) -> Conditions fails Refusal {
  claim succeeds == @windows.has(name)
  claim if succeeds and @windows.get(name) is some(window) {
    result.lowest == window.lowest and result.automatic == @automatic_position(name, now)
  }

  // A limit never lifts a blind so far that sun gets under it to a desk.
  claim every order: Order {
    if succeeds and @windows.get(name) is some(window) {
      spec height = order.position_in(result).height
      height == order.position.height or not window.glares_under(height, @buildings, @rays_at(now))
    }
  }

  // Once no sun would fall on a desk, staff can't keep the room darker than `lowest`.
  claim every order: Order {
    if succeeds and order.priority is :staff and @windows.get(name) is some(window) {
      window.glares_under(100, @buildings, @rays_at(now))
        or order.position_in(result).height >= window.lowest
    }
  }

  Conditions { automatic: @automatic_position(name, now), lowest: @window(name).lowest }
}
