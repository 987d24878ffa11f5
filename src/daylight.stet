// How far the sun reaches into a room, and what automatic control does about it.
part proofs/daylight

import ./position { Height, Position }
import ./rays { Between, Block, Distance, Extent, Offset, Rays, Span }
import ./shadow { Building }
import ./sunlight { Sunlight }

// The top of a desk. `left` is measured along the facade, as a window's is, `distance` is from the
// glass to its nearer edge, and `height` is above the floor.
pub data Desk { left: Offset, width: Extent, distance: Distance, depth: Extent, height: Distance }

// `floor` is the height of the room's floor above the ground, and `sill` is above that floor.
pub data Window {
  left: Offset,
  width: Extent,
  floor: Distance,
  sill: Distance,
  height: Extent,
  room_depth: Extent,
  desks: List<Desk> = [],
  lowest: Height = 0,  // how low staff may have the blind, unless the sun needs it lower
}
  where desks.all(desk => desk.distance + desk.depth <= room_depth),
    "has a desk beyond the back of its room"

fn Window.top(self) -> Int { @sill + @height }

// The shadows on the last millimeter below a height in the room. Buildings stand on the ground, so
// whatever is under those shadows is in shadow too.
fn Window.shadows_below(self, height: Int, buildings: [Building], light: Rays) -> List<Span> {
  shadow.shadows_at(@floor + height - 1, buildings, light)
}

// The sun isn't on the facade, or a building hides it from every spot along the window's top.
pub spec fn Window.is_shaded(self, buildings: [Building], sun: Rays?) -> Bool {
  light = sun else return true
  every spot in @left..@left + @width {
    shadow.is_hidden(spot, @floor + @sill + @height - 1, buildings, light)
  }
}

// A ray from the desk crosses the millimeter of glass after `spot`, between these two heights, if
// it enters this.
spec fn Desk.view(self, spot: Int, bottom: Int, top: Int) -> Block {
  Block {
    along: Between { low: spot - (@left + @width), high: spot + 1 - @left },
    out: Between { low: @distance, high: @distance + @depth },
    up: Between { low: bottom - @height, high: top - @height },
  }
}

// Whether the row of glass at this height has a square millimeter that's in the sun, and is in line
// with a desk.
spec fn Window.glares_at(self, level: Int, buildings: [Building], light: Rays) -> Bool {
  any spot in @left..@left + @width {
    not shadow.is_hidden(spot, @floor + level, buildings, light)
      and any desk in @desks { light.enters(desk.view(spot, level, level + 1)) }
  }
}

// Whether sun would come in under a blind that's `percent` of the way up, and fall on a desk.
pub spec fn Window.glares_under(self, percent: Int, buildings: [Building], sun: Rays?) -> Bool {
  light = sun else return false
  any level in @sill..@sill + @height {
    (level - @sill) * 100 < @height * percent and @glares_at(level, buildings, light)
  }
}

// Returns the rays that fall on some of the window, or none if it's shaded.
fn Window.rays_on_glass(self, buildings: [Building], sun: Rays?) -> Rays? {
  claim result == if @is_shaded(buildings, sun) { none } else { sun }

  light = try sun
  whole_width = Span { from: @left, to: @left + @width }
  if shadow.cover(@shadows_below(@top(), buildings, light), whole_width) { none } else { light }
}

// How far from the glass the sun would reach with the blind up, as far as the back wall.
pub fn Window.reach(self, buildings: [Building], sun: Rays?) -> Distance {
  claim (result == 0) == @is_shaded(buildings, sun)
  claim result <= @room_depth

  // The ray through the top of the glass lands in the last millimeter, or meets the back wall.
  claim if result > 0 and sun is some(light) {
    (result - 1) * light.up < (@sill + @height) * light.out
      and (result == @room_depth or (@sill + @height) * light.out <= result * light.up)
  }

  light = @rays_on_glass(buildings, sun) else return 0
  min((@top() * light.out).ceil_div(light.up), @room_depth)
}

// Lowers the blind just far enough to keep the sun off the desks, and tilts its slats just far
// enough to stop the rest.
pub fn Window.automatic_position(self, buildings: [Building], sun: Sunlight?) -> Position {
  claim if @is_shaded(buildings, sun?.rays) or @desks.is_empty() { result == position.open }
  claim not @glares_under(result.height, buildings, sun?.rays)
  claim result == position.open
    or (result.height < 100 and @glares_under(result.height + 1, buildings, sun?.rays))

  proof shade_has_no_glare(self, buildings, sun?.rays)
  tilt = sun?.tilt else return position.open
  light = @rays_on_glass(buildings, sun?.rays) else return position.open
  for percent in 0..100 {
    if @lights_a_desk(@band(percent), buildings, light) {
      return Position { height: percent, slats: tilt }
    }
  }

  position.open
}

// The heights of the glass from `percent` of the way up to the next percent, rounded outward.
fn Window.band(self, percent: Int) -> Span {
  Span {
    from: @sill + @height * percent / 100,
    to: @sill + (@height * (percent + 1)).ceil_div(100),
  }
}

// Whether any sun would fall on a desk through this band of glass. A shadow's edge may cross the
// band, so one that's in doubt is halved, down to a single millimeter.
fn Window.lights_a_desk(self, band: Span, buildings: [Building], light: Rays) -> Bool {
  require band.from < band.to
  decreases band.to - band.from
  claim result == any level in band.from..band.to { @glares_at(level, buildings, light) }

  if not @may_light_a_desk(band, buildings, light) {
    prove every level in band.from..band.to { not @glares_at(level, buildings, light) } by {
      glare_is_in_band(self, level, band.from, band.to, buildings, light)
    }

    return false
  }

  if band.to - band.from == 1 { return true }
  middle = (band.from + band.to) / 2
  @lights_a_desk(Span { from: middle, to: band.to }, buildings, light)
    or @lights_a_desk(Span { from: band.from, to: middle }, buildings, light)
}

// This takes the band to be as sunny as its top, so it errs toward yes.
fn Window.may_light_a_desk(self, band: Span, buildings: [Building], light: Rays) -> Bool {
  proved require band.from < band.to
  claim result == any spot in @left..@left + @width {
    not shadow.is_hidden(spot, @floor + band.to - 1, buildings, light)
      and any desk in @desks { light.enters(desk.view(spot, band.from, band.to)) }
  }

  for desk in @desks {
    strip = @strip_toward(desk, band, light) else continue
    if not shadow.cover(@shadows_below(band.to, buildings, light), strip) { return true }
  }

  false
}

// Returns the part of a band of glass that's between the desk and the sun. It may be empty.
fn Window.strip_toward(self, desk: Desk, band: Span, light: Rays) -> Span? {
  proved require band.from < band.to
  claim every spot: Int {
    (result is some(strip) and strip.from <= spot < strip.to)
      == (@left <= spot < @left + @width and light.enters(desk.view(spot, band.from, band.to)))
  }

  depths = Span { from: desk.distance, to: desk.distance + desk.depth }
  rises = Span { from: band.from - desk.height, to: band.to - desk.height }
  drift = try light.drift(depths, rises)
  Span {
    from: max(desk.left + drift.from, @left),
    to: min(desk.left + desk.width + drift.to, @left + @width),
  }
}
