// The shadows that nearby buildings cast on the facade.
import ./rays { Between, Block, Distance, Extent, Offset, Rays, Span }

// A box that stands on the ground, square to the facade and `distance` in front of it.
pub data Building { left: Offset, width: Extent, distance: Distance, depth: Extent, height: Extent }

// A ray from somewhere in the millimeter after `spot` runs into the building if it enters this.
spec fn Building.block(self, spot: Int, level: Int) -> Block {
  Block {
    along: Between { low: @left - (spot + 1), high: @left + @width - spot },
    out: Between { low: @distance, high: @distance + @depth },
    up: Between { low: 0, high: @height - level },
  }
}

// Whether a building is between the sun and that millimeter of the facade.
pub spec fn is_hidden(spot: Int, level: Int, buildings: [Building], light: Rays) -> Bool {
  any building in buildings { light.enters(building.block(spot, level)) }
}

// Returns the parts of the facade that are in shadow at this height above the ground.
pub fn shadows_at(level: Int, buildings: [Building], light: Rays) -> List<Span> {
  claim every spot: Int {
    is_in_shadow(spot, result) == is_hidden(spot, level, buildings, light)
  }

  buildings.filter_map(building => building.shadow_at(level, light))
}

fn Building.shadow_at(self, level: Int, light: Rays) -> Span? {
  claim every spot: Int {
    (result is some(shadow) and shadow.from <= spot < shadow.to)
      == light.enters(@block(spot, level))
  }

  depths = Span { from: @distance, to: @distance + @depth }
  drift = try light.drift(depths, Span { from: 0, to: @height - level })
  Span { from: @left - drift.to, to: @left + @width - drift.from }
}

pub spec fn is_in_shadow(spot: Int, shadows: [Span]) -> Bool {
  any shadow in shadows { shadow.from <= spot < shadow.to }
}

// Whether the shadows between them leave no gap in `strip`.
pub fn cover(shadows: [Span], strip: Span) -> Bool {
  claim result == every spot in strip.from..strip.to { is_in_shadow(spot, shadows) }

  var edge = strip.from
  while edge < strip.to {
    next = shadows.first_where(shadow => shadow.from <= edge < shadow.to) else return false
    edge = next.to
  }

  true
}
