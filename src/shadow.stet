// The shadows that nearby buildings cast on the facade.
import ./rays { Distance, Extent, Offset, Rays, Span }

// A box that stands on the ground, square to the facade and `distance` in front of it.
pub data Building { left: Offset, width: Extent, distance: Distance, depth: Extent, height: Extent }

// Returns the parts of the facade that are in shadow at this height above the ground.
pub fn shadows_at(level: Int, buildings: [Building], light: Rays) -> List<Span> {
  buildings.filter_map(building => building.shadow_at(level, light))
}

fn Building.shadow_at(self, level: Int, light: Rays) -> Span? {
  depths = Span { from: @distance, to: @distance + @depth }
  drift = try light.drift(depths, Span { from: 0, to: @height - level })
  Span { from: @left - drift.to, to: @left + @width - drift.from }
}

pub spec fn is_in_shadow(spot: Int, shadows: [Span]) -> Bool {
  any shadow in shadows { shadow.from <= spot < shadow.to }
}

// Whether the shadows between them leave no gap in `strip`.
pub fn cover(shadows: [Span], strip: Span) -> Bool {
  claim result == every spot in strip.from..strip.to { is_in_shadow(spot, shadows) }

  var edge = strip.from
  while edge < strip.to {
    next = shadows.first_where(shadow => shadow.from <= edge < shadow.to) else return false
    edge = next.to
  }

  true
}
