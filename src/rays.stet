// Sunlight as the facade sees it. Lengths are whole millimeters. Looking out of a window, `along`
// is to the right, `out` is straight ahead and `up` is up.
import ./sun { Bearing, Direction }

// Nothing on a site is over 100 km away, which keeps the arithmetic within an Int.
pub type Offset = Int where -100_000_000 <= it <= 100_000_000
pub type Distance = Int where 0 <= it <= 100_000_000
pub type Extent = Int where 1 <= it <= 100_000_000

// The millimeters from `from` up to `to`, not including `to`.
pub data Span { from: Int, to: Int }

const unit = 1_000_000

type Component = Int where -unit <= it <= unit
type Positive = Int where 1 <= it <= unit

// The direction toward the sun, in millionths, while it's above the horizon and in front.
pub data Rays { along: Component, out: Positive, up: Positive }

// Returns none if the sun is down, or is behind the facade or level with it.
pub fn toward(direction: Direction, facing: Bearing) -> Rays? {
  turn = (direction.azimuth - facing).to_radians()
  elevation = direction.elevation.to_radians()
  Rays {
    along: millionths(elevation.cos() * turn.sin()),
    out: try Positive.of(millionths(elevation.cos() * turn.cos())),
    up: try Positive.of(millionths(elevation.sin())),
  }
}

fn millionths(ratio: F64) -> Component {
  (ratio * F64(unit)).round().to_int(-unit, unit) else panic("sines and cosines are within 1 of 0")
}

// Follows a ray toward the sun, over the stretch where it has gone out by one of `depths` and up by
// one of `rises`. Returns how far it has gone to the right on that stretch, rounded outward, or
// none if there's no such stretch.
pub fn Rays.drift(self, depths: Span, rises: Span) -> Span? {
  if depths.from * @up >= rises.to * @out or depths.to * @up <= rises.from * @out { return none }

  // At each end of the stretch, the drift is a length times `along`, over that length's component.
  (start, start_divisor) = if depths.from * @up >= rises.from * @out {
    (depths.from, @out)
  } else {
    (rises.from, @up)
  }

  (end, end_divisor) = if depths.to * @up <= rises.to * @out {
    (depths.to, @out)
  } else {
    (rises.to, @up)
  }

  Span {
    from: min((start * @along).floor_div(start_divisor), (end * @along).floor_div(end_divisor)),
    to: max((start * @along).ceil_div(start_divisor), (end * @along).ceil_div(end_divisor)),
  }
}
