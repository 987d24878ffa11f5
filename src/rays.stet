// The sun's rays on the facade. Lengths are whole millimeters. Looking out of a window, `along`
// is to the right, `out` is straight ahead and `up` is up.
part proofs/rays

import ./sun { Bearing, Direction }

// Nothing on a site is over 100 km away, which keeps the arithmetic within an Int.
pub type Offset = Int where -100_000_000 <= it <= 100_000_000
pub type Distance = Int where 0 <= it <= 100_000_000
pub type Extent = Int where 1 <= it <= 100_000_000

// The millimeters from `from` up to `to`, not including `to`.
pub data Span { from: Int, to: Int }

const unit = 1_000_000

type Component = Int where -unit <= it <= unit
type Positive = Int where 1 <= it <= unit

// The direction toward the sun, in millionths, while it's above the horizon and in front.
pub data Rays { along: Component, out: Positive, up: Positive }

// Returns none if the sun is down, or is behind the facade or level with it.
pub fn toward(direction: Direction, facing: Bearing) -> Rays? {
  turn = (direction.azimuth - facing).to_radians()
  elevation = direction.elevation.to_radians()
  Rays {
    along: millionths(elevation.cos() * turn.sin()),
    out: try Positive.of(millionths(elevation.cos() * turn.cos())),
    up: try Positive.of(millionths(elevation.sin())),
  }
}

fn millionths(ratio: F64) -> Component {
  (ratio * F64(unit)).round().to_int(-unit, unit) else panic("sines and cosines are within 1 of 0")
}

// ## What it means for a ray to meet something. Only claims use these.

// The lengths above `low` and below `high`, including fractions of a millimeter.
pub spec data Between { low: Int, high: Int }

// The inside of a box, measured from where a ray starts.
pub spec data Block { along: Between, out: Between, up: Between }

// Going toward the sun by `steps / per` times each of the rays' components.
pub spec data Trip { steps: Int, per: Int }

pub spec fn Between.holds(self, trip: Trip, component: Int) -> Bool {
  @low * trip.per < trip.steps * component < @high * trip.per
}

pub spec fn Rays.ends_in(self, trip: Trip, block: Block) -> Bool {
  trip.per > 0
    and block.along.holds(trip, @along)
    and block.out.holds(trip, @out)
    and block.up.holds(trip, @up)
}

// Whether some point of the ray is in the block.
pub spec fn Rays.enters(self, block: Block) -> Bool {
  any trip: Trip { @ends_in(trip, block) }
}

// ## Following a ray

// Follows a ray toward the sun, over the stretch where it has gone out by one of `depths` and up by
// one of `rises`. Returns how far it has gone to the right on that stretch, rounded outward, or
// none if there's no such stretch.
pub fn Rays.drift(self, depths: Span, rises: Span) -> Span? {
  proved require 0 <= depths.from < depths.to and (rises.from < rises.to or rises.to <= 0)

  // That's all that it takes to tell which blocks the ray enters.
  claim every along: Between {
    spec out = Between { low: depths.from, high: depths.to }
    spec up = Between { low: rises.from, high: rises.to }
    if along.low < along.high {
      @enters(Block { along, out, up })
        == (result is some(span) and span.from < along.high and along.low < span.to)
    }
  } by {
    spec out = Between { low: depths.from, high: depths.to }
    spec up = Between { low: rises.from, high: rises.to }
    enters_if_stretches_overlap(self, Block { along, out, up })
    ends_are_enough(self, Block { along, out, up })
  }

  if depths.from * @up >= rises.to * @out or depths.to * @up <= rises.from * @out { return none }

  // At each end of the stretch, the drift is a length times `along`, over that length's component.
  (start, start_divisor) = if depths.from * @up >= rises.from * @out {
    (depths.from, @out)
  } else {
    (rises.from, @up)
  }

  (end, end_divisor) = if depths.to * @up <= rises.to * @out {
    (depths.to, @out)
  } else {
    (rises.to, @up)
  }

  Span {
    from: min((start * @along).floor_div(start_divisor), (end * @along).floor_div(end_divisor)),
    to: max((start * @along).ceil_div(start_divisor), (end * @along).ceil_div(end_divisor)),
  }
}
