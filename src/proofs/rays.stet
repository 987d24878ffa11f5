// Why `Rays.drift` can tell which blocks a ray enters, without trying each point of the ray.
part of rays

// A ray is within each of a block's three pairs of sides for one stretch. This says that one such
// stretch begins before another ends, where both components are positive.
spec fn begins_before_end(
  first: Between,
  first_rate: Int,
  second: Between,
  second_rate: Int,
) -> Bool {
  first.low * second_rate < second.high * first_rate
}

spec fn overlap(a: Between, a_rate: Int, b: Between, b_rate: Int) -> Bool {
  begins_before_end(a, a_rate, b, b_rate) and begins_before_end(b, b_rate, a, a_rate)
}

spec fn Between.mirrored(self) -> Between { Between { low: -@high, high: -@low } }

spec fn Rays.stretches_overlap(self, block: Block) -> Bool {
  along = if @along < 0 { block.along.mirrored() } else { block.along }
  along.low < along.high
    and block.out.low < block.out.high
    and block.up.low < block.up.high
    and overlap(block.out, @out, block.up, @up)
    and overlap(along, @along.abs(), block.out, @out)
    and overlap(along, @along.abs(), block.up, @up)
}

proof fn shared_point(trip: Trip, a: Between, a_rate: Int, b: Between, b_rate: Int) {
  require trip.per > 0, a_rate >= 0, b_rate > 0, a.holds(trip, a_rate), b.holds(trip, b_rate)
  claim overlap(a, a_rate, b, b_rate) and a.low < a.high and b.low < b.high
}

proof fn enters_if_stretches_overlap(light: Rays, block: Block) {
  claim light.enters(block) == light.stretches_overlap(block)

  along = if light.along < 0 { block.along.mirrored() } else { block.along }
  rate = light.along.abs()

  // A point that's in the block is in each pair of stretches.
  prove every trip: Trip {
    if light.ends_in(trip, block) { light.stretches_overlap(block) }
  } by {
    shared_point(trip, block.out, light.out, block.up, light.up)
    shared_point(trip, along, rate, block.out, light.out)  // This is the second pair.
    shared_point(trip, along, rate, block.up, light.up)    // This is the third pair.
  }

  // Over a common denominator, every stretch begins and ends at a whole number. So the point that's
  // half a step past the last beginning is in all of them.
  if light.stretches_overlap(block) {
    if rate == 0 {
      first = max(block.out.low * light.up, block.up.low * light.out)
      trip = Trip { steps: 2 * first + 1, per: 2 * light.out * light.up }
      prove light.ends_in(trip, block)
    } else {
      first = max(
        max(block.out.low * light.up * rate, block.up.low * light.out * rate),
        along.low * light.out * light.up,
      )
      trip = Trip { steps: 2 * first + 1, per: 2 * light.out * light.up * rate }
      prove along.holds(trip, rate)
      prove block.out.holds(trip, light.out)
      prove block.up.holds(trip, light.up)
    }
  }
}

// Rounding outward doesn't change how a drift compares with a whole number.
proof fn rounding_is_exact(drift: Int, divisor: Int, along: Between) {
  require divisor > 0
  claim (drift.floor_div(divisor) < along.high) == (drift < along.high * divisor)
  claim (along.low < drift.ceil_div(divisor)) == (along.low * divisor < drift)
}

// The point at which a ray has gone `length` in a direction whose component is `rate`.
spec data Mark { length: Int, rate: Int }

// The further a ray goes, the further it drifts, and always to the same side.
proof fn drifts_one_way(near: Mark, far: Mark, along: Int, sides: Between) {
  require near.rate > 0, far.rate > 0, near.length * far.rate <= far.length * near.rate

  spec left = if along >= 0 { near } else { far }
  spec right = if along >= 0 { far } else { near }
  claim if right.length * along < sides.high * right.rate {
    left.length * along < sides.high * left.rate
  }

  claim if sides.low * left.rate < left.length * along {
    sides.low * right.rate < right.length * along
  }
}

// So it's enough to look at the two ends of the stretch, as `drift` does.
proof fn ends_are_enough(light: Rays, block: Block) {
  spec front = Mark { length: block.out.low, rate: light.out }
  spec back = Mark { length: block.out.high, rate: light.out }
  spec bottom = Mark { length: block.up.low, rate: light.up }
  spec top = Mark { length: block.up.high, rate: light.up }
  spec start = if front.length * light.up >= bottom.length * light.out { front } else { bottom }
  spec end = if back.length * light.up <= top.length * light.out { back } else { top }
  spec first = start.length * light.along
  spec last = end.length * light.along
  spec has_stretch = block.out.low < block.out.high
    and block.up.low < block.up.high
    and overlap(block.out, light.out, block.up, light.up)
  claim if has_stretch and block.along.low < block.along.high {
    light.stretches_overlap(block)
      == (min(first.floor_div(start.rate), last.floor_div(end.rate)) < block.along.high
        and block.along.low < max(first.ceil_div(start.rate), last.ceil_div(end.rate)))
  }

  if has_stretch {
    rounding_is_exact(first, start.rate, block.along)
    rounding_is_exact(last, end.rate, block.along)

    // The ray passes the front and the bottom by `start`, and the back and the top from `end` on.
    drifts_one_way(front, start, light.along, block.along)
    drifts_one_way(bottom, start, light.along, block.along)
    drifts_one_way(start, end, light.along, block.along)
    drifts_one_way(end, back, light.along, block.along)
    drifts_one_way(end, top, light.along, block.along)
  }
}
