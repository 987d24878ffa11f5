// What the sun means for a facade: where its rays go, and how far the slats tilt to stop them.
import ./position { SlatAngle }
import ./rays { Rays }
import ./sun { Bearing, Direction }

// `tilt` is worked out from the sun's own degrees, since the rays are too coarse to give it.
pub data Sunlight { rays: Rays, tilt: SlatAngle }

// Returns none if no rays reach the facade.
pub fn on_facade(direction: Direction, facing: Bearing) -> Sunlight? {
  Sunlight {
    rays: try rays.toward(direction, facing),
    tilt: least_tilt(profile_angle(direction, facing)),
  }
}

// How high the sun looks from the side of the window, in degrees.
fn profile_angle(direction: Direction, facing: Bearing) -> F64 {
  turn = (direction.azimuth - facing).to_radians()

  // Going through a tangent and back could take a whole degree to just under it.
  if turn.cos() == 1.0 { return direction.elevation }
  direction.elevation.to_radians().tan().atan2(turn.cos()).to_degrees()
}

// The least tilt at which each slat's shadow reaches the next, if they're as wide as they are far
// apart.
fn least_tilt(profile: F64) -> SlatAngle {
  if profile >= 45.0 { return 0 }
  (90.0 - (2.0 * profile).floor()).to_int(0, 90) else panic("the sun is above the horizon")
}
