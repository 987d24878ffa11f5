fn tilt_for(facing: Bearing, azimuth: Bearing, elevation: sun.Elevation) -> SlatAngle? {
  on_facade(Direction { azimuth, elevation }, facing)?.tilt
}

test tilt_for {
  180.0, 180.0, 30.0 => 30
  180.0, 225.0, 45.0 => 0
  15.0, 330.0, 45.0  => 0
  180.0, 180.0, 0.0  => none
}
