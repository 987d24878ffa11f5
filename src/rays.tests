fn seen_from(facing: Bearing, azimuth: Bearing, elevation: sun.Elevation) -> Rays? {
  toward(Direction { azimuth, elevation }, facing)
}

test "the afternoon sun is to the right of a south facade" {
  expect seen_from(180.0, 180.0, 30.0) == Rays { along: 0, out: 866_025, up: 500_000 }
  expect seen_from(180.0, 225.0, 45.0) == Rays { along: 500_000, out: 500_000, up: 707_107 }
}

test "bearings wrap around north" {
  expect seen_from(15.0, 330.0, 45.0) == Rays { along: -500_000, out: 500_000, up: 707_107 }
}

test "no rays reach the facade from behind, from the side, from overhead or at night" {
  expect seen_from(180.0, each(0.0, 89.0, 90.0, 270.0, 360.0), 30.0) is none
  expect seen_from(180.0, 180.0, each(90.0, 0.0, -10.0, -90.0)) is none
}
