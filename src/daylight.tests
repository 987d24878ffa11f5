import ./sun { Direction }

// The glass is from 1 m to 3 m above the floor, and the desk is 1.5 m to 2.3 m back from it.
const desk = Desk { left: 200, width: 1_600, distance: 1_500, depth: 800, height: 750 }

const office = Window {
  left: 0,
  width: 2_000,
  floor: 10_000,
  sill: 1_000,
  height: 2_000,
  room_depth: 6_000,
  desks: [desk],
}

// The facade faces south.
fn sun_at(azimuth: sun.Bearing, elevation: sun.Elevation) -> Sunlight? {
  sunlight.on_facade(Direction { azimuth, elevation }, 180.0)
}

fn across_the_street(left: Offset, width: Extent, height: Extent) -> Building {
  Building { left, width, distance: 20_000, depth: 10_000, height }
}

test "a lower sun reaches further in, as far as the back wall" {
  expect office.reach([], sun_at(180.0, 45.0)?.rays) == 3_000
  expect office.reach([], sun_at(180.0, 30.0)?.rays) == 5_197
  expect office.reach([], sun_at(240.0, 45.0)?.rays) == 1_500
  expect office.reach([], sun_at(180.0, 10.0)?.rays) == 6_000
}

test "the blind comes down to the ray that meets the desk's nearer edge" {
  // That ray crosses the glass 750 + 1,500 * tan(elevation) above the floor.
  expect office.automatic_position([], sun_at(180.0, 45.0)) == Position { height: 62, slats: 0 }
  expect office.automatic_position([], sun_at(180.0, 29.75)) == Position { height: 30, slats: 31 }
  expect office.automatic_position([], sun_at(180.0, 7.25)) == Position { height: 0, slats: 76 }
}

test "the slats tilt no further than it takes, when that's a whole degree" {
  expect office.automatic_position([], sun_at(180.0, 25.0)).slats == 40
}

// Sun from the front reaches a desk in this room from just above the horizon to past 70 degrees.
const atrium = Window {
  ..office,
  sill: 750,
  height: 10_000,
  desks: [Desk { ..desk, left: -50_000, width: 100_000 }],
}

// The elevations are in millionths of a degree, on every half degree and just either side of it.
test "with the sun straight in front, the tilt is 90 less twice its elevation, rounded up" {
  (azimuth, facing) = each((180.0, 180.0), (360.0, 0.0), (0.0, 360.0), (97.3, 97.3))
  for halves in 1..=140 {
    for millionths in [-1, 0, 1].map(offset => halves * 500_000 + offset) {
      light = sunlight.on_facade(Direction { azimuth, elevation: F64(millionths) / 1e6 }, facing)
      expect atrium.automatic_position([], light).slats
        == max((90_000_000 - 2 * millionths).ceil_div(1_000_000), 0)
    }
  }
}

test "sun that falls short of the desk, beside it or over it is let in" {
  light = each(sun_at(180.0, 60.0), sun_at(240.0, 20.0), sun_at(180.0, 5.0))
  expect office.reach([], light?.rays) > 0
  expect office.automatic_position([], light) == position.open
}

test "a shaded window is left open" {
  light = sun_at(180.0, 45.0)
  one = [across_the_street(0, 2_000, 33_000)]
  two = [across_the_street(-9_000, 10_000, 40_000), across_the_street(1_000, 10_000, 50_000)]
  expect office.automatic_position(one, light) == position.open
    and office.reach(one, light?.rays) == 0
  expect office.automatic_position(two, light) == position.open
    and office.reach(two, light?.rays) == 0
  expect office.automatic_position([], none) == position.open and office.reach([], none) == 0
}

test "sun through a narrow gap between buildings still counts" {
  gap = [across_the_street(-9_000, 10_000, 40_000), across_the_street(1_010, 10_000, 50_000)]
  expect office.automatic_position(gap, sun_at(180.0, 45.0)).height == 62
}

test "a partly shaded window is covered only where the sun still comes through" {
  light = sun_at(180.0, 45.0)
  expect office.automatic_position([across_the_street(0, 2_000, 32_600)], light).height == 80
  expect office.automatic_position([across_the_street(100, 1_800, 40_000)], light) == position.open
}

test "a blind stays up if a shadow only just covers the desk" {
  // The ray to this desk's far edge crosses the glass 2,550 above the floor, in the 78th percent.
  shallow = Window { ..office, desks: [Desk { ..desk, depth: 300 }] }
  light = sun_at(180.0, 45.0)
  expect shallow.automatic_position([across_the_street(0, 2_000, 32_549)], light).height == 77
  expect shallow.automatic_position([across_the_street(0, 2_000, each(32_550, 32_559))], light)
    == position.open
}
