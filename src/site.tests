import ./position

const small_site = `
  {
    "facing": 180,
    "windows": {
      "g-1": {
        "left": 0, "width": 900, "floor": 0, "sill": 800, "height": 1200, "room_depth": 4000,
        "desks": [{"left": 0, "width": 1600, "distance": 3200, "depth": 800, "height": 750}]
      }
    },
    "sun": {"01-01": {"00:00": {"azimuth": 180, "elevation": 45}}}
  }
  `

test "a site is refused if it makes no sense" {
  expect json.decode_strict<Site>(small_site).reach("g-1", Moment.epoch()) == 2_000
  for (right, wrong) in [
    ("g-1", "*"),
    ("g-1", "g 1"),
    ("900", "0"),
    ("900", "100000001"),
    ("3200", "3201"),
    ("3200", "-1"),
    ("desks", "desk"),
  ] {
    expect json.decode_strict<Site>(small_site.replace(right, wrong)) fails json.Error { .. }
  }
}

test "the geometry copes with any sizes that a site file can give" (
  window: Window,
  buildings: List<Building>,
  direction: sun.Direction,
  facing: sun.Bearing,
) {
  light = sunlight.on_facade(direction, facing)
  expect window.reach(buildings, light?.rays) > 0
    or window.automatic_position(buildings, light) == position.open
}
