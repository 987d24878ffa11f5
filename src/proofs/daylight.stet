// Why it's safe to judge many rows of glass by the sunniest one, which is at the top.
part of daylight

proof fn glare_is_in_band(
  window: Window,
  level: Int,
  bottom: Int,
  top: Int,
  buildings: [Building],
  light: Rays,
) {
  require bottom <= level < top
  claim if window.glares_at(level, buildings, light) {
    any spot in window.left..window.left + window.width {
      not shadow.is_hidden(spot, window.floor + top - 1, buildings, light)
        and any desk in window.desks { light.enters(desk.view(spot, bottom, top)) }
    }
  }

  // Buildings stand on the ground, so whatever is under a shadow is in shadow too.
  prove every spot in window.left..window.left + window.width {
    if shadow.is_hidden(spot, window.floor + top - 1, buildings, light) {
      shadow.is_hidden(spot, window.floor + level, buildings, light)
    }
  }
}

proof fn shade_has_no_glare(window: Window, buildings: [Building], sun: Rays?) {
  claim if window.is_shaded(buildings, sun) { not window.glares_under(100, buildings, sun) }

  if sun is some(light) and window.is_shaded(buildings, sun) {
    top = window.sill + window.height
    prove every level in window.sill..top { not window.glares_at(level, buildings, light) } by {
      glare_is_in_band(window, level, window.sill, top, buildings, light)
    }
  }
}
