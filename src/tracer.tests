// Checks automatic control against a plain ray tracer, which follows single rays in floating point
// and shares no code with it.
import random
import ./daylight { Desk, Window }
import ./position { Position }
import ./shadow { Building }
import ./sun { Direction }
import ./sunlight

// The program works in whole millimeters, so a ray this close to an edge may go either way.
const margin = 3.0

// Along the facade, out from it, and up.
type Vector = [F64; 3]

data Block { low: [Int; 3], high: [Int; 3] }
data Scene { facing: sun.Bearing, sun: Direction, window: Window, buildings: List<Building> }

// Whether a ray passes through a block that has been grown by `padding` on every side.
fn hits(start: Vector, step: Vector, block: Block, padding: Vector) -> Bool {
  var enter = 0.0, leave = F64.infinity()
  for axis in 0..3 {
    a = (F64(block.low[axis]) - padding[axis] - start[axis]) / step[axis]
    b = (F64(block.high[axis]) + padding[axis] - start[axis]) / step[axis]
    enter = max(enter, min(a, b))
    leave = min(leave, max(a, b))
  }

  enter <= leave
}

fn Scene.to_sun(self) -> Vector {
  turn = (@sun.azimuth - @facing).to_radians()
  [turn.sin(), turn.cos(), @sun.elevation.to_radians().tan()]
}

// `x` is along the facade, and `z` is above the room's floor.
fn Scene.is_lit(self, x: F64, z: F64, padding: F64) -> Bool {
  step = @to_sun()
  step[1] > 0.0 and step[2] > 0.0 and not @buildings.any(it => {
    block = Block {
      low: [it.left, it.distance, -1_000],
      high: [it.left + it.width, it.distance + it.depth, it.height],
    }

    hits([x, 0.0, F64(@window.floor) + z], step, block, [padding; 3])
  })
}

// Whether the ray that comes in at this spot lands on a desk.
fn Scene.meets_a_desk(self, x: F64, z: F64, padding: Vector) -> Bool {
  step = @to_sun()
  @window.desks.any(it => {
    block = Block {
      low: [it.left, -it.distance - it.depth, it.height],
      high: [it.left + it.width, -it.distance, it.height],
    }

    hits([x, 0.0, z], [-step[0], -step[1], -step[2]], block, padding)
  })
}

// Whether a ray that grazes one slat's outer edge comes down on the slat below. Both are 1 wide and
// 1 apart. The allowance is only for this sum's own rounding.
fn Scene.is_stopped_by_slats(self, degrees: Int) -> Bool {
  step = @to_sun()
  tilt = F64(degrees).to_radians()
  tilt.sin() + tilt.cos() * step[2] / step[1] >= 1.0 - 1e-12
}

fn Scene.blind_edge(self, percent: Int) -> F64 {
  F64(@window.sill) + F64(@window.height * percent) / 100.0
}

fn between(edit rng: random.Rng, low: Int, high: Int) -> Int { low + rng.below(high - low) }

fn random_scene(edit rng: random.Rng) -> Scene {
  left = between(edit rng, -5_000, 5_000)
  var desks = List<Desk>(), buildings = List<Building>()
  for _ in 0..between(edit rng, 1, 4) {
    desks.push(Desk {
      left: left + between(edit rng, -3_000, 3_000),
      width: between(edit rng, 600, 2_000),
      distance: between(edit rng, 0, 3_000),
      depth: between(edit rng, 500, 1_000),
      height: between(edit rng, 600, 1_200),
    })
  }

  // Narrow buildings put more of their shadows' edges on the window.
  for _ in 0..between(edit rng, 0, 9) {
    buildings.push(Building {
      left: between(edit rng, -15_000, 15_000),
      width: between(edit rng, 200, 6_000),
      distance: between(edit rng, 0, 12_000),
      depth: between(edit rng, 200, 6_000),
      height: between(edit rng, 2_000, 20_000),
    })
  }

  window = Window {
    left,
    width: between(edit rng, 500, 3_000),
    floor: between(edit rng, 0, 8_000),
    sill: between(edit rng, 0, 1_200),
    height: between(edit rng, 800, 2_500),
    room_depth: between(edit rng, 4_000, 9_000),
    desks,
  }

  facing = rng.float() * 360.0
  azimuth = (facing + 260.0 + rng.float() * 200.0) % 360.0
  Scene {
    facing,
    sun: Direction { azimuth, elevation: rng.float() * 80.0 - 5.0 },
    window,
    buildings,
  }
}

// Returns the middle of each `step`th millimeter across the window.
fn Scene.columns(self, step: Int) -> List<F64> {
  List.filled_by(@window.width / step, i => F64(@window.left + i * step) + 0.5)
}

fn Scene.check_desks_are_shaded(self, chosen: Position) {
  for percent in 0..chosen.height {
    z = @blind_edge(percent + 1)
    for x in @columns(37) {
      expect not (@meets_a_desk(x, z, [-margin, -margin, 0.0]) and @is_lit(x, z, margin))
    }
  }

  expect chosen.height == 100 or @is_stopped_by_slats(chosen.slats)
}

fn Scene.check_lowering_was_needed(self, chosen: Position) {
  top = @blind_edge(chosen.height + 1)
  rows = List.filled_by(@window.height / 100 + 2, drop => top - F64(drop))
  columns = @columns(1)
  expect rows.any(
    z => columns.any(x => @meets_a_desk(x, z, [margin; 3]) and @is_lit(x, z, -margin))
  )

  expect chosen.slats == 0 or not @is_stopped_by_slats(chosen.slats - 1)
}

fn Scene.check_reach(self, reach: Int) {
  top = @blind_edge(100)
  if reach == 0 {
    for percent in 0..=100 by 10 {
      expect not @columns(7).any(x => @is_lit(x, @blind_edge(percent), margin))
    }

    return
  }

  step = @to_sun()
  expect @columns(1).any(x => @is_lit(x, top, -margin))
  expect (F64(reach) - min(top * step[1] / step[2], F64(@window.room_depth))).abs() <= margin
}

test "automatic control agrees with a ray tracer" {
  set_time_limit(120s)
  var rng = random.new(2027), lowered = 0, in_shadow = 0, harmless = 0
  for _ in 0..3_000 {
    scene = random_scene(edit rng)
    light = sunlight.on_facade(scene.sun, scene.facing)
    chosen = scene.window.automatic_position(scene.buildings, light)
    reach = scene.window.reach(scene.buildings, light?.rays)
    scene.check_reach(reach)
    scene.check_desks_are_shaded(chosen)
    if chosen != position.open {
      scene.check_lowering_was_needed(chosen)
      lowered += 1
    } else if reach > 0 {
      harmless += 1
    } else if light is not none {
      in_shadow += 1
    }
  }

  // The scenes have to try each outcome often, or the checks above show little.
  expect min(lowered, min(in_shadow, harmless)) >= 300
}

// A sun table has round angles, which random scenes never do.
test "from every whole azimuth and elevation, the slats tilt the least that stops the sun" {
  set_time_limit(120s)
  desks: List<Desk> = [
    Desk { left: -500_000, width: 1_000_000, distance: 0, depth: 900, height: 0 },
  ]
  window = Window { left: 0, width: 900, floor: 0, sill: 0, height: 900, room_depth: 900, desks }
  for azimuth in 91..=269 {
    for elevation in 1..=89 {
      direction = Direction { azimuth: F64(azimuth), elevation: F64(elevation) }
      scene = Scene { facing: 180.0, sun: direction, window, buildings: [] }
      chosen = window.automatic_position([], sunlight.on_facade(direction, scene.facing))
      expect chosen.height < 100 and scene.is_stopped_by_slats(chosen.slats)
      expect chosen.slats == 0 or not scene.is_stopped_by_slats(chosen.slats - 1)
    }
  }
}
