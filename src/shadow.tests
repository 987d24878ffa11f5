const tower = Building { left: 0, width: 10_000, distance: 20_000, depth: 5_000, height: 30_000 }

// Both rise by a meter for each meter out.
const head_on = Rays { along: 0, out: 1, up: 1 }
const from_the_right = Rays { along: 1, out: 1, up: 1 }

test "a shadow reaches as high as the ray that clears the roof" {
  expect shadows_at(9_999, [tower], head_on) == [Span { from: 0, to: 10_000 }]
  expect shadows_at(each(10_000, 30_000, 40_000), [tower], head_on).is_empty()
}

test "a slanting shadow is widened by the building's side, less so near its top" {
  expect shadows_at(0, [tower], from_the_right) == [Span { from: -25_000, to: -10_000 }]
  expect shadows_at(8_000, [tower], from_the_right) == [Span { from: -22_000, to: -10_000 }]
}

test "two shadows can cover what neither does alone" {
  strip = Span { from: 0, to: 100 }
  expect cover([Span { from: 50, to: 100 }, Span { from: -5, to: 50 }], strip)
  expect not cover([Span { from: 51, to: 100 }, Span { from: -5, to: 50 }], strip)
  expect not cover([], strip)
}
