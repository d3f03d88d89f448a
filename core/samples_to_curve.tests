import ./curves { total }
import ./fixtures { curve_of, gray }

// The depth, green and opacity of each step.
fn outline(samples: [Sample]) -> List<(F32, Int, Int)> {
  curve_of(samples).map(step => {
    (depths.depth_of(step.depth), Int(step.color.green), Int(step.color.opacity))
  })
}

test "each sample is dimmed by those in front of it" {
  curve = curve_of([
    Sample { depth: 1.0, red: 0.2, green: 0.0, blue: -0.2, alpha: 0.2 },
    Sample { depth: 2.0, red: 0.5, green: 10.0, blue: 0.0, alpha: 0.5 },
  ])

  expect curve.map(step => step.color) == [
    Color { red: 13_107, green: 0, blue: -13_107, opacity: 13_107 },
    Color { red: 39_321, green: 524_280, blue: -13_107, opacity: 39_321 },
  ]
}

test "samples are sorted, and ties share a step in the order given" {
  expect outline([gray(2.0, 0.0, 0.0), gray(0.0, 0.0, 0.8), gray(-0.0, 1.0, 0.0)])
    == [(0.0, 13_107, 52_428), (2.0, 13_107, 52_428)]
}

test "a solid sample hides what follows it, even at the same depth" {
  expect outline([gray(1.0, 0.2, 1.0), gray(1.0, 9.0, 0.5), gray(2.0, 1.0, 1.0)])
    == [(1.0, 13_107, full)]
}

test "smoke never turns solid, even when no float can hold the light that's left" {
  curve = curve_of(List.filled_by(400, i => gray(F32(i), 0.5, 0.99)) + [gray(500.0, 1.0, 1.0)])
  expect curve.size == 401 and curve[399].color.opacity == full - 1 and total(curve).is_solid()
}

test "faint samples add up, though each would round to nothing" {
  expect total(curve_of(List.filled_by(1000, i => gray(F32(i), 0.000001, 0.0)))).red == 66
}

test "a bad sample is named, even if it's hidden" {
  wall = gray(1.0, 0.5, 1.0)
  nan = F32.nan()
  expect curve_of([wall, gray(nan, 0.5, 0.5)]) fails :bad_depth(1)
  expect curve_of([wall, gray(2.0, 0.5, each(-0.1, 1.1, nan))]) fails :bad_alpha(1)
  bad = each(nan, F32.infinity(), -F32.infinity())
  expect curve_of([Sample { ..wall, red: bad }]) fails :bad_color(0)
  expect curve_of([Sample { ..wall, green: bad }]) fails :bad_color(0)
  expect curve_of([Sample { ..wall, blue: bad }]) fails :bad_color(0)
}

test "a color may add up to a million times white" {
  expect total(curve_of([gray(1.0, 1e6, 0.5)])).blue == 65_535_000_000
  expect curve_of([gray(1.0, 1e6, 0.5), gray(2.0, 1e6, 0.5)]) fails :too_bright
  expect curve_of([gray(1.0, -F32.max_value(), 0.5)]) fails :too_bright
}

test "a refusal says what was wrong, and with which sample" {
  expect "{BadPixel.bad_depth(3)}" == "the depth of sample 3 isn't a number"
  expect "{BadPixel.bad_alpha(4)}" == "the alpha of sample 4 isn't between 0 and 1"
  expect "{BadPixel.bad_color(5)}" == "the color of sample 5 isn't finite"
}

expect curve_of([]).is_empty()
