import big { Integer }
import random
import ./colors { max_level }
import ./fixtures { any_pixel, curve_of }

fn merged(elements: [List<Step>]) -> List<Step> {
  var curve = List<Step>()
  merge_curves(elements.map(element => element[..]), edit curve)
  curve
}

fn step(depth: Key, red: Level, opacity: Int) -> Step {
  Step { depth, color: Color { red, opacity } }
}

// The merged color as README.md defines it, in exact fractions. It takes all the steps in order,
// and works out each one's dimming afresh.
fn plainly_merged(elements: [List<Step>]) -> List<Step> {
  var steps = List<(Int, Step)>()
  for i, curve in elements { steps.extend(curve.map(each_step => (Int(i), each_step))) }
  steps.sort_by(((_, each_step)) => each_step.depth)

  scale = Integer.from_int(65_535).pow(elements.size - 1)
  var reached = List.filled(elements.size, Color {}), curve = List<Step>()
  var red = Integer.from_int(0), green = Integer.from_int(0), blue = Integer.from_int(0)
  for (i, Step { depth, color }) in steps {
    dimming = product_passed(reached[..i] + reached[i + 1..])
    red = red.add(dimming.mul_int(color.red - reached[i].red))
    green = green.add(dimming.mul_int(color.green - reached[i].green))
    blue = blue.add(dimming.mul_int(color.blue - reached[i].blue))
    reached[i] = color

    opacity = min(65_535 - rounded(product_passed(reached), scale), max(color.opacity, 65_534))
    if curve.last()?.depth == depth { _ = curve.pop() }
    curve.push(Step {
      depth,
      color: Color {
        red: rounded(red, scale),
        green: rounded(green, scale),
        blue: rounded(blue, scale),
        opacity,
      },
    })

    if opacity == 65_535 { break }
  }

  curve
}

fn product_passed(layers: [Color]) -> Integer {
  var product = Integer.from_int(1)
  for layer in layers { product = product.mul_int(65_535 - layer.opacity) }
  product
}

fn rounded(amount: Integer, scale: Integer) -> Int {
  amount.div_rounded(scale, :half_even)?.to_int() else panic("test colors fit an Int")
}

test "the merged curve is the one that exact fractions give" (seed: u64) {
  var rng = random.new(seed)
  elements = List.filled_by(rng.between(1, 9), _ => curve_of(any_pixel(edit rng, max_samples: 10)))
  expect merged(elements) == plainly_merged(elements)
}

test "one curve stays as it is, and clear ones change nothing" (seed: u64) {
  var rng = random.new(seed)
  curve = curve_of(any_pixel(edit rng))
  expect merged([curve]) == curve and merged([[], curve, []]) == curve
}

test "a very bright color that's next to a tie is still rounded to the nearest unit" {
  // Behind two layers that each pass 1/65535, these fall 1e-10 short of a half, and 1e-10 past it.
  smoke = [step(1, 0, full - 1)]
  glow = [step(0, max_level - 1, 0)]
  halfway = full * full / 2
  expect total(merged([glow, smoke, smoke, [step(2, halfway, 0)]])).red == max_level - 1
  expect total(merged([glow, smoke, smoke, [step(2, halfway + 1, 0)]])).red == max_level
}

test "a color is refused if it's too bright at any depth" {
  sign = each(1, -1)
  flash = [step(1, sign * max_level, 0), step(3, 0, 0)]
  expect merged([flash, [step(2, sign, 0)]]) fails :too_bright
  expect merged([flash, [step(3, sign, 0)]]) == [flash[0], step(3, sign, 0)]
}

test "light that cancels at one depth, or is behind a wall, isn't too bright" {
  bright = [step(2, max_level, 0)]
  expect merged([bright, bright, [step(2, -max_level, 0)]]) == bright
  expect merged([[step(2, 5, full)], bright, bright]) == [step(2, 5, full)]
}

test "no amount of smoke turns solid, and a wall behind it keeps its depth" {
  smoke = List<List<Step>>.filled(40, [step(-depths.max_key, 0, full - 1)])
  expect merged(smoke + [[step(depths.max_key, full, full)]])
    == [step(-depths.max_key, 0, full - 1), step(depths.max_key, 0, full)]
}
