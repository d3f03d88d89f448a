import random
import ./colors { Limits, full, max_level }
import ./depths { max_key }
import ./fixtures { any_limits, any_pixel, curve_of }

const exact = Grid { color_shift: 0, opacity_shift: 0 }

fn encoded(pixels: [List<Step>], grid: Grid) -> List<u8> {
  var coder = PixelCoder.new(grid), bits = Writer.new()
  for steps in pixels { coder.put(edit bits, steps) }
  bits.finish()
}

fn read_back(bytes: [u8], width: Size, grid: Grid) -> List<List<Step>> {
  var coder = PixelCoder.new(grid), bits = low_bits.reader(bytes)
  List.filled_by(width, _ => {
    var steps = List<Step>()
    coder.get(edit bits, edit steps)
    steps
  })
}

test "thinned pixels read back exactly" (seed: u64) {
  var rng = random.new(seed)
  limits = any_limits(edit rng)
  pixels = List.filled_by(8, _ => {
    var kept = List<Step>()
    thinning.thin(curve_of(any_pixel(edit rng)), limits, edit kept)
    kept
  })

  grid = thinning.grid_for(limits)
  expect read_back(encoded(pixels, grid), pixels.size, grid) == pixels
}

fn extreme(depth: Key, sign: Int, opacity: Opacity) -> Step {
  level = sign * max_level
  Step { depth, color: Color { red: level, green: -level, blue: level, opacity } }
}

test "the wildest swings read back" {
  grid = thinning.grid_for(Limits { color: each(0, 100, max_level), opacity: 0 })
  pixels: List<List<Step>> = [
    [extreme(-max_key, 1, full)],
    [extreme(-max_key, 1, 1), extreme(max_key, -1, full)],
    [extreme(-max_key, -1, full - 1), extreme(0, 1, full - 1), extreme(max_key, 1, full)],
    [extreme(-max_key, -1, full)],
  ]

  expect read_back(encoded(pixels, grid), pixels.size, grid) == pixels
}

test "an empty pixel takes a bit, and one on a sloping wall takes six" {
  expect encoded(List.filled(800, List<Step>()), exact).size == 100
  wall: List<List<Step>> = List.filled_by(800, x => [extreme(1_000_000 + 777 * x, 0, full)])
  expect encoded(wall, exact).size < 640
}

test "steps that aren't a curve are refused" {
  front = extreme(5, 0, 10)
  back = each(extreme(5, 0, 20), extreme(4, 0, 20), extreme(6, 0, 9))
  expect read_back(encoded([[front, back]], exact), 1, exact) fails BadNumber {}
  behind_wall = encoded([[extreme(1, 0, full), extreme(2, 0, full)]], exact)
  expect read_back(behind_wall, 1, exact) fails BadNumber {}
}
