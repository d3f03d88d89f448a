import crc
import random
import ./colors { Limits, full, max_level }
import ./depths { max_key }
import ./fixtures { any_limits, any_pixel, curve_of }

const exact = Grid { color_shift: 0, opacity_shift: 0 }

fn encoded(pixels: [List<Step>], grid: Grid) -> List<u8> {
  var coder = PixelCoder.new(grid), bits = Writer.new()
  for steps in pixels { coder.put(edit bits, steps) }
  bits.finish()
}

fn read_back(bytes: [u8], width: Size, grid: Grid) -> List<List<Step>> {
  var coder = PixelCoder.new(grid), bits = low_bits.reader(bytes)
  List.filled_by(width, _ => {
    var steps = List<Step>()
    coder.get(edit bits, edit steps)
    steps
  })
}

test "thinned pixels read back exactly" (seed: u64) {
  var rng = random.new(seed)
  limits = any_limits(edit rng)
  pixels = List.filled_by(8, _ => {
    var kept = List<Step>()
    thinning.thin(curve_of(any_pixel(edit rng)), limits, edit kept)
    kept
  })

  grid = thinning.grid_for(limits)
  expect read_back(encoded(pixels, grid), pixels.size, grid) == pixels
}

fn extreme(depth: Key, sign: Int, opacity: Opacity) -> Step {
  level = sign * max_level
  Step { depth, color: Color { red: level, green: -level, blue: level, opacity } }
}

test "the wildest swings read back" {
  grid = thinning.grid_for(Limits { color: each(0, 100, max_level), opacity: 0 })
  pixels: List<List<Step>> = [
    [extreme(-max_key, 1, full)],
    [extreme(-max_key, 1, 1), extreme(max_key, -1, full)],
    [extreme(-max_key, -1, full - 1), extreme(0, 1, full - 1), extreme(max_key, 1, full)],
    [extreme(-max_key, -1, full)],
  ]

  expect read_back(encoded(pixels, grid), pixels.size, grid) == pixels
}

test "an empty pixel takes a bit, and one on a sloping wall takes six" {
  expect encoded(List.filled(800, List<Step>()), exact).size == 100
  wall: List<List<Step>> = List.filled_by(800, x => [extreme(1_000_000 + 777 * x, 0, full)])
  expect encoded(wall, exact).size < 640
}

test "steps that aren't a curve are refused" {
  front = extreme(5, 0, 10)
  back = each(extreme(5, 0, 20), extreme(4, 0, 20), extreme(6, 0, 9))
  expect read_back(encoded([[front, back]], exact), 1, exact) fails BadNumber {}
  behind_wall = encoded([[extreme(1, 0, full), extreme(2, 0, full)]], exact)
  expect read_back(behind_wall, 1, exact) fails BadNumber {}
}

// Returns steps on the grid, with small or huge jumps between them. The test below needs them to
// stay the same, so they don't come from the shared fixtures or from `thin`.
fn fixed_steps(edit rng: random.Rng, grid: Grid) -> List<Step> {
  units = min(1 << rng.below(37), max_level >> grid.color_shift)
  stride = 1 << rng.below(28)
  blocking = min(1 << rng.below(14), 8000 >> grid.opacity_shift)
  var steps = List<Step>(), depth = rng.between(-stride, stride), opacity = 0
  for _ in 0..rng.below(8) {
    depth += rng.between(1, stride)
    opacity += rng.between(0, blocking) << grid.opacity_shift
    red = rng.between(-units, units) << grid.color_shift
    green = rng.between(-units, units) << grid.color_shift
    blue = rng.between(-units, units) << grid.color_shift
    steps.push(Step { depth, color: Color { red, green, blue, opacity } })
  }

  if rng.chance(0.5) {
    steps.push(Step { depth: depth + 1, color: Color { red: 7, opacity: full } })
  }

  steps
}

// The writer and the reader share their grids, guesses and codes. So a change to one of those keeps
// every proof true, but leaves saved pictures unreadable. It needs a new version of the format.
test "pixels have the same bits as ever, on every grid" {
  var rng = random.new(1), checksum = u32(0)
  for width in 0..=36 {
    for color in [(1 << width) - 1, 1 << width] {
      grid = thinning.grid_for(Limits { color, opacity: min(color, full) })
      pixels = List.filled_by(60, _ => fixed_steps(edit rng, grid))
      bytes = encoded(pixels, grid)
      expect read_back(bytes, pixels.size, grid) == pixels
      checksum = crc.crc32c(checksum, bytes)
    }
  }

  expect checksum == 958_353_053
}
