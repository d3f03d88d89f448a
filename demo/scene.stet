// Stands in for a renderer. The scene is a bank of smoke and a ball of fur, in front of a wall.

import deepthin { Sample }
import random

const smoke_slices = 48

// A point on the screen, whose center is (0, 0) and whose top is at y = 1.
pub data Point { x: F64, y: F64 }

pub data Frame { width: Size, height: Size }

pub fn Frame.point(self, column: Int, row: Int) -> Point {
  Point {
    x: F64(2 * column + 1 - @width) / F64(@height),
    y: F64(@height - 2 * row - 1) / F64(@height),
  }
}

// Returns each pixel's samples, from front to back.
pub fn Frame.render_row(self, row: Int) -> List<List<Sample>> {
  var rng = random.stream(1, row)
  List.filled_by(@width, column => {
    point = @point(column, row)
    var samples = List<Sample>()
    add_smoke(edit samples, point, edit rng)
    add_fur(edit samples, point, edit rng)
    add_wall(edit samples, point)
    samples.sort_by(sample => sample.depth)
    samples
  })
}

// Each ray starts at a random offset, as a renderer's do, so no two pixels share their depths.
fn add_smoke(edit samples: List<Sample>, point: Point, edit rng: random.Rng) {
  jitter = rng.float()
  for slice in 0..smoke_slices {
    depth = 3.0 + 6.0 * (F64(slice) + jitter) / F64(smoke_slices)
    swirl = (3.0 * point.x + 1.7 * depth + 2.0 * (4.0 * point.y + depth).sin()).sin()
    height = point.y + 0.35 - 0.3 * swirl
    alpha = 0.035 * (1.1 + swirl) * (-2.5 * height * height).exp()
    light = 0.55 + 0.5 * height + 0.2 * swirl
    if alpha > 0.0005 {
      samples.push(layer(depth, 0.9 * light, 0.93 * light, light, alpha))
    }
  }
}

fn add_fur(edit samples: List<Sample>, point: Point, edit rng: random.Rng) {
  x = (point.x + 0.75) / 0.6
  y = (point.y - 0.1) / 0.6
  thickness = 1.0 - x * x - y * y
  if thickness <= 0.0 { return }

  tuft = (40.0 * y.atan2(x) + 6.0 * thickness).sin()
  for _ in 0..(thickness * (32.0 + 10.0 * tuft)).to_int_clamped() {
    inward = rng.float()
    light = (0.75 + 0.3 * (y - x) + 0.1 * tuft) * (1.0 - 0.6 * inward)
    depth = 4.4 - (0.6 - 0.3 * inward) * thickness.sqrt()
    samples.push(layer(depth, light, 0.55 * light, 0.2 * light, 0.3 * rng.float()))
  }
}

fn add_wall(edit samples: List<Sample>, point: Point) {
  light = 0.1 + 0.06 * point.y
  samples.push(layer(12.0 / (1.0 - 0.1 * point.x), 0.5 * light, 0.8 * light, 1.6 * light, 1.0))
}

fn layer(depth: F64, red: F64, green: F64, blue: F64, alpha: F64) -> Sample {
  Sample {
    depth: F32(depth),
    red: F32(red * alpha),
    green: F32(green * alpha),
    blue: F32(blue * alpha),
    alpha: F32(alpha),
  }
}
