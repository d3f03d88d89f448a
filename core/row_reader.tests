import random
import ./damage { checked }
import ./fixtures { any_limits, any_pixel, gray, sealed, smoky_row }
import ./rows { Row }
import /tests/helpers { one_percent, packed }

test "a row that says it's empty is refused if it has a step" {
  var body = copy checked(each(smoky_row(), packed([[], [gray(1.0, 0.2, 0.5)]], one_percent)))
  body[0] = 3
  expect Row.unpack(sealed(body)) fails :malformed
  expect flatten_row(sealed(body), each(0.0, F32.infinity())) fails :malformed
}

test "a forged row is refused, or else holds curves" (seed: u64) {
  var rng = random.new(seed)
  good = packed(List.filled_by(3, _ => any_pixel(edit rng, max_samples: 8)), any_limits(edit rng))
  for _ in 0..20 {
    var body = copy checked(good)
    body[rng.below(body.size)] ^= u8(rng.between(1, 255))
    row = Row.unpack(sealed(body)) catch _ { continue }
    for x in 0..row.width() {
      curve = row.curve(x)
      for i in 1..curve.size { expect curves.can_follow(curve[i - 1], curve[i]) }
    }
  }
}
