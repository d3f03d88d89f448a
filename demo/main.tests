import system { FakeStdout }

test "the scene shrinks, and the nearest ball shows clearly" {
  var stdout = FakeStdout.new()
  frame = Frame { width: 32, height: 18 }
  picture = with Console = edit stdout { pack(frame) }
  expect stdout.out.utf8_lossy().starts_with("Packed ")
  raw_size =
    20 * List.filled_by(frame.height, y => frame.render_row(y).sum(pixel => pixel.size)).sum()
  expect picture.size < raw_size / 8

  pixels = composite(picture).strip_prefix("P6 32 18 255\n") else panic("the header is wrong")
  expect pixels.size == 3 * frame.width * frame.height
  at = 3 * (11 * frame.width + 4)
  expect pixels[at + 1] > 180 and pixels[at] < 70
}
