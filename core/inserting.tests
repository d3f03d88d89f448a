import ./colors { max_level }

test "a solid object hides what's behind it, and a clear one changes nothing" {
  front = Color { red: 100, green: 200, blue: -300, opacity: 13_107 }
  total = Color { red: 5000, green: 6000, blue: 7000, opacity: 50_000 }
  expect insert(front, total, Color { red: 1000, green: 2000, blue: 3000, opacity: full })
    == Color { red: 900, green: 1800, blue: 2100, opacity: full }
  expect insert(front, total, Color {}) == total
}

test "an object behind a solid surface can't be seen" (object: Color) {
  wall = Color { red: 1, green: 2, blue: 3, opacity: full }
  expect insert(wall, wall, object) == wall
}

test "a sum that's too bright for a Color is refused" {
  glow = each(Color { red: max_level }, Color { green: max_level }, Color { blue: -max_level })
  expect insert(glow, glow, glow) fails :too_bright
}

test "a translucent object dims only what's behind it" {
  front = Color { red: 1000, opacity: 13_107 }
  total = Color { red: 6000, green: 500, opacity: 32_770 }
  expect insert(front, total, Color { blue: 10_000, opacity: 26_214 })
    == Color { red: 4000, green: 300, blue: 8000, opacity: 45_876 }
}
