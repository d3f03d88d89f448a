import ./colors { full }

fn step(depth: Key, red: Level, opacity: Opacity) -> Step {
  Step { depth, color: Color { red, opacity } }
}

test "a solid surface keeps its slope, but not across a gap" {
  var predictor = Predictor.new()
  predictor.learn([step(100, 5, full)])
  expect predictor.last_depth(is_solid: true) == 100
  predictor.learn([step(7, 5, 10), step(103, 5, full)])
  expect predictor.last_depth(is_solid: true) == 106
  predictor.learn([step(7, 5, 10)])
  expect predictor.last_depth(is_solid: false) == 7
  predictor.learn([step(200, 5, full)])
  expect predictor.last_depth(is_solid: true) == 200
}

test "a step is expected where the neighbor had about its opacity" {
  var predictor = Predictor.new(), position: Size = 0
  predictor.learn([step(1, 0, 100), step(2, 0, 200), step(3, 0, 300), step(4, 0, 400)])
  predictor.learn([])
  expect [140, 290, 310, 900].map(opacity => predictor.depth(edit position, opacity))
    == [1, 3, 4, 4]
}

test "a layer is expected to have the tint of the neighbor's smoke, and not of its wall" {
  var predictor = Predictor.new()
  predictor.learn([step(1, 500, 1000), step(2, 60_000, full)])
  expect predictor.color(Color { red: 7, opacity: 100 }, 300) == Color { red: 107, opacity: 300 }
}

test "guesses stay in range" {
  var predictor = Predictor.new()
  predictor.learn([step(-max_key, 0, full)])
  predictor.learn([step(0, max_level, 1), step(max_key, 0, full)])
  expect predictor.color(Color {}, full).red == max_level
  expect predictor.last_depth(is_solid: true) == max_key
}
