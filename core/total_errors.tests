import random
import ./fixtures { any_limits }
import /tests/helpers { zero_limits }

fn summary(color: Int, opacity: Int, brightness: Brightness) -> RowSummary {
  RowSummary { total_error: Limits { color, opacity }, brightness }
}

test "brightness counts steps up and down, in the channel that moves most" {
  curve = [
    Step { depth: 1, color: Color { red: 50, green: -20, blue: 30 } },
    Step { depth: 2, color: Color { red: 60, green: 20, blue: 5 } },
    Step { depth: 3, color: Color { red: 60, green: 10, blue: 5, opacity: 999 } },
  ]
  expect brightness_of(curve) == 70 and brightness_of(curve[..1]) == 50 and brightness_of([]) == 0
}

test "a row alone gains just the new limits" {
  expect after_merging([summary(655, 257, 1 << 80)], Limits { color: 3276, opacity: 3276 })
    == Limits { color: 3931, opacity: 3533 }
}

test "one row's opacity error counts as far as the other rows are bright" {
  expect after_merging([summary(10, 99, 2 * full), summary(20, 9, 30 * full)], Limits {
    color: 5,
    opacity: 7,
  }) == Limits { color: 5 + 30 + 3 + 2 * 10 + 30 * 100, opacity: 7 + 108 + 3 }
}

test "the opacity's error stops at 65535" {
  summaries = List.filled(each(1, 2), summary(0, 40_000, 0))
  expect after_merging(summaries, Limits { color: 0, opacity: 40_000 })?.opacity == full
}

test "the color's error may reach 2^36, but not pass it" {
  expect after_merging([summary(max_level, 0, 0)], zero_limits)?.color == max_level
  expect after_merging([summary(max_level, 0, 0)], Limits { color: 1, opacity: 0 }) is none
  expect after_merging([summary(max_level - 3, 0, 0), summary(0, 0, 0)], zero_limits)?.color
    == max_level
  expect after_merging([summary(max_level - 3, 0, 0), summary(0, 0, 1)], zero_limits) is none
  expect after_merging(List.filled(3, summary(0, full, 1 << each(60, 110, 126))), zero_limits)
    is none
}

test "the total errors of several rows are those of the formula in NOTES.md" (seed: u64) {
  var rng = random.new(seed)
  limits = any_limits(edit rng)
  summaries = List.filled_by(rng.between(2, 6), _ => {
    RowSummary { total_error: any_limits(edit rng), brightness: rng.below(1 << rng.below(34)) }
  })

  var color = limits.color + 1, opacity = limits.opacity + 1, pairs = 0
  for i, first in summaries {
    color += first.total_error.color + 1
    opacity += first.total_error.opacity + 1
    for j, second in summaries {
      if i != j {
        pairs += Int(first.brightness) * (second.total_error.opacity + 1)
      }
    }
  }

  color += pairs.ceil_div(full)
  if after_merging(summaries, limits) is some(found) {
    expect found.color == color and found.opacity == min(opacity, full)
  } else {
    expect color > max_level
  }
}
