// Where an unpacked row keeps each pixel's steps.

part of rows

// Where pixel `x` starts among the steps of an unpacked row.
spec fn start_of(ends: [Size], x: Int) -> Int {
  if 0 < x <= ends.size { ends[x - 1] } else { 0 }
}

spec fn steps_at(steps: [Step], ends: [Size], x: Int) -> [Step] {
  if 0 <= x < ends.size and start_of(ends, x) <= ends[x] <= steps.size {
    steps[start_of(ends, x)..ends[x]]
  } else {
    []
  }
}

spec fn holds_curves(steps: [Step], ends: [Size]) -> Bool {
  start_of(ends, ends.size) == steps.size and every x, end in ends {
    start_of(ends, x) <= end <= steps.size and is_curve(steps_at(steps, ends, x))
  }
}
