// A curve gives a pixel's accumulated color at every depth.

import ./colors { Color, full }
import ./depths { Key }

// A curve is a list of steps. It starts out clear, and has a step's color from that step's depth
// on.
pub data Step { depth: Key, color: Color }

// Whether `back` can be the next step after `front`.
pub fn can_follow(front: Step, back: Step) -> Bool {
  front.depth < back.depth
    and front.color.opacity <= back.color.opacity
    and not front.color.is_solid()
}

// The steps are in depth order, their opacity never falls, and only the last can be solid.
pub spec fn is_curve(steps: [Step]) -> Bool {
  every i in 1..steps.size {
    steps[i - 1].depth < steps[i].depth
      and steps[i - 1].color.opacity <= steps[i].color.opacity
      and steps[i - 1].color.opacity < full
  }
}

// The color of the last step that isn't behind `depth`.
pub spec fn color_up_to(curve: [Step], depth: Int) -> Color {
  last = curve.last() else return Color {}
  if last.depth <= depth { last.color } else { color_up_to(curve[..curve.size - 1], depth) }
}

pub proof fn starts_clear(curve: [Step], depth: Int) {
  require depth < -depths.max_key

  claim color_up_to(curve, depth) == Color {}
}

// A curve has at most one step for each depth.
pub const max_steps = 2 * depths.max_key + 1

pub proof fn has_room(curve: [Step]) {
  require is_curve(curve)

  claim curve.size <= max_steps
}

// Between two steps, a curve has the color of the one in front.
pub proof fn color_between(curve: [Step], count: Int, depth: Int) {
  require is_curve(curve), 0 <= count <= curve.size
  require count == 0 or curve[count - 1].depth <= depth
  require count == curve.size or depth < curve[count].depth

  claim color_up_to(curve, depth) == if count == 0 { Color {} } else { curve[count - 1].color }

  if count < curve.size { color_between(curve[..curve.size - 1], count, depth) }
}

// The color that has accumulated up to a depth, and at it.
pub fn color_at(curve: [Step], depth: Key) -> Color {
  claim if is_curve(curve) { result == color_up_to(curve, depth) }

  count = curve.partition_point(step => step.depth <= depth)
  total(curve[..count])
}

// The color of a whole curve, flattened.
pub fn total(curve: [Step]) -> Color {
  claim result == color_up_to(curve, depths.max_key)

  curve.last()?.color else Color {}
}
