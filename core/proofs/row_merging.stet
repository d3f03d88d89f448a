// Why thinning a merged curve keeps the rules of a merged pixel.

part of row_merging

proof fn thinning_stands_for_merge(
  kept: [Step],
  curve: [Step],
  elements: [[Step]],
  limits: Limits,
) {
  require is_curve(curve), curve_merging.is_at_depths_of_elements(curve, elements)
  require every depth: Int { merged_color(elements, depth) == color_up_to(curve, depth) }
  require thinning.is_thinning_of(kept, curve, limits)
  require every step in kept {
    any original in curve { step.depth == original.depth }
  }

  require every other: List<Step> {
    if thinning.is_thinning_of(other, curve, limits) { kept.size <= other.size }
  }

  claim stand_for_merge(kept, elements, limits)

  prove follow_merge(kept, elements, limits) by { thinning_keeps_surface(kept, curve) }
  prove every other: List<Step> {
    if follow_merge(other, elements, limits) { thinning.is_thinning_of(other, curve, limits) }
  } by {
    thinning_keeps_surface(other, curve)
  }
}

// Two curves with the same total are solid at the same depths just if a solid step ends both.
proof fn thinning_keeps_surface(kept: [Step], curve: [Step]) {
  require is_curve(kept), is_curve(curve), color_up_to(kept, max_key) == color_up_to(curve, max_key)

  claim (color_up_to(curve, max_key).opacity != full or kept.last() == curve.last())
    == every depth: Int {
      (color_up_to(kept, depth).opacity == full) == (color_up_to(curve, depth).opacity == full)
    }

  if kept.last() is some(a) and curve.last() is some(b) and b.color.opacity == full {
    spec nearer = min(a.depth, b.depth)
    prove (a == b)
      == ((color_up_to(kept, nearer).opacity == full)
        == (color_up_to(curve, nearer).opacity == full))
  }
}
