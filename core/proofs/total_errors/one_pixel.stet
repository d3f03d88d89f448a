// Why a merged pixel is within its total error of all its renders, composited together.
//
// The elements are joined one at a time. For two groups of them, a group's light reaches the eye
// through what the other lets through. An error in that counts as far as the group's color moves.
// An error in the group's own color counts just once, however often it changes, because the other's
// true light only falls.

part of proved

import ../../curves { is_curve }
import ../../merged_colors { added_at, added_up_to, let_through, passed, rise }
import ../../renders { denominator, emitted_at, light_left }
import ../../total_errors {
  RowSummary, brightnesses, color_errors, dimming_errors, opacity_errors, swing,
}

// The element stands for these samples as well as its row says. A total error is measured from a
// rounded color, so it may be 1 further from the exact one.
spec fn is_described_by(curve: [Step], samples: [ExactSample], summary: RowSummary) -> Bool {
  is_curve(curve)
    and is_near(curve, samples, summary.total_error.color + 1, summary.total_error.opacity + 1)
    and every channel: Channel { swing(curve, channel) <= summary.brightness }
}

spec fn are_described_by(
  elements: [[Step]],
  renders: [[ExactSample]],
  summaries: [RowSummary],
) -> Bool {
  renders.size == elements.size
    and summaries.size == elements.size
    and every i, curve in elements { is_described_by(curve, renders[i], summaries[i]) }
}

// `steps` are within `limits` of the merged color at every depth.
spec fn is_thinned_merge(steps: [Step], elements: [[Step]], limits: Limits) -> Bool {
  every depth: Key {
    merged_color(elements, depth) is some(color)
      and thinning.is_close(color_up_to(steps, depth), color, limits)
  }
}

// Several elements are merged within their total error, with no allowance for rounding.
proof fn merge_is_near_renders(
  steps: [Step],
  elements: [[Step]],
  renders: [[ExactSample]],
  summaries: [RowSummary],
  limits: Limits,
  error: Limits,
) {
  require elements.size > 1, are_described_by(elements, renders, summaries)
  require is_thinned_merge(steps, elements, limits),
    total_errors.is_total_error(error, summaries, limits)

  claim is_near(steps, together(renders), error.color, error.opacity)

  spec samples = together(renders)
  prove every depth: Key {
    is_near_at(color_up_to(steps, depth), samples, depth, error.color, error.opacity)
  } by {
    spec color = merged_color(elements, depth) else Color {}
    merged_color_is_near(color, elements, renders, summaries, depth)
    thinning_adds_limits(
      color_up_to(steps, depth),
      color,
      samples,
      depth,
      limits,
      error.color - limits.color,
      opacity_errors(summaries) + summaries.size + 1,
    )
  }
}

// An element that's thinned again moves by no more than the new limits.
proof fn thinning_again_adds_limits(
  steps: [Step],
  curve: [Step],
  samples: [ExactSample],
  limits: Limits,
  color_error: Int,
  opacity_error: Int,
) {
  require is_thinned_merge(steps, [curve], limits),
    is_near(curve, samples, color_error, opacity_error)

  claim is_near(
    steps,
    samples,
    color_error + limits.color,
    min(opacity_error + limits.opacity, full),
  )

  prove every depth: Key {
    is_near_at(
      color_up_to(steps, depth),
      samples,
      depth,
      color_error + limits.color,
      min(opacity_error + limits.opacity, full),
    )
  } by {
    one_element_is_unchanged(curve, depth)
    thinning_adds_limits(
      color_up_to(steps, depth),
      color_up_to(curve, depth),
      samples,
      depth,
      limits,
      color_error,
      opacity_error,
    )
  }
}

proof fn thinning_adds_limits(
  thinned: Color,
  color: Color,
  samples: [ExactSample],
  depth: Int,
  limits: Limits,
  color_error: Int,
  opacity_error: Int,
) {
  require thinning.is_close(thinned, color, limits),
    is_near_at(color, samples, depth, color_error, opacity_error)

  claim is_near_at(
    thinned,
    samples,
    depth,
    color_error + limits.color,
    min(opacity_error + limits.opacity, full),
  )

  spec unit = denominator(samples)
  prove every channel: Channel {
    ((channel.of(thinned) - channel.of(color)) * unit).abs() <= limits.color * unit
  }
}

proof fn larger_errors_hold(
  steps: [Step],
  samples: [ExactSample],
  color: Int,
  opacity: Int,
  larger_color: Int,
  larger_opacity: Int,
) {
  require is_near(steps, samples, color, opacity), color <= larger_color, opacity <= larger_opacity

  claim is_near(steps, samples, larger_color, larger_opacity)
}

proof fn one_element_is_unchanged(curve: [Step], depth: Key) {
  claim merged_color([curve], depth) == color_up_to(curve, depth)

  // Each channel is added up by itself.
  one_element_adds_its_color(curve, :red, depth)
  one_element_adds_its_color(curve, :green, depth)
  one_element_adds_its_color(curve, :blue, depth)
}

proof fn merged_color_is_near(
  color: Color,
  elements: [[Step]],
  renders: [[ExactSample]],
  summaries: [RowSummary],
  depth: Key,
) {
  require elements.size > 0,
    are_described_by(elements, renders, summaries),
    merged_color(elements, depth) == color

  spec color_error =
    color_errors(summaries) + summaries.size + (dimming_errors(summaries) + full - 1) / full
  spec opacity_error = opacity_errors(summaries) + summaries.size
  claim is_near_at(color, together(renders), depth, color_error + 1, opacity_error + 1)

  spec samples = together(renders)
  spec unit = denominator(samples)
  spec scale = full.power(elements.size - 1)
  color_is_rounded(color, elements, depth)
  prove every channel: Channel {
    (channel.of(color) * unit - full * emitted_up_to(samples, channel, depth)).abs()
      <= (color_error + 1) * unit
  } by {
    group_is_near(elements, renders, summaries, channel, depth)
    rounding_adds_one(
      channel.of(color),
      added_up_to(elements, channel, depth),
      scale,
      emitted_up_to(samples, channel, depth),
      unit,
      color_error,
    )
  }

  group_is_near(elements, renders, summaries, :red, depth)
  rounding_adds_one(
    full - color.opacity,
    let_through(elements, depth),
    scale,
    light_left(samples, depth),
    unit,
    opacity_error,
  )
}

// The opacity may be a whole unit off, so as not to turn solid.
proof fn color_is_rounded(color: Color, elements: [[Step]], depth: Int) {
  require merged_color(elements, depth) == color

  spec scale = full.power(elements.size - 1)
  claim ((full - color.opacity) * scale - let_through(elements, depth)).abs() <= scale
  claim every channel: Channel {
    (channel.of(color) * scale - added_up_to(elements, channel, depth)).abs() <= scale
  }

  surface_blocks_all(elements, depth)
}

proof fn surface_blocks_all(elements: [[Step]], depth: Int) {
  claim if has_surface(elements, depth) { let_through(elements, depth) == 0 }

  if elements.size > 0 { surface_blocks_all(elements[..elements.size - 1], depth) }
}

proof fn rounding_adds_one(
  rounded: Int,
  amount: Int,
  scale: Int,
  truth: Int,
  unit: Int,
  error: Int,
) {
  require scale > 0, unit > 0, (rounded * scale - amount).abs() <= scale
  require (amount * unit - full * truth * scale).abs() <= error * scale * unit

  claim (rounded * unit - full * truth).abs() <= (error + 1) * unit
}

// Before it's rounded, the merged color has just the errors that its rows bring.
proof fn group_is_near(
  elements: [[Step]],
  renders: [[ExactSample]],
  summaries: [RowSummary],
  channel: Channel,
  depth: Key,
) {
  require elements.size > 0, are_described_by(elements, renders, summaries)

  spec samples = together(renders)
  spec unit = denominator(samples)
  spec scale = full.power(elements.size - 1)
  spec color_error =
    color_errors(summaries) + summaries.size + (dimming_errors(summaries) + full - 1) / full
  claim (
    added_up_to(elements, channel, depth) * unit
      - full * emitted_up_to(samples, channel, depth) * scale
  ).abs() <= color_error * scale * unit
  claim (let_through(elements, depth) * unit - full * light_left(samples, depth) * scale).abs()
    <= (opacity_errors(summaries) + summaries.size) * scale * unit

  spec group = Group { elements, samples, channel }
  errors_add_up(elements, renders, summaries, channel)
  prove group.is_within_at(bounds_of(summaries), depth)

  // The group's amounts are the claim's, over one denominator.
  prove group.scale() == full * scale * unit
  prove group.level(depth) == added_up_to(elements, channel, depth) * unit
  prove group.true_level(depth) == full * emitted_up_to(samples, channel, depth) * scale
  prove group.light(depth) == let_through(elements, depth) * unit
  prove group.true_light(depth) == full * light_left(samples, depth) * scale
  prove bounds_of(summaries).color * group.scale() <= full * color_error * group.scale()
}

spec fn bounds_of(summaries: [RowSummary]) -> Bounds {
  Bounds {
    color: full * (color_errors(summaries) + summaries.size) + dimming_errors(summaries),
    opacity: opacity_errors(summaries) + summaries.size,
    brightness: brightnesses(summaries),
  }
}

proof fn errors_add_up(
  elements: [[Step]],
  renders: [[ExactSample]],
  summaries: [RowSummary],
  channel: Channel,
) {
  require elements.size > 0, are_described_by(elements, renders, summaries)

  claim Group { elements, samples: together(renders), channel }.is_within(bounds_of(summaries))

  spec last = elements.size - 1
  spec back = Group { elements: [elements[last]], samples: renders[last], channel }
  one_element_is_within(back, summaries[last])
  if last > 0 {
    spec front = Group { elements: elements[..last], samples: together(renders[..last]), channel }
    errors_add_up(elements[..last], renders[..last], summaries[..last], channel)
    prove front.joined(back) == Group { elements, samples: together(renders), channel }
    prove bounds_of(summaries[..last]).joined(bounds_for(summaries[last])) == bounds_of(summaries)
    joining_adds_errors(front, back, bounds_of(summaries[..last]), bounds_for(summaries[last]))
  } else {
    prove back == Group { elements, samples: together(renders), channel }
    prove bounds_for(summaries[last]) == bounds_of(summaries)
  }
}
