// The parts of a pixel's encoding.

part of pixels

spec fn is_on_grid(color: Color, shift: Shift) -> Bool {
  color.red % (1 << shift) == 0
    and color.green % (1 << shift) == 0
    and color.blue % (1 << shift) == 0
}

spec fn is_rounded(steps: [Step], grid: Grid) -> Bool {
  is_curve(steps) and every step in steps { grid.has(step.color) }
}

spec fn color_before(steps: [Step], at: Int) -> Color {
  if 0 < at <= steps.size { steps[at - 1].color } else { Color {} }
}

// Where the search for a step's depth resumes.
spec fn position_before(predictor: Predictor, steps: [Step], at: Int) -> Size {
  decreases at

  if not (0 < at <= steps.size) { return 0 }
  predictor.depth_from(position_before(predictor, steps, at - 1), steps[at - 1].color.opacity).1
}

// The fields of a rounded step that comes after the color `front`.
spec fn step_fields(
  predictor: Predictor,
  grid: Grid,
  front: Color,
  position: Size,
  step: Step,
) -> Fields {
  opaque

  color = step.color
  blocked = max(color.opacity - front.opacity, 0) >> grid.opacity_shift
  (green, red, blue) = errors(color, predictor.color(front, color.opacity), grid.color_shift)
  guess = predictor.depth_from(position, color.opacity).0
  [blocked, zigzag(green), zigzag(red), zigzag(blue), zigzag(step.depth - guess)]
}

spec fn can_round(front: Color, color: Color, grid: Grid) -> Bool {
  grid.has(front) and grid.has(color) and front.opacity <= color.opacity
}

proof fn fields_read_back(
  predictor: Predictor,
  grid: Grid,
  front: Color,
  position: Size,
  step: Step,
) {
  spec fields = step_fields(predictor, grid, front, position, step)
  spec opacity = step.color.opacity
  claim if can_round(front, step.color, grid) {
    front.opacity + (fields[0] << grid.opacity_shift) == opacity
  }

  claim (from_zigzag(fields[1]), from_zigzag(fields[2]), from_zigzag(fields[3]))
    == errors(step.color, predictor.color(front, opacity), grid.color_shift)
  claim predictor.depth_from(position, opacity).0 + from_zigzag(fields[4]) == step.depth
}

spec fn block_of(predictor: Predictor, grid: Grid, steps: [Step]) -> [Fields] {
  claim result.size == steps.size

  range_list(0, steps.size).map(at => {
    step_fields(
      predictor,
      grid,
      color_before(steps, at),
      position_before(predictor, steps, at),
      steps[at],
    )
  })
}

spec fn PixelCoder.block_for(self, steps: [Step]) -> [Fields] { block_of(@predictor, @grid, steps) }

// The five fields of a last step.
spec fn last_fields(predictor: Predictor, last: Step) -> [Difference; 5] {
  guess = predictor.total()
  (green, red, blue) = errors(last.color, guess, 0)
  depth = last.depth - predictor.last_depth(last.color.is_solid())
  [last.color.opacity - guess.opacity, green, red, blue, depth]
}

spec fn PixelCoder.last_encoding(self, last: Step) -> [Int] {
  fields = last_fields(@predictor, last)
  depth_code = if last.color.is_solid() { @solid_depth } else { @last_depth }
  @last_color[0].encoding(zigzag(fields[0]))
    + @last_color[1].encoding(zigzag(fields[1]))
    + @last_color[2].encoding(zigzag(fields[2]))
    + @last_color[3].encoding(zigzag(fields[3]))
    + depth_code.encoding(zigzag(fields[4]))
}

spec fn PixelCoder.after_last(self, last: Step) -> PixelCoder {
  fields = last_fields(@predictor, last)
  is_solid = last.color.is_solid()
  PixelCoder {
    ..self,
    last_color: [
      @last_color[0].after(zigzag(fields[0])),
      @last_color[1].after(zigzag(fields[1])),
      @last_color[2].after(zigzag(fields[2])),
      @last_color[3].after(zigzag(fields[3])),
    ],
    solid_depth: if is_solid { @solid_depth.after(zigzag(fields[4])) } else { @solid_depth },
    last_depth: if is_solid { @last_depth } else { @last_depth.after(zigzag(fields[4])) },
  }
}

spec fn PixelCoder.count_encoding(self, count: StepCount) -> [Int] {
  opaque

  claim result.size > 0

  @count.encoding(zigzag(count - @previous_count))
}

spec fn PixelCoder.after_count(self, count: StepCount) -> PixelCoder {
  PixelCoder { ..self, count: @count.after(zigzag(count - @previous_count)), previous_count: count }
}

spec fn PixelCoder.rounded_encoding(self, steps: [Step]) -> [Int] {
  if steps.size > 1 { @blocks.encoding(@block_for(steps[..steps.size - 1])) } else { [] }
}

spec fn PixelCoder.blocks_after(self, steps: [Step]) -> BlockCoder {
  if steps.size > 1 { @blocks.after(@block_for(steps[..steps.size - 1])) } else { @blocks }
}

proof fn pixel_has_parts(
  coder: PixelCoder,
  model: PixelCoder,
  steps: [Step],
  next: [Int],
  only_last: Bool,
) {
  spec is_next = coder.is_about_to_read(steps, model, next, only_last)
  claim if is_next {
    coder.count_encoding(steps.size) == model.count_encoding(steps.size)
      and coder.count_encoding(steps.size).is_prefix_of(next)
  }

  claim if is_next and steps.last() is some(last) {
    model.encoding(steps)
      == model.count_encoding(steps.size)
        + model.rounded_encoding(steps)
        + model.last_encoding(last)
  }

  claim if is_next and steps.size > 1 { can_follow(steps[steps.size - 2], steps[steps.size - 1]) }
  claim if is_next and steps.size > 1 { is_rounded(steps[..steps.size - 1], model.grid) }
  claim if is_next and steps.last() is some(last) {
    last_fields(coder.predictor, last) == last_fields(model.predictor, last)
  }

  claim if is_next and only_last {
    coder.predictor.after(wanted(steps, only_last)).agrees_on_last(model.predictor.after(steps))
  }
}
