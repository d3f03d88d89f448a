// The samples that a renderer gives, and how one is composited behind others.

import ./colors { full }

// One layer of a pixel. The color is premultiplied by alpha, and may be brighter than 1.
pub data Sample { depth: F32, red: F32, green: F32, blue: F32, alpha: F32 }

// It neither adds light nor blocks any. Some renderers write such a sample where they hit nothing.
internal fn Sample.is_clear(self) -> Bool {
  @red == 0.0 and @green == 0.0 and @blue == 0.0 and @alpha == 0.0
}

pub spec fn is_valid(sample: Sample) -> Bool {
  not sample.depth.is_nan()
    and 0.0 <= sample.alpha <= 1.0
    and sample.red.is_finite()
    and sample.green.is_finite()
    and sample.blue.is_finite()
}

// A sample is identified by its position in the list that the caller gave.
pub type BadPixel = bad_depth(Size) | bad_alpha(Size) | bad_color(Size) | too_bright

BadPixel is Shown {
  fn text(self) -> Text {
    match self {
      :bad_depth(at) => "the depth of sample {at} isn't a number"
      :bad_alpha(at) => "the alpha of sample {at} isn't between 0 and 1"
      :bad_color(at) => "the color of sample {at} isn't finite"
      :too_bright => "the color adds up to more than a million times white"
    }
  }
}

// What has been composited so far, in a Color's units but not yet rounded. Samples that are made
// from a curve only give it back if both directions use this same arithmetic.
pub data FloatLight {
  red: F64 = 0.0,
  green: F64 = 0.0,
  blue: F64 = 0.0,
  unblocked: F64 = F64(full),
}

pub fn FloatLight.add_behind(edit self, sample: Sample) {
  @red += @unblocked * F64(sample.red)
  @green += @unblocked * F64(sample.green)
  @blue += @unblocked * F64(sample.blue)
  @unblocked *= 1.0 - F64(sample.alpha)
}
