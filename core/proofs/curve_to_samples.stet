// Why `samples_of` gives alphas from 0 to 1, and only a solid step gets one of 1.

part of curve_to_samples

spec fn has_blocked(light: FloatLight, opacity: Opacity) -> Bool {
  (F64(opacity) - (F64(full) - light.unblocked)).abs() < 0.5
}

proof fn alpha_is_enough(light: FloatLight, before: Opacity, opacity: Opacity) {
  require has_blocked(light, before), before <= opacity

  spec alpha = alpha_for(light, opacity)
  claim if opacity < full { 0.0 <= alpha < 1.0 }
  claim if opacity < full {
    has_blocked(FloatLight { ..light, unblocked: light.unblocked * (1.0 - F64(alpha)) }, opacity)
  }

  spec missing = F64(opacity) - (F64(full) - light.unblocked)
  if opacity < full and missing.abs() >= 0.5 {
    rounding_is_small(light.unblocked, F64(opacity))
  } else if opacity < full {
    prove light.unblocked * (1.0 - F64(alpha)) == light.unblocked
  }
}

proof fn rounding_is_small(unblocked: F64, opacity: F64) {
  require 0.25 <= unblocked <= 65_536.0, 0.0 <= opacity <= 65_534.0

  spec alpha = F32((opacity - (65_535.0 - unblocked)) / unblocked)
  claim (opacity - (65_535.0 - unblocked * (1.0 - F64(alpha)))).abs() <= 0.1
}
