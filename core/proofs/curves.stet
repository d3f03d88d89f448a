// Why rounding floats never makes a curve's opacity fall.

part of curves

// The opacity of a step that isn't solid.
spec fn smoke_opacity(unblocked: F64) -> Int {
  min(full - (unblocked.round_half_even().to_int() else 0), full - 1)
}

proof fn less_light_is_left(unblocked: F64, alpha: F32) {
  require 0.0 <= unblocked <= F64(full), 0.0 <= alpha <= 1.0

  spec left = unblocked * (1.0 - F64(alpha))
  claim 0.0 <= left <= unblocked
  claim smoke_opacity(unblocked) <= smoke_opacity(left)

  prove 0.0 <= left.round_half_even() <= unblocked.round_half_even() <= F64(full)
  truncating_keeps_order(left.round_half_even(), unblocked.round_half_even())
}

proof fn truncating_keeps_order(low: F64, high: F64) {
  require 0.0 <= low <= high <= F64(full)

  claim low.to_int() is some(a) and high.to_int() is some(b) and 0 <= a <= b <= full
}
