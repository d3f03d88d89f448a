// Depths as integers, which can be compared, predicted and subtracted without any rounding.

// A distance from the camera. It may be negative or infinite.
pub type Depth = F32 where not it.is_nan()

// The bits of an infinite float.
pub const max_key = 0x7f80_0000

// Keys are in the same order as their depths, and adjacent floats have adjacent keys.
pub type Key = Int where -max_key <= it <= max_key

// 0 and -0 are the same depth, so they have the same key.
pub fn key_of(depth: Depth) -> Key {
  bits = depth.bits()
  magnitude = Int(bits & 0x7fff_ffff)
  if bits >> 31 == 1 { -magnitude } else { magnitude }
}

pub fn depth_of(key: Key) -> F32 {
  F32.from_bits(if key < 0 { u32(-key) | 0x8000_0000 } else { u32(key) })
}

// Nothing is lost by working with keys in place of depths.
pub proof fn keys_stand_for_depths(a: Depth, b: Depth) {
  claim (key_of(a) < key_of(b)) == (a < b)
  claim depth_of(key_of(a)) == a
}
