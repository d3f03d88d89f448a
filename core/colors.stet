// Integer colors, and the limits on how far one may be from another.

// The integer that stands for 1.0, which is white in a color and solid in an opacity.
pub const full = 65_535

// About a million times white, which is far more than a half float can hold.
pub const max_level = 1 << 36

// An amount of red, green or blue. Renderers make negative ones, for colors outside their gamut.
pub type Level = Int where -max_level <= it <= max_level

// How much light is blocked.
pub type Opacity = Int where 0 <= it <= full

// A premultiplied color, in units of 1/65535.
pub data Color { red: Level = 0, green: Level = 0, blue: Level = 0, opacity: Opacity = 0 }

pub fn Color.is_solid(self) -> Bool { @opacity == full }

// How far each of red, green and blue may be from its true value, and how far the opacity may be.
// With both at 0, nothing is lost.
pub data Limits { color: Int where 0 <= it <= max_level, opacity: Opacity }

pub fn Color.is_within(self, limits: Limits, other: Color) -> Bool {
  (@red - other.red).abs() <= limits.color
    and (@green - other.green).abs() <= limits.color
    and (@blue - other.blue).abs() <= limits.color
    and (@opacity - other.opacity).abs() <= limits.opacity
}
