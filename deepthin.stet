// Shrinks pictures whose pixels hold many translucent depth samples.

pub module

import ./core/colors
import ./core/curves

pub type Limits = colors.Limits

pub type Opacity = colors.Opacity

pub type Level = colors.Level

pub const full = colors.full

pub type Sample = curves.Sample
pub type Color = colors.Color
pub type BadPixel = curves.BadPixel
