// Where things go in the picture. It has a fixed height, and stretches to any width. Stretching
// keeps straight lines straight, so the lines of sight that are drawn are those of the rules.
// views/stage.stet passes `height` and `shaft_bottom` on to its styles.

pub const height = 760.0
pub const fence_top = 84.0
pub const lawn_top = 190.0
pub const ground = 390.0
pub const prop_row = (lawn_top + ground) / 2.0
pub const shaft_bottom = 686.0
pub const card_pitch = 39.0

pub data Layout { width: F64 }

pub fn Layout.x(self, percent: Int) -> F64 { @width * F64(percent) / 100.0 }

pub fn Layout.card_width(self) -> F64 { min(@x(14), 112.0) }

// The middle of a card, where level 0 is the bottom of its hole.
pub fn card_y(level: Int) -> F64 { shaft_bottom - 7.0 - card_pitch * (F64(level) + 0.5) }

pub fn blend(from: F64, to: F64, share: F64) -> F64 { from + (to - from) * share }

// A number from 0 to 1 that looks random, and is the same on every frame.
pub fn scatter(index: Int, salt: Int) -> F64 {
  wave = (F64(index) * 12.9898 + F64(salt) * 78.233).sin() * 43758.5453
  wave - wave.floor()
}
