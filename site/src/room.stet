// The measurements of the kitchen, in centimeters from the middle of the sink's floor.
import ./water { Microliters }

// The sink's sides are this far to the left and right, and dishes stay between them.
pub const side = 38.0
pub const counter = 28.0
pub const overflow = 24.0
pub const ceiling = 56.0

pub const spout_height = 46.0
pub const faucet_reach = 31.0

// Gravity is weaker than Earth's, in centimeters a second squared, so that the eye can follow.
pub const gravity = 600.0

// The simulation always advances by this many seconds.
pub const tick = 1.0 / 120.0

// Everything is 10 cm from front to back, so a square centimeter of the picture holds 10 mL.
const microliters_in_unit_area = 10_000.0

pub fn area_of(amount: Microliters) -> F64 { F64(amount) / microliters_in_unit_area }

pub fn amount_of(area: F64) -> Microliters {
  (area * microliters_in_unit_area).round().to_int_clamped(0, 1_000_000_000)
}
