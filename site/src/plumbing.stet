// The tap, the plug and the overflow, which are the only ways in and out for water.
import ./room { amount_of, faucet_reach, tick }
import ./vector { Vector, vec }
import ./water { Flight, Water }

// How far the tap is open, in percent.
pub type TapSetting = Int where 0 <= it <= 100

// What a wide open tap gives in a tick is a third of this, which makes 0.8 liters a second.
const microliters_in_three_ticks = 20_000

const swing_speed = 110.0

pub const lever_pivot = vec(3.6, room.counter + 2.7)
const lever_travel = 1.3

pub type Plumbing {
  pub tap: TapSetting = 0,
  pub is_plugged: Bool = true,
  // Where the spout is, and where it's swinging to.
  pub readonly spout_x: F64,
  pub readonly aim: F64,
}

pub fn Plumbing.new(spout_x: F64 = 0.0) -> Plumbing { Plumbing { spout_x, aim: spout_x } }

pub fn Plumbing.spout(self) -> Vector { vec(@spout_x, room.spout_height) }

// The lever rises as the tap opens.
pub fn Plumbing.lever_tip(self) -> Vector {
  angle = F64(@tap) / 100.0 * lever_travel
  lever_pivot + vec(angle.cos(), angle.sin()) * 6.0
}

// The setting, in steps of 5, at which the lever points most nearly at `point`.
pub fn setting_toward(point: Vector) -> TapSetting {
  angle = (point.y - lever_pivot.y).atan2(point.x - lever_pivot.x)
  5 * (20.0 * angle / lever_travel).round().to_int_clamped(0, 20)
}

// The plug hangs by its chain while it's out.
pub fn Plumbing.plug(self) -> Vector {
  if @is_plugged { vec(0.0, 0.0) } else { vec(-5.0, 21.0) }
}

pub fn Plumbing.swing_to(edit self, x: F64) { @aim = x.clamp(-faucet_reach, faucet_reach) }

// Whether an amount is what the tap gives in 1/120 s, to the nearest microliter. Each percent is
// 8,000 microliters a second.
pub spec fn is_ticks_worth(amount: Int, tap: Int) -> Bool { -60 <= 120 * amount - 8000 * tap <= 60 }

pub fn Plumbing.step(edit self, edit water: Water, sink_level: F64) {
  claim water.in_dishes == old water.in_dishes
  claim is_ticks_worth(water.from_tap - old water.from_tap, old @tap)
  claim water.drained >= old water.drained
  claim if old @is_plugged and sink_level <= room.overflow { water.drained == old water.drained }

  swing = ((@aim - @spout_x) * 14.0).clamp(-swing_speed, swing_speed)
  @spout_x += swing * tick

  flight = Flight { position: @spout(), velocity: vec(0.25 * swing, -50.0) }
  water.run_tap((microliters_in_three_ticks * @tap + 150) / 300, flight)

  through_plughole = if @is_plugged { 0.0 } else { 20.0 + 36.0 * max(sink_level, 0.0).sqrt() }
  through_overflow = 160.0 * max(sink_level - room.overflow, 0.0)
  water.drain(amount_of((through_plughole + through_overflow) * tick))
}
