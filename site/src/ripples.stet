// Small waves on the sink's surface. They're only for show: dishes float on the level beneath them.
import ./room { side, tick }

// There's a column for each centimeter of the sink's width, with one at each end.
pub const columns = 77

const tallest = 0.55

pub type Ripples {
  pub readonly heights: List<F64> = List.filled(columns, 0.0),
  speeds: List<F64> = List.filled(columns, 0.0),
}

pub fn Ripples.new() -> Ripples { Ripples {} }

pub fn column_at(x: F64) -> Int { (x + side).round().to_int_clamped(0, columns - 1) }

pub fn Ripples.height_at(self, x: F64) -> F64 { @heights[column_at(x)] }

pub fn Ripples.disturb(edit self, x: F64, speed: F64) {
  for offset, share in [0.3, 0.8, 1.0, 0.8, 0.3] {
    @speeds[column_at(x + F64(offset - 2))] += speed * share
  }
}

// Each column is pulled toward its neighbors, and toward the level.
pub fn Ripples.step(edit self) {
  for i in 0..columns {
    (before, after) = (max(i - 1, 0), min(i + 1, columns - 1))
    bend = @heights[before] + @heights[after] - 2.0 * @heights[i]
    shear = @speeds[before] + @speeds[after] - 2.0 * @speeds[i]
    @speeds[i] += (900.0 * bend + 3.0 * shear - 25.0 * @heights[i] - 1.4 * @speeds[i]) * tick
  }

  for i in 0..columns {
    @heights[i] = (@heights[i] + @speeds[i] * tick).clamp(-tallest, tallest)
  }
}

test "a ripple spreads, and then dies away" {
  var ripples = Ripples()
  ripples.disturb(0.0, -20.0)
  for _ in 0..60 { ripples.step() }
  expect ripples.height_at(14.0).abs() > 0.05 and ripples.height_at(35.0).abs() < 0.001
  for _ in 0..1200 { ripples.step() }
  expect ripples.heights.all(height => height.abs() < 0.001)
}
