// Which way water moves through the mouth of a dish. One rule covers a bowl that's swamped, a pot
// that's poured out and a glass that burps: water runs from the higher level, if it's over the
// lower lip, and if air can pass the upper lip to trade places with it.
import ./water { Microliters }

// The heights of a dish's two lips, and of the water on each side of them.
pub data Rim {
  lower_lip: F64,
  // It's higher than the lip itself if air can also come over a partition.
  upper_lip: F64,
  inside: F64,
  outside: F64,
  // The water that the dish has no room for, as when another dish has been pushed into it.
  excess: Microliters = 0,
  // The room that it has no air to fill, as when another dish has left it under water.
  shortfall: Microliters = 0,
  // Whether another dish lies across the lower lip, so that a spill has no room to fall.
  is_blocked: Bool = false,
  // Whether whatever came in would spread to both sides of a partition.
  is_astride: Bool = false,
}

pub type Flow = still | inward | outward

// With water over the whole mouth on both sides, no air can get in or out.
pub fn Rim.is_sealed(self) -> Bool {
  @inside >= @upper_lip and @outside >= @upper_lip and @excess == 0
}

// A dish that's full and under water is part of the pool above, so its excess heaps on top of that.
pub fn Rim.is_squeezed(self) -> Bool { @excess > 0 and @outside > @upper_lip }

pub fn Rim.can_take(self) -> Bool {
  @excess == 0 and not @is_astride and (@shortfall > 0 or not @is_sealed())
}

pub fn Rim.flow(self) -> Flow {
  claim (result == :inward) == (@outside > @inside and @outside > @lower_lip and @can_take())
  claim (result == :outward)
    == (@is_squeezed() or (@inside > @outside and @inside > @lower_lip and not @is_sealed()))

  if @is_squeezed() { return :outward }
  if @outside > @inside and @outside > @lower_lip and @can_take() { return :inward }
  if @inside > @outside and @inside > @lower_lip and not @is_sealed() { return :outward }
  :still
}

test "a floating bowl takes in water only once a lip is under" {
  bowl = Rim { lower_lip: 10.0, upper_lip: 12.0, inside: 5.0, outside: 10.0 }
  expect bowl.flow() == :still
  expect Rim { ..bowl, outside: 10.1 }.flow() == :inward
  expect Rim { ..bowl, inside: 11.0, outside: 11.0 }.flow() == :still
  expect Rim { ..bowl, inside: 11.5, outside: 11.0 }.flow() == :outward
}

test "an overturned glass keeps its air until a lip rises above the water inside" {
  glass = Rim { lower_lip: 4.0, upper_lip: 5.0, inside: 5.0, outside: 20.0 }
  expect glass.flow() == :still
  expect Rim { ..glass, upper_lip: 5.1 }.flow() == :inward
}

test "an overturned glass holds water up until a lip breaks the surface" {
  glass = Rim { lower_lip: 18.0, upper_lip: 19.0, inside: 28.0, outside: 20.0 }
  expect glass.flow() == :still
  expect Rim { ..glass, upper_lip: 20.1 }.flow() == :outward
}
