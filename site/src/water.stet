// Who has the water. It's counted in whole microliters, and only this file can move any, so however
// the rest of the simulation rounds, none is lost, made up or held twice.
import ./rim { Rim }
import ./vector { Vector }

pub type Microliters = Int where it >= 0

// Standing water is in the sink or in a dish. Dishes are numbered from 0.
pub type Pool = sink | dish(Int)

// Where a falling drop is, how it's moving and how many seconds it has been in the air.
pub data Flight {
  position: Vector,
  velocity: Vector = Vector {},
  age: F64 = 0.0,
  // The height of the lip that it left, if any.
  spilled_from: F64? = none,
}

// A stream is a string of drops.
pub data Drop { amount: Microliters, flight: Flight }

pub type Water {
  pub readonly from_tap: Microliters = 0,
  pub readonly in_sink: Microliters = 0,
  pub readonly in_dishes: List<Microliters> = [],
  pub readonly falling: List<Drop> = [],
  pub readonly drained: Microliters = 0,
}
  // All that the tap has given is in exactly one place.
  claim @from_tap == @in_sink + @in_dishes.sum() + @falling.sum(drop => drop.amount) + @drained

pub fn Water.new() -> Water { Water {} }

// The water of a sink that was saved, or none if it doesn't add up.
pub fn Water.restored(
  from_tap: Microliters,
  in_sink: Microliters,
  take in_dishes: List<Microliters>,
  take falling: List<Drop>,
  drained: Microliters,
) -> Water? {
  claim (result is not none)
    == (from_tap == in_sink + in_dishes.sum() + falling.sum(drop => drop.amount) + drained)
  claim if result is some(water) {
    (water.from_tap, water.in_sink, water.drained) == (from_tap, in_sink, drained)
      and water.in_dishes == in_dishes
  }

  // It counts down, so that no figure is large enough to overflow.
  var left = from_tap - in_sink
  for amount in [drained] + in_dishes + falling.map(drop => drop.amount) {
    if amount > left { return none }
    left -= amount
  }

  if left == 0 { Water { from_tap, in_sink, in_dishes, falling, drained } } else { none }
}

pub fn Water.has(self, pool: Pool) -> Bool {
  match pool {
    :sink => true
    :dish(index) => 0 <= index < @in_dishes.size
  }
}

pub fn Water.held_by(self, pool: Pool) -> Microliters {
  require @has(pool)

  match pool {
    :sink => @in_sink
    :dish(index) => @in_dishes[index]
  }
}

// Adds a dry dish, after the others.
pub fn Water.add_dish(edit self) {
  claim identical(self, Water { ..old self, in_dishes: @in_dishes })
  claim @in_dishes == old @in_dishes + [0]

  @in_dishes.push(0)
}

// Takes a dish away. What it held is left in the air, and falls.
pub fn Water.remove_dish(edit self, index: Int, flight: Flight) {
  require 0 <= index < @in_dishes.size
  claim @in_dishes == old @in_dishes[..index] + old @in_dishes[index + 1..]
  claim @from_tap == old @from_tap and @in_sink == old @in_sink and @drained == old @drained

  amount = @in_dishes.remove(index)
  if amount > 0 { @falling.push(Drop { amount, flight }) }
}

pub fn Water.run_tap(edit self, amount: Microliters, flight: Flight) {
  claim @from_tap == old @from_tap + amount
  claim @in_sink == old @in_sink and @in_dishes == old @in_dishes and @drained == old @drained

  @from_tap += amount
  if amount > 0 { @falling.push(Drop { amount, flight }) }
}

pub fn Water.move_drop(edit self, index: Int, flight: Flight) {
  require 0 <= index < @falling.size

  @falling[index].flight = flight
}

// A drop joins the pool that it has fallen into.
pub fn Water.land(edit self, index: Int, pool: Pool) {
  require 0 <= index < @falling.size, @has(pool)
  claim @held_by(pool) == old @held_by(pool) + old @falling[index].amount
  claim @in_dishes.size == old @in_dishes.size
  claim every other, amount in @in_dishes {
    pool == :dish(other) or amount == old @in_dishes[other]
  }

  claim @from_tap == old @from_tap and @drained == old @drained

  drop = @falling.remove(index)
  match pool {
    :sink => @in_sink += drop.amount
    :dish(dish) => @in_dishes[dish] += drop.amount
  }
}

// Only the sink empties into the drain.
pub fn Water.drain(edit self, most: Microliters) {
  claim @drained == old @drained + min(most, old @in_sink)
  claim identical(self, Water { ..old self, in_sink: @in_sink, drained: @drained })

  amount = min(most, @in_sink)
  @in_sink -= amount
  @drained += amount
}

// Lets up to `most` cross the rim of a dish that stands in the pool `around`. This is the only way
// for water to leave a dish that stays, or to go between pools. If it comes out above the water
// around, and its way is clear, it falls from `spout`.
pub fn Water.cross_rim(
  edit self,
  dish: Int,
  around: Pool,
  rim: Rim,
  most: Microliters,
  spout: Flight,
) {
  require 0 <= dish < @in_dishes.size, @has(around), around != :dish(dish)

  // As much crosses as was asked for, if it's there.
  claim @in_dishes[dish] - old @in_dishes[dish] == match rim.flow() {
    :still => 0
    :inward if rim.is_sealed() => min(min(most, rim.shortfall), old @held_by(around))
    :inward => min(most, old @held_by(around))
    :outward if rim.is_squeezed() => -min(min(most, rim.excess), old @in_dishes[dish])
    :outward => -min(most, old @in_dishes[dish])
  }

  claim if rim.flow() == :outward and rim.outside < rim.lower_lip and not rim.is_blocked {
    @held_by(around) == old @held_by(around)
  } else {
    @held_by(around) + @in_dishes[dish] == old @held_by(around) + old @in_dishes[dish]
  }

  // Water never runs uphill, or through a wall. A dish that's under water can only be squeezed of
  // what it has no room for.
  claim if @in_dishes[dish] > old @in_dishes[dish] {
    rim.outside > rim.inside and rim.outside > rim.lower_lip
  }

  claim if @in_dishes[dish] < old @in_dishes[dish] {
    (rim.inside > rim.outside and rim.inside > rim.lower_lip)
      or (rim.outside > rim.upper_lip and old @in_dishes[dish] - @in_dishes[dish] <= rim.excess)
  }

  // Trapped air stays trapped, so only a shortfall is made up. A dish that's too full or astride a
  // wall takes no more.
  claim if rim.inside >= rim.upper_lip { @in_dishes[dish] <= old @in_dishes[dish] + rim.shortfall }
  claim if rim.excess > 0 or rim.is_astride { @in_dishes[dish] <= old @in_dishes[dish] }

  // Nothing else is touched.
  claim @in_dishes.size == old @in_dishes.size
  claim every other in 0..@in_dishes.size {
    other == dish or around == :dish(other) or @in_dishes[other] == old @in_dishes[other]
  }

  claim around == :sink or @in_sink == old @in_sink
  claim @from_tap == old @from_tap and @drained == old @drained

  amount = if rim.is_squeezed() { min(most, rim.excess) } else { most }
  match rim.flow() {
    :still => return
    :inward if rim.is_sealed() => @transfer(around, :dish(dish), min(most, rim.shortfall))
    :inward => @transfer(around, :dish(dish), amount)
    :outward if rim.outside < rim.lower_lip and not rim.is_blocked => @spill(dish, amount, spout)
    :outward => @transfer(:dish(dish), around, amount)
  }
}

fn Water.transfer(edit self, from: Pool, to: Pool, most: Microliters) {
  amount = min(most, @held_by(from))
  match from {
    :sink => @in_sink -= amount
    :dish(index) => @in_dishes[index] -= amount
  }

  match to {
    :sink => @in_sink += amount
    :dish(index) => @in_dishes[index] += amount
  }
}

fn Water.spill(edit self, dish: Int, most: Microliters, flight: Flight) {
  amount = min(most, @in_dishes[dish])
  @in_dishes[dish] -= amount
  if amount > 0 { @falling.push(Drop { amount, flight }) }
}
