import math { pi }
import random
import ./dish { Dish }
import ./helpers { run, sink_with }
import ./placing { bring_in, set_down }
import ./polygon { contains }
import ./shapes { Kind }
import ./sink { Sink }
import ./vector { Vector, vec }
import ./water { Pool }

// Up to eight dishes, dropped on each other at any angle and left to settle.
pub fn pile(seed: Int) -> Sink {
  var rng = random.new(seed), sink = sink_with([], depth: [0.0, 3.0, 7.0, 14.0, 22.0][seed % 5])
  for _ in 0..2 + rng.below(7) {
    angle = if rng.chance(0.4) { 0.0 } else { 6.3 * rng.float() }
    kind = Kind.all[rng.below(6)]
    sink.add(bring_in(sink, kind, angle, vec(20.0 * rng.float() - 10.0, 0.0)) else continue)
    if rng.chance(0.6) {
      sink.fill(:dish(sink.dishes.size - 1), 1.0 + rng.float() * kind.shape().hull_area)
    }

    run(edit sink, 1.0)
  }

  run(edit sink, 20.0)
  sink
}

// As many dishes as the rack will give, clicked or dragged in all across the sink.
pub fn crowd(seed: Int) -> Sink {
  var rng = random.new(seed), sink = sink_with([], depth: [0.0, 3.0, 7.0, 14.0, 22.0][seed % 5])
  for _ in 0..16 {
    angle = if rng.chance(0.5) { 0.0 } else { pi }
    kind = Kind.all[rng.below(6)]
    dish = if rng.chance(0.5) {
      set_down(sink, kind, angle)
    } else {
      bring_in(sink, kind, angle, vec(76.0 * rng.float() - 38.0, 0.0))
    }

    sink.add(dish else continue)
    run(edit sink, 1.0)
  }

  run(edit sink, 20.0)
  sink
}

pub fn is_still(sink: Sink) -> Bool {
  sink.dishes.all(dish => dish.velocity.length() + dish.spin.abs() * dish.reach() < 0.05)
}

// Points all along the middle of a dish's wall.
pub fn wall_points(dish: Dish) -> List<Vector> {
  wall = dish.outline.wall
  List.filled_by(20 * (wall.size - 1), i => {
    wall[i / 20] + (wall[i / 20 + 1] - wall[i / 20]) * ((F64(i % 20) + 0.5) / 20.0)
  })
}

// Whether a point in a pool's hollow is one that a partition keeps its water from.
pub fn is_on_dry_side(sink: Sink, pool: Pool, point: Vector) -> Bool {
  :dish(index) = pool else return false
  not sink.survey.partitions[index].is_empty()
    and not contains(sink.survey.puddles[index].outline, point)
}

// Gives every dish more water than it can hold, and time to spill it.
pub fn flood(edit sink: Sink) {
  for index in 0..sink.dishes.size {
    sink.fill(:dish(index), sink.dishes[index].kind.shape().hull_area)
  }

  run(edit sink, 15.0)
}

// Sets out dishes with the area of water in each. A seed's pile changes with any change to the
// simulation, so one that has shown a fault is written out this way.
pub fn laid_out(in_sink: F64, dishes: [(Dish, F64)]) -> Sink {
  var sink = sink_with(dishes.map(it => it.0))
  if in_sink > 0.0 { sink.fill(:sink, in_sink) }
  for index, (_, puddle) in dishes {
    if puddle > 0.0 { sink.fill(:dish(index), puddle) }
  }

  sink
}
