// A bell is worked up and down over a guest, far under water. Either may start with air or water in
// it. The air is measured by the sink's level, without the survey's guests or any dish's own count.
import math { pi }
import random
import ./dish { Dish }
import ./hand { Grip }
import ./helpers { between, hollow_of, keel, run_deep, sink_with }
import ./room { area_of }
import ./shapes { Kind }
import ./sink { Sink }
import ./standing { Standing }
import ./vector { Vector, vec }

// Each bell, and a guest that fits in it.
const pairs: List<(Kind, Kind)> = [
  (:bowl, :cup),
  (:mixing_bowl, :cup),
  (:mixing_bowl, :bowl),
  (:pan, :cup),
  (:pot, :cup),
  (:pot, :glass),
  (:pot, :bowl),
]

fn on_the_floor(kind: Kind, angle: F64) -> Dish {
  Dish(kind, vec(0.0, -keel(Dish(kind, Vector {}, angle))), angle)
}

// A guest that has air starts under the bell, so that it can't float away.
fn start_dive(edit rng: random.Rng) -> Sink {
  (bell, guest) = pairs[rng.below(pairs.size)]
  is_covered = bell is :mixing_bowl | :pot and rng.chance(0.5)
  var sink = sink_with(
    [
      if is_covered { on_the_floor(bell, pi) } else { Dish(bell, vec(0.0, 25.0), pi) },
      on_the_floor(guest, if rng.chance(0.5) { pi } else { 0.0 }),
    ],
    depth: 80.0,
  )
  if rng.chance(0.4) {
    sink.fill(:dish(0), between(edit rng, 0.01, 0.4) * hollow_of(bell))
  }

  share = if is_covered { between(edit rng, 0.01, 1.0) } else { 1.0 }
  sink.fill(:dish(1), share * hollow_of(guest))
  sink.grab(Grip { dish: 0, hold: :body })
  sink
}

// Moves the bell down to the floor, or else up, and sometimes tilts it a little.
fn move_bell(edit sink: Sink, edit rng: random.Rng, is_down: Bool) {
  height = if is_down { 0.0 } else { between(edit rng, 10.0, 25.0) }
  sink.move_hand(vec(between(edit rng, -1.5, 1.5), height))
  if rng.chance(0.3) { sink.turn_hand(between(edit rng, -0.2, 0.2)) }
}

// Whatever is under the sink's level, and is neither water nor wall.
fn air_under_water(sink: Sink) -> F64 {
  walls = sink.dishes.sum(dish => dish.kind.shape().hull_area - hollow_of(dish.kind))
  water = area_of(sink.water.from_tap - sink.water.drained)
  2.0 * room.side * sink.survey.sink_level() - water - walls
}

fn air_on_panels(sink: Sink) -> F64 {
  Standing(sink, 0).trapped_air + Standing(sink, 1).trapped_air
}

// The most that the two panels are out by, each time that the bell has stopped.
fn miscount(seed: Int) -> F64 {
  var rng = random.new(seed), sink = start_dive(edit rng), worst = 0.0
  for is_down in [true, false, true, false] {
    move_bell(edit sink, edit rng, is_down)
    run_deep(edit sink, 3.0)
    worst = max(worst, (air_on_panels(sink) - air_under_water(sink)).abs())
  }

  worst
}

test "the panels of a bell and its guest add up to the air that's there" {
  set_time_limit(120s)
  expect List.filled_by(300, seed => seed).filter(seed => miscount(seed) > 2.0) == []
}

// The air that's lost without a bubble, by the time that both dishes have been turned upright.
fn unexplained_loss(seed: Int) -> F64 {
  var rng = random.new(seed), sink = start_dive(edit rng)
  var left = air_under_water(sink)
  for is_down in [true, false, true, false] {
    move_bell(edit sink, edit rng, is_down)
    left -= run_deep(edit sink, between(edit rng, 0.2, 1.5))
  }

  sink.turn_hand(pi)
  sink.move_hand(vec(0.0, 25.0))
  left -= run_deep(edit sink, 1.5)
  sink.grab(Grip { dish: 1, hold: :body })
  sink.turn_hand(-sink.dishes[1].angle)
  left -= run_deep(edit sink, 2.0)

  // A guest that's put away takes its own air along, and any that it was squeezing comes back.
  left -= sink.air_in(1)
  sink.remove(1)
  left -= run_deep(edit sink, 1.5)
  left - air_under_water(sink)
}

test "all the air that goes under with a bell and its guest comes up as bubbles, and no more" {
  set_time_limit(120s)
  expect List.filled_by(300, seed => seed).filter(seed => unexplained_loss(seed).abs() > 2.0) == []
}

// These were found among 2,000 dives.
test "no air is lost when a guest's spill falls back into it, inside the bell" {
  expect unexplained_loss(each(1256, 1301, 1701)).abs() < 2.0
}
