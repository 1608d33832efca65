// An overturned dish is pushed down over another, as a diving bell.
import math { pi }
import random
import ./dish { Dish }
import ./hand { Grip }
import ./helpers { between, carry, hollow_of, keel, run, sink_with, words_for }
import ./placing { bring_in, set_down }
import ./room { area_of }
import ./scenes { Scene }
import ./shapes { Kind }
import ./sink { Sink }
import ./standing { Standing }
import ./vector { Vector, vec }

// The tap gives 17 L, and sinks the guest. The bell is then held just under water, at `x`.
pub fn held_over(guest: Kind, bell: Kind, x: F64) -> Sink {
  var sink = Scene.empty.sink()
  sink.add(set_down(sink, guest, 0.0) else panic("an empty sink has room"))
  sink.plumbing.swing_to(0.0)
  sink.plumbing.tap = 100
  while sink.water.from_tap < 17_000_000 { sink.step() }
  sink.plumbing.tap = 0
  run(edit sink, 3.0)
  expect words_for(sink)[0] == "Sunk in the sink"

  sink.add(bring_in(sink, bell, pi, vec(x, 0.0)) else panic("there's room for two"))
  sink.grab(Grip { dish: 1, hold: :body })
  hold_lip_at(edit sink, 10.0)
  sink
}

// Takes the bell slowly up or down, and returns the air that burped on the way.
pub fn hold_lip_at(edit sink: Sink, height: F64) -> ignorable F64 {
  bell = sink.dishes[1]
  carry(edit sink, bell.position + vec(0.0, height - keel(bell)), 6.0)
}

pub fn has_air(sink: Sink, dish: Int, air: F64) -> Bool {
  Standing(sink, dish).trapped_air.is_near(air, 2.0)
}

// Each bell, and a guest that fits in it.
const pairs: List<(Kind, Kind)> = [
  (:bowl, :cup),
  (:mixing_bowl, :cup),
  (:mixing_bowl, :bowl),
  (:pan, :cup),
  (:pot, :cup),
  (:pot, :glass),
  (:pot, :bowl),
]

fn on_the_floor(kind: Kind, angle: F64) -> Dish {
  Dish(kind, vec(0.0, -keel(Dish(kind, Vector {}, angle))), angle)
}

// A dive works a bell up and down over a guest, far under water. Either may start with air or water
// in it. A guest that has air starts under the bell, so that it can't float away.
pub fn start_dive(edit rng: random.Rng) -> Sink {
  (bell, guest) = pairs[rng.below(pairs.size)]
  is_covered = bell is :mixing_bowl | :pot and rng.chance(0.5)
  var sink = sink_with(
    [
      if is_covered { on_the_floor(bell, pi) } else { Dish(bell, vec(0.0, 25.0), pi) },
      on_the_floor(guest, if rng.chance(0.5) { pi } else { 0.0 }),
    ],
    depth: 80.0,
  )
  if rng.chance(0.4) {
    sink.fill(:dish(0), between(edit rng, 0.01, 0.4) * hollow_of(bell))
  }

  share = if is_covered { between(edit rng, 0.01, 1.0) } else { 1.0 }
  sink.fill(:dish(1), share * hollow_of(guest))
  sink.grab(Grip { dish: 0, hold: :body })
  sink
}

// Moves the bell down to the floor, or else up, and sometimes tilts it a little.
pub fn move_bell(edit sink: Sink, edit rng: random.Rng, is_down: Bool) {
  height = if is_down { 0.0 } else { between(edit rng, 10.0, 25.0) }
  sink.move_hand(vec(between(edit rng, -1.5, 1.5), height))
  if rng.chance(0.3) { sink.turn_hand(between(edit rng, -0.2, 0.2)) }
}

// Whatever is under the sink's level, and is neither water nor wall. This doesn't rely on the
// survey's guests, or on any dish's own count.
pub fn air_under_water(sink: Sink) -> F64 {
  walls = sink.dishes.sum(dish => dish.kind.shape().hull_area - hollow_of(dish.kind))
  water = area_of(sink.water.from_tap - sink.water.drained)
  2.0 * room.side * sink.survey.sink_level() - water - walls
}
