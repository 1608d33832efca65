// Dishes are nested under the tap, and ducked so that their rims come and go at the surface.
import math { pi }
import random
import ./hand { Grip }
import ./helpers { between, run, sink_with }
import ./placing { bring_in, set_down }
import ./scenes { Scene }
import ./shapes { Kind }
import ./sink { Sink }
import ./topping_up { refusal }
import ./vector { Vector, vec }
import ./room

// One dish stands in the middle of another, and the tap has run into it for 30 seconds.
pub fn filled_nest(host: Kind, guest: Kind) -> Sink {
  var sink = Scene.empty.sink()
  sink.add(set_down(sink, host, 0.0) else panic("an empty sink has room"))
  run(edit sink, 3.0)
  sink.add(bring_in(sink, guest, 0.0, Vector {}) else panic("there's room for two"))
  run(edit sink, 3.0)
  sink.plumbing.swing_to(0.0)
  sink.plumbing.tap = 100
  run(edit sink, 30.0)
  sink
}

// A mixing bowl is picked up and lowered until it's just under water. The tap goes on running into
// the glass that stands in it.
pub fn held_under(seconds: F64) -> Sink {
  var sink = filled_nest(:mixing_bowl, :glass)
  lifted = vec(sink.dishes[0].position.x, room.counter + 0.5 * sink.dishes[0].reach() + 3.0)
  sink.grab(Grip { dish: 0, hold: :body })
  sink.move_hand(lifted)
  run(edit sink, 2.0)
  sink.move_hand(lifted - vec(0.0, 20.0))
  run(edit sink, seconds)
  sink
}

// Two or three dishes, dropped on each other with the largest first. Most are upright. The sink is
// often full, since its level then stays put under the tap.
pub fn nest(edit rng: random.Rng) -> Sink {
  depth = if rng.chance(0.6) { room.overflow } else { between(edit rng, 8.0, 22.0) }
  var sink = sink_with([], depth: depth)
  kinds = List.filled_by(2 + rng.below(2), _ => Kind.all[rng.below(6)])
  for kind in kinds.sorted_by(it => -it.shape().hull_area) {
    angle = if rng.chance(0.8) { 0.0 } else { pi }
    point = vec(between(edit rng, -2.0, 2.0), 0.0)
    sink.add(bring_in(sink, kind, angle, point) else continue)
    run(edit sink, 1.0)
  }

  sink
}

// Aims the tap at one dish, and tops it up or not. The hand then lets go, or holds a dish with its
// rim about at the surface.
pub fn dunk(edit sink: Sink, edit rng: random.Rng) {
  aimed = rng.below(sink.dishes.size)
  sink.plumbing.swing_to(sink.dishes[aimed].position.x)
  sink.plumbing.tap = if rng.chance(0.7) { 100 } else { rng.below(100) }
  if rng.chance(0.3) and refusal(sink, aimed) is none { sink.top_up(aimed) }
  if rng.chance(0.2) { return sink.let_go() }

  held = if rng.chance(0.7) { 0 } else { rng.below(sink.dishes.size) }
  (left, right) = sink.dishes[held].lips()
  depth = if rng.chance(0.7) { between(edit rng, -0.4, 0.6) } else { between(edit rng, -3.0, 4.0) }
  rise = sink.survey.sink_level() - depth - max(left.y, right.y)
  sink.grab(Grip { dish: held, hold: :body })
  sink.move_hand(sink.dishes[held].position + vec(0.0, rise))
  if rng.chance(0.2) { sink.turn_hand(between(edit rng, -0.5, 0.5)) }
}
