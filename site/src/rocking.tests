// One dish is let go on the rim of another, in a shallow sink. They come to rest, and so do their
// words.
import math { pi }
import random
import ./helpers { run, sink_with, ticks_in, words_for }
import ./pile_helpers { pile }
import ./placing { bring_in, set_down }
import ./room
import ./shapes { Kind }
import ./sink { Sink }
import ./vector { vec }

// An overturned lid is let go just above a dish, with its middle at `x`, and left for 30 seconds.
fn left_alone(liters: F64, kind: Kind, lid: Kind, x: F64) -> Sink {
  var sink = sink_with([], depth: liters * 100.0 / 76.0)
  sink.add(set_down(sink, kind, 0.0) else panic("an empty sink has room"))
  run(edit sink, 4.0)
  sink.add(bring_in(sink, lid, pi, vec(x, 0.0)) else panic("there's room for two"))
  run(edit sink, 30.0)
  sink
}

// Whether every word stays the same, no air burps, and no dish turns by a degree in all.
fn stays_at_rest(take sink: Sink, seconds: F64) -> Bool {
  words = words_for(sink)
  var turned = List.filled(sink.dishes.size, 0.0), burped = 0.0
  for _ in 0..ticks_in(seconds) {
    burped += sink.step().burps.sum(burp => burp.area)
    if words_for(sink) != words { return false }
    for index, dish in sink.dishes { turned[index] += dish.spin.abs() * room.tick }
  }

  burped < 0.3 and turned.all(angle => angle < pi / 180.0)
}

test "a pot that's set off center on a bowl comes to rest, and so does the bowl" {
  set_time_limit(120s)
  sink = left_alone(0.5 * F64(each(10..=15)), :bowl, :pot, each(6.0, 7.0))
  expect stays_at_rest(sink, 60.0)

  // In the shallower sinks, the bowl's right lip stands up in the pot's air.
  is_lip_wet = sink.survey.puddles[1].surface.depth_of(sink.dishes[0].lips().1) > 0.0
  bowl = if is_lip_wet { "Sunk in the pot" } else { "Resting in the pot" }
  expect words_for(sink) == [bowl, "Resting in the sink"]
}

test "a dry dish that hangs on a rim stops swinging" {
  (kind, lid, x) = each((Kind.mixing_bowl, Kind.cup, 11.0), (Kind.pot, Kind.mixing_bowl, 12.0))
  sink = left_alone(1.0, kind, lid, x)
  expect sink.survey.partitions[1].size == 1 and stays_at_rest(sink, 5.0)
}

// The lid's near lip comes down somewhere in the dish's mouth, and the water is about as deep as
// the dish is tall.
fn hooked(seed: Int) -> Sink {
  var rng = random.new(seed)
  (kind, lid) = (Kind.all[rng.below(6)], Kind.all[rng.below(6)])
  (wall, lid_wall) = (kind.shape().outline.wall, lid.shape().outline.wall)
  height = wall[0].y - wall[wall.size / 2].y
  x = -lid_wall[0].x + (2.0 * rng.float() - 1.0) * wall[0].x
  var sink = left_alone(0.76 * height * (0.7 + 0.8 * rng.float()), kind, lid, x)

  // A dish whose lip is barely under can take this much longer to be swamped.
  run(edit sink, 15.0)
  sink
}

test "any dish that's hooked over any other comes to rest, with the rim near the surface" {
  set_time_limit(300s)
  first = 100 * each(0..8)
  seeds = List.filled_by(100, i => first + i)
  expect seeds.filter(seed => not stays_at_rest(hooked(seed), 5.0)) == []
}

test "any dish that's balanced on any other's rim comes to rest, with no water to slow it" {
  set_time_limit(120s)
  (kind, lid) = (Kind.all[each(0..6)], Kind.all[each(0..6)])
  x = -kind.shape().outline.wall[0].x + each(-1.0, -0.4, 0.0, 0.4)
  expect stays_at_rest(left_alone(each(0.0, 1.0), kind, lid, x), 5.0)
}

// These were found among 4,000 piles. Each has a top-heavy stack, or a cup that hangs in the air.
test "a pile comes to rest though it has nothing to slow it" {
  var sink = pile(each(400, 1045, 1545, 3757))
  run(edit sink, 10.0)
  expect stays_at_rest(sink, 5.0)
}
