import random
import ./helpers { fullness, has_tangle, keel, run, sink_with, ticks_in }
import ./placing { bring_in }
import ./shapes { Kind }

test "a finger takes the lip that it's near, or else the innermost dish" {
  sink = sink_with([Dish(:pot, vec(0.0, 4.15)), Dish(:cup, vec(0.08, 3.15))])
  expect grip_at(vec(-12.0, 14.5), 1.5, sink.dishes, sink.survey)
    == Grip { dish: 0, hold: :left_lip }
  expect grip_at(vec(4.0, 7.0), 1.5, sink.dishes, sink.survey) == Grip { dish: 1, hold: :right_lip }
  expect grip_at(vec(0.0, 4.0), 1.5, sink.dishes, sink.survey) == Grip { dish: 1, hold: :body }
  expect grip_at(vec(-8.0, 8.0), 1.5, sink.dishes, sink.survey) == Grip { dish: 0, hold: :body }
  expect grip_at(vec(20.0, 8.0), 1.5, sink.dishes, sink.survey) is none
}

test "a short press only bobs a dish, and a long one swamps it" {
  kind: Kind = each(:cup, :bowl, :mixing_bowl, :pan, :pot)
  var sink = sink_with([Dish(kind, vec(0.0, 21.0))], depth: 21.0)
  run(edit sink, 3.0)
  sink.grab(Grip { dish: 0, hold: :left_lip })
  run(edit sink, 0.25)
  expect sink.dishes[0].angle > 0.0 and sink.water.in_dishes == [0]
  run(edit sink, 4.0)
  sink.let_go()
  run(edit sink, 4.0)
  expect keel(sink.dishes[0]) < 0.1 and fullness(sink, 0) > 0.5
}

test "a pot can be carried with its water, and poured out" {
  var sink = sink_with([Dish(:pot, vec(-10.0, 4.15))])
  sink.fill(:dish(0), 150.0)
  sink.grab(Grip { dish: 0, hold: :body })
  sink.move_hand(vec(10.0, 35.0))
  run(edit sink, 2.0)
  expect (sink.dishes[0].position - vec(10.0, 35.0)).length() < 0.01
  expect sink.water.in_dishes == [1_500_000]
  sink.turn_hand(2.2)
  run(edit sink, 4.0)
  expect sink.water.in_sink > 1_499_990
}

test "a glass that's pushed to the floor keeps its air, until it's tilted" {
  var sink = sink_with([Dish(:glass, vec(0.0, 30.0), pi)], depth: 20.0)
  sink.grab(Grip { dish: 0, hold: :body })
  sink.move_hand(vec(0.0, 8.0))
  run(edit sink, 3.0)
  expect sink.water.in_dishes == [0] and sink.dishes[0].position.y < 8.1
  sink.turn_hand(-2.0)
  run(edit sink, 2.0)
  expect fullness(sink, 0) > 0.999
}

test "a full glass holds its water above the sink's level, until its mouth comes out" {
  var sink = sink_with([Dish(:glass, vec(0.0, 9.0))], depth: 20.0)
  sink.grab(Grip { dish: 0, hold: :body })
  run(edit sink, 1.0)
  sink.turn_hand(pi)
  run(edit sink, 2.0)
  sink.move_hand(vec(0.0, 22.0))
  run(edit sink, 3.0)
  expect fullness(sink, 0) > 0.999
  expect sink.survey.puddles[0].surface.pivot.y > sink.survey.sink_level() + 7.0
  sink.move_hand(vec(0.0, 26.0))
  run(edit sink, 2.0)
  expect fullness(sink, 0) < 1e-5
}

test "a full pot can't be forced through a cup" {
  var sink = sink_with([Dish(:cup, vec(0.0, 2.5)), Dish(:pot, vec(each(0.0, 9.0, 14.0), 40.0))])
  sink.fill(:dish(1), 300.0)
  sink.grab(Grip { dish: 1, hold: :body })
  sink.move_hand(vec(0.0, 0.0))
  for _ in 0..360 {
    sink.step()
    expect not has_tangle(sink)
  }
}

test "pressing the rim of an overturned glass tilts it, so that it burps and goes under" {
  var sink = sink_with([Dish(:glass, vec(0.0, 20.0), pi)], depth: 20.0)
  run(edit sink, 2.0)
  sink.grab(Grip { dish: 0, hold: :left_lip })
  run(edit sink, 1.5)
  sink.let_go()
  run(edit sink, 8.0)
  expect fullness(sink, 0) > 0.2 and keel(sink.dishes[0]) < 0.1
}

test "a full pot that's slammed into a cup can't drive it into the sink's side" {
  var sink =
    sink_with([Dish(:pot, vec(-10.0, 4.15)), Dish(:cup, vec(-31.0 + F64(each(0..8)), 2.5))])
  sink.fill(:dish(0), 310.0)
  sink.grab(Grip { dish: 0, hold: :body })
  sink.move_hand(vec(20.0, 5.0))
  run(edit sink, 2.0)
  sink.move_hand(vec(-room.side, 5.0))
  var furthest = 0.0
  for _ in 0..ticks_in(1.5) {
    sink.step()
    for corner in sink.dishes[1].outline.corners() { furthest = max(furthest, -corner.x) }
  }

  expect furthest < room.side + 0.5
}

// Whether the walls hold when a full dish is swung into an empty one that lies by the sink's side.
fn withstands_a_blow(seed: Int) -> Bool {
  var rng = random.new(seed), sink = sink_with([])
  (heavy, light) = (Kind.all[3 + rng.below(3)], Kind.all[rng.below(6)])
  for (kind, angle, x) in [
    (heavy, 0.0, 25.0),
    (light, 6.3 * rng.float(), -38.0 + 12.0 * rng.float()),
  ] {
    sink.add(bring_in(sink, kind, angle, vec(x, 0.0)) else panic("there's room for two"))
  }

  sink.fill(:dish(0), 0.8 * heavy.shape().hull_area)
  run(edit sink, 1.0)
  sink.grab(Grip { dish: 0, hold: :body })
  sink.move_hand(vec(-room.side, 12.0 * rng.float()))
  for _ in 0..ticks_in(1.5) {
    sink.step()
    corners = sink.dishes[1].outline.corners()
    if has_tangle(sink) or corners.any(it => it.x < -room.side - 0.2 or it.y < -0.2) {
      return false
    }
  }

  true
}

test "no blow drives a dish through another, or far into the sink's side or floor" {
  set_time_limit(120s)
  expect List.filled_by(300, seed => seed).filter(seed => not withstands_a_blow(seed)) == []
}
