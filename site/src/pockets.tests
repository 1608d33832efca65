// A dish that stays under water gets no air but what another lets out. One that has been out of the
// water traps air afresh.
import math { pi }
import random
import ./dish { Dish }
import ./hand { Grip }
import ./helpers { carry, keel, run, run_deep, sink_with, ticks_in }
import ./placing { bring_in }
import ./polygon { area }
import ./scenes { Scene }
import ./shapes { Kind }
import ./sink { Sink }
import ./standing { Standing }
import ./vector { Vector, vec }

// A drowned pot stands overturned over a sunken dish, on the floor of a full sink.
fn covered(guest: Kind) -> Sink {
  height = 0.1 - keel(Dish(guest, Vector {}))
  var sink = sink_with([Dish(:pot, vec(0.0, 10.1), pi), Dish(guest, vec(0.0, height))], depth: 18.0)
  sink.fill(:dish(1), guest.shape().hull_area)
  sink.fill(:dish(0), 400.0)
  run(edit sink, 8.0)
  sink
}

fn raise_pot(edit sink: Sink) {
  sink.grab(Grip { dish: 0, hold: :body })
  for _ in 0..ticks_in(4.0) {
    sink.move_hand(vec(0.0, min(sink.dishes[0].position.y + 0.3, 18.0)))
    sink.step()
  }
}

test "a drowned pot that's lifted off a sunken dish has no air in it" {
  var sink = covered(each(Kind.cup, Kind.bowl))
  expect sink.is_drowned(0) and sink.survey.hosts[1] == [0]
  raise_pot(edit sink)
  expect sink.survey.hosts[1] == [] and sink.is_drowned(0)
}

test "a drowned pot has no air in it when the sunken dish under it is put away" {
  var sink = covered(each(Kind.cup, Kind.bowl))
  sink.remove(1)
  run(edit sink, 1.0)
  expect sink.is_drowned(0)
}

test "a pot keeps the air that a glass lets out in it, and no more, once it's lifted off the glass" {
  var sink =
    sink_with([Dish(:pot, vec(0.0, 10.1), pi), Dish(:glass, vec(0.0, 6.0), pi)], depth: 18.0)
  sink.fill(:dish(0), 260.0)
  run(edit sink, 3.0)
  air = sink.air_in(0) + sink.air_in(1)
  sink.grab(Grip { dish: 1, hold: :body })
  sink.turn_hand(0.5 * pi)
  run(edit sink, 4.0)
  expect sink.is_drowned(1)
  raise_pot(edit sink)
  expect sink.survey.hosts[1] == [] and sink.air_in(0).is_near(air, 1.0)
}

// Pushes the overturned dish that's in the hand under, drowns it, empties it, and pushes it under
// again. Returns its trapped air each time.
fn dive_twice(edit sink: Sink, dish: Int) -> (F64, F64) {
  (under, out) = (vec(0.0, 11.0), vec(0.0, 45.0))
  carry(edit sink, under, 8.0)
  first = Standing(sink, dish).trapped_air

  // A large dish has to come up a little, to have room to turn.
  carry(edit sink, vec(0.0, max(under.y, sink.dishes[dish].reach())), 1.0)
  sink.turn_hand(pi)
  run(edit sink, 2.0)
  carry(edit sink, vec(0.0, 5.0), 2.0)
  expect sink.is_drowned(dish)
  carry(edit sink, out, 2.0)
  sink.turn_hand(pi)
  run(edit sink, 4.0)
  expect sink.water.in_dishes[dish] < 100
  carry(edit sink, under, 8.0)
  (first, Standing(sink, dish).trapped_air)
}

test "a glass that has drowned holds air again once it has been lifted out and emptied" {
  var sink = Scene.last_orders.sink()
  sink.grab(Grip { dish: 1, hold: :body })
  (first, second) = dive_twice(edit sink, 1)
  expect first.is_near(57.0, 2.0) and second.is_near(57.0, 2.0)
}

test "every kind of dish holds air again once it has drowned, and been lifted out and emptied" {
  var sink = sink_with([Dish(Kind.all[each(0..6)], vec(0.0, 35.0), pi)], depth: 19.0)
  sink.grab(Grip { dish: 0, hold: :body })
  (first, second) = dive_twice(edit sink, 0)
  hollow = area(sink.dishes[0].outline.cavity)
  expect first.is_near(hollow, 2.0) and second.is_near(hollow, 2.0)
}

// The most air that any dish ends with, of a few that start with none and are stirred under water.
fn air_after_stirring(seed: Int) -> F64 {
  var rng = random.new(seed), sink = sink_with([])
  for _ in 0..2 + seed % 2 {
    angle = if rng.chance(0.5) { pi } else { 6.3 * rng.float() }
    sink.add(bring_in(sink, Kind.all[rng.below(6)], angle, Vector {}) else continue)
    run(edit sink, 1.0)
  }

  for index, dish in copy sink.dishes { sink.fill(:dish(index), dish.kind.shape().hull_area) }
  run_deep(edit sink, 2.0)
  for _ in 0..3 {
    sink.grab(Grip { dish: rng.below(sink.dishes.size), hold: :body })
    sink.move_hand(vec(20.0 * rng.float() - 10.0, 25.0 * rng.float()))
    sink.turn_hand(2.0 * rng.float() - 1.0)
    run_deep(edit sink, 1.0)
  }

  sink.let_go()
  run_deep(edit sink, 3.0)
  List.filled_by(sink.dishes.size, index => sink.air_in(index)).max() else 0.0
}

test "dishes that have no air get none, however they're moved in and out of each other" {
  set_time_limit(120s)
  expect List.filled_by(300, seed => seed).filter(seed => air_after_stirring(seed) > 1.0) == []
}
