// The air that stays in a dish: how much there is, and what the panel says of it. bubbles.tests has
// the air that leaves. Areas are in square centimeters, of which a hundred hold a liter.
import math { pi }
import random
import ./bell_helpers { air_under_water, has_air, held_over, hold_lip_at, move_bell, start_dive }
import ./dish { Dish }
import ./hand { Grip }
import ./helpers { carry, keel, run, run_deep, sink_with, ticks_in }
import ./placing { bring_in }
import ./polygon { area }
import ./scenes { Scene }
import ./shapes { Kind }
import ./sink { Sink }
import ./snapshot { Snapshot }
import ./standing { Standing }
import ./vector { Vector, vec }

test "a sunken dish that a bell is pushed over doesn't count as the bell's air" {
  (guest, bell, before, after) = each(
    (Kind.bowl, Kind.mixing_bowl, 176.0, 94.0),
    (Kind.cup, Kind.pot, 316.0, 270.0),
    (Kind.glass, Kind.pot, 316.0, 243.0),
  )
  var sink = held_over(guest, bell, 0.0)
  expect has_air(sink, 1, before)
  hold_lip_at(edit sink, 0.0)
  expect has_air(sink, 1, after) and has_air(sink, 0, 0.0)
}

test "the room that a guest leaves is never called air, however fast the bell is lifted" {
  var sink = held_over(:bowl, :mixing_bowl, 0.0)
  hold_lip_at(edit sink, 0.0)
  sink.move_hand(vec(0.0, 17.0))
  for _ in 0..ticks_in(1.0) {
    sink.step()
    expect has_air(sink, 1, 94.0)
  }
}

test "a bell that's pushed down to one side of a sunken dish keeps its air" {
  var sink = held_over(:bowl, :mixing_bowl, 22.0)
  for height in [7.0, 3.0, 0.0, 10.0] {
    expect hold_lip_at(edit sink, height) < 0.1 and has_air(sink, 1, 176.0)
  }
}

test "where water seals the mouth, the air that a guest squeezes comes back when it leaves" {
  var sink = held_over(:bowl, :mixing_bowl, 0.0)
  sink.fill(:dish(1), 20.0)
  run(edit sink, 1.0)
  expect hold_lip_at(edit sink, 0.0) < 0.1 and has_air(sink, 1, 176.0 - 20.0 - 82.0)
  expect hold_lip_at(edit sink, 10.0) < 0.1 and has_air(sink, 1, 176.0 - 20.0)
}

test "squeezed air comes back in a sink that the first version saved, when the guest leaves" {
  var sink = held_over(:bowl, :mixing_bowl, 0.0)
  sink.fill(:dish(1), 20.0)
  run(edit sink, 1.0)
  hold_lip_at(edit sink, 0.0)
  sink = Snapshot { ..Snapshot(sink), may_have_false_air: true }.sink() else panic("it's refused")
  sink.grab(Grip { dish: 1, hold: :body })
  expect hold_lip_at(edit sink, 10.0) < 0.1 and has_air(sink, 1, 176.0 - 20.0)
}

test "the air in a cup that's afloat under a bell counts for the cup, and not for the bell" {
  var sink = sink_with([Dish(:cup, vec(0.0, 16.0)), Dish(:pot, vec(0.0, 35.0), pi)], depth: 16.0)
  sink.grab(Grip { dish: 1, hold: :body })
  run(edit sink, 2.0)
  expect has_air(sink, 0, 0.0)

  // The cup holds 0.36 L, and displaces 0.17 L below the pot's mouth. The rest of its 0.48 L is in
  // the pot's 3.16 L.
  hold_lip_at(edit sink, 15.5)
  expect has_air(sink, 0, 36.0) and Standing(sink, 0).footing == :afloat
  expect has_air(sink, 1, 316.0 - (48.0 - 17.0) - area_of(sink.water.in_dishes[1]))
}

fn air_on_panels(sink: Sink) -> F64 {
  Standing(sink, 0).trapped_air + Standing(sink, 1).trapped_air
}

// The most that the two panels are out by, each time that the bell has stopped.
fn miscount(seed: Int) -> F64 {
  var rng = random.new(seed), sink = start_dive(edit rng), worst = 0.0
  for is_down in [true, false, true, false] {
    move_bell(edit sink, edit rng, is_down)
    run_deep(edit sink, 3.0)
    worst = max(worst, (air_on_panels(sink) - air_under_water(sink)).abs())
  }

  worst
}

test "the panels of a bell and its guest add up to the air that's there" {
  set_time_limit(120s)
  expect List.filled_by(300, seed => seed).filter(seed => miscount(seed) > 2.0) == []
}

// A drowned pot stands overturned over a sunken dish, on the floor of a full sink.
fn covered(guest: Kind) -> Sink {
  height = 0.1 - keel(Dish(guest, Vector {}))
  var sink = sink_with([Dish(:pot, vec(0.0, 10.1), pi), Dish(guest, vec(0.0, height))], depth: 18.0)
  sink.fill(:dish(1), guest.shape().hull_area)
  sink.fill(:dish(0), 400.0)
  run(edit sink, 8.0)
  sink
}

fn raise_pot(edit sink: Sink) {
  sink.grab(Grip { dish: 0, hold: :body })
  for _ in 0..ticks_in(4.0) {
    sink.move_hand(vec(0.0, min(sink.dishes[0].position.y + 0.3, 18.0)))
    sink.step()
  }
}

test "a drowned pot that's lifted off a sunken dish has no air in it" {
  var sink = covered(each(Kind.cup, Kind.bowl))
  expect sink.is_drowned(0) and sink.survey.hosts[1] == [0]
  raise_pot(edit sink)
  expect sink.survey.hosts[1] == [] and sink.is_drowned(0)
}

test "a drowned pot has no air in it when the sunken dish under it is put away" {
  var sink = covered(each(Kind.cup, Kind.bowl))
  sink.remove(1)
  run(edit sink, 1.0)
  expect sink.is_drowned(0)
}

test "a pot keeps the air that a glass lets out in it, and no more, once it's lifted off the glass" {
  var sink =
    sink_with([Dish(:pot, vec(0.0, 10.1), pi), Dish(:glass, vec(0.0, 6.0), pi)], depth: 18.0)
  sink.fill(:dish(0), 260.0)
  run(edit sink, 3.0)
  air = sink.survey.room_left(0) + sink.survey.room_left(1)
  sink.grab(Grip { dish: 1, hold: :body })
  sink.turn_hand(0.5 * pi)
  run(edit sink, 4.0)
  expect sink.is_drowned(1)
  raise_pot(edit sink)
  expect sink.survey.hosts[1] == [] and sink.survey.room_left(0).is_near(air, 1.0)
}

// Pushes the overturned dish that's in the hand under, drowns it, empties it, and pushes it under
// again. Returns its trapped air each time.
fn dive_twice(edit sink: Sink, dish: Int) -> (F64, F64) {
  (under, out) = (vec(0.0, 11.0), vec(0.0, 45.0))
  carry(edit sink, under, 8.0)
  first = Standing(sink, dish).trapped_air

  // A large dish has to come up a little, to have room to turn.
  carry(edit sink, vec(0.0, max(under.y, sink.dishes[dish].reach())), 1.0)
  sink.turn_hand(pi)
  run(edit sink, 2.0)
  carry(edit sink, vec(0.0, 5.0), 2.0)
  expect sink.is_drowned(dish)
  carry(edit sink, out, 2.0)
  sink.turn_hand(pi)
  run(edit sink, 4.0)
  expect sink.water.in_dishes[dish] < 100
  carry(edit sink, under, 8.0)
  (first, Standing(sink, dish).trapped_air)
}

test "a glass that has drowned holds air again once it has been lifted out and emptied" {
  var sink = Scene.last_orders.sink()
  sink.grab(Grip { dish: 1, hold: :body })
  (first, second) = dive_twice(edit sink, 1)
  expect first.is_near(57.0, 2.0) and second.is_near(57.0, 2.0)
}

test "every kind of dish holds air again once it has drowned, and been lifted out and emptied" {
  var sink = sink_with([Dish(Kind.all[each(0..6)], vec(0.0, 35.0), pi)], depth: 19.0)
  sink.grab(Grip { dish: 0, hold: :body })
  (first, second) = dive_twice(edit sink, 0)
  hollow = area(sink.dishes[0].outline.cavity)
  expect first.is_near(hollow, 2.0) and second.is_near(hollow, 2.0)
}

// The most air that any dish ends with, of a few that start with none and are stirred under water.
fn air_after_stirring(seed: Int) -> F64 {
  var rng = random.new(seed), sink = sink_with([])
  for _ in 0..2 + seed % 2 {
    angle = if rng.chance(0.5) { pi } else { 6.3 * rng.float() }
    sink.add(bring_in(sink, Kind.all[rng.below(6)], angle, Vector {}) else continue)
    run(edit sink, 1.0)
  }

  for index, dish in copy sink.dishes { sink.fill(:dish(index), dish.kind.shape().hull_area) }
  run_deep(edit sink, 2.0)
  for _ in 0..3 {
    sink.grab(Grip { dish: rng.below(sink.dishes.size), hold: :body })
    sink.move_hand(vec(20.0 * rng.float() - 10.0, 25.0 * rng.float()))
    sink.turn_hand(2.0 * rng.float() - 1.0)
    run_deep(edit sink, 1.0)
  }

  sink.let_go()
  run_deep(edit sink, 3.0)
  List.filled_by(sink.dishes.size, index => sink.survey.room_left(index)).max() else 0.0
}

test "dishes that have no air get none, however they're moved in and out of each other" {
  set_time_limit(120s)
  expect List.filled_by(300, seed => seed).filter(seed => air_after_stirring(seed) > 1.0) == []
}
