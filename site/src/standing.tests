import math { pi }
import ./dish { Dish }
import ./helpers { keel, run, sink_with, ticks_in, words_for }
import ./scenes { Scene }
import ./shapes { Kind }
import ./vector { vec }

test "in the first scene, the cup floats in the pot and only the glass has trapped air" {
  var sink = Scene.after_lunch.sink()
  run(edit sink, 3.0)
  afloat = "Afloat in the sink"
  expect words_for(sink) == [afloat, "Afloat in the pot", afloat, afloat]

  // The glass is 10 cm tall, and about 5.9 cm across inside.
  expect Standing(sink, 3).trapped_air.is_near(57.0, 0.5)
  expect [0, 1, 2].all(index => Standing(sink, index).trapped_air == 0.0)
}

test "a cup rests in a dry pot, which is still afloat" {
  var sink = sink_with([Dish(:pot, vec(0.0, 17.0)), Dish(:cup, vec(0.0, 16.5))], depth: 16.0)
  run(edit sink, 3.0)
  expect words_for(sink) == ["Afloat in the sink", "Resting in the pot"]
}

test "a full bowl falls, goes down, and is sunk" {
  var sink = sink_with([Dish(:bowl, vec(0.0, 27.0))], depth: 23.0)
  sink.fill(:dish(0), 62.0)
  expect words_for(sink) == ["Falling"]
  run(edit sink, 0.6)
  expect words_for(sink) == ["Going down in the sink"]
  run(edit sink, 3.0)
  expect words_for(sink) == ["Sunk in the sink"]
}

test "a bowl that only the glass in it holds on the floor isn't afloat" {
  var sink = sink_with([Dish(:bowl, vec(0.0, 2.6)), Dish(:glass, vec(0.0, 7.9))], depth: 3.0)
  run(edit sink, 3.0)
  expect words_for(sink) == ["Resting in the sink", "Resting in the bowl"]
}

// Adds an overturned dish, with so much air in it that it outweighs its lift by just `weight`.
fn add_diver(edit sink: Sink, kind: Kind, height: F64, weight: F64) {
  sink.add(Dish(kind, vec(0.0, height - keel(Dish(kind, vec(0.0, 0.0), pi))), pi))
  sink.fill(:dish(sink.dishes.size - 1), kind.shape().hull_area - kind.mass + weight)
}

test "a dish that's under water on the floor is sunk, however lightly it rests" {
  var sink = sink_with([], depth: 18.0)
  add_diver(edit sink, Kind.all[each(0..6)], 0.0, each(0.05, 0.5, 4.0))
  run(edit sink, 4.0)
  expect words_for(sink) == ["Sunk in the sink"]
}

test "a glass is going down in every tick until it lands, on the floor or in a pan" {
  var sink = sink_with([], depth: 21.0), ground = 0.0
  if each(false, true) {
    sink.add(Dish(:pan, vec(0.6, 1.65)))
    sink.fill(:dish(0), 55.0)
    ground = 0.7
  }

  add_diver(edit sink, :glass, ground + 1.0, each(0.1, 0.5, 4.0, 30.0))
  glass = sink.dishes.size - 1
  for _ in 0..ticks_in(10.0) {
    gap = keel(sink.dishes[glass]) - ground
    if gap > 0.05 { expect Standing(sink, glass).footing == :sinking }
    sink.step()
  }

  expect words_for(sink)[0] == "Sunk in the sink"
  if glass == 1 { expect words_for(sink)[1] == "Sunk in the pan" }
}

test "a glass in a bowl isn't sunk while they're going down together" {
  var sink = sink_with([Dish(:bowl, vec(0.0, 12.6)), Dish(:glass, vec(0.0, 17.8))], depth: 22.0)
  sink.fill(:dish(0), 29.0)
  sink.fill(:dish(1), 57.0)
  run(edit sink, 0.25)
  expect words_for(sink) == ["Going down in the sink", "Going down in the bowl"]
  run(edit sink, 3.0)
  expect words_for(sink) == ["Sunk in the sink", "Sunk in the bowl"]
}

test "a pot is resting until the water has lifted it clear, of the floor or of a sunken pot" {
  var sink = sink_with([]), ground = 0.0
  if each(false, true) {
    sink.fill(:sink, 800.0)
    add_diver(edit sink, :pot, 0.0, 40.0)
    ground = 14.2
  }

  sink.add(Dish(:pot, vec(0.0, ground + 4.15)))
  pot = sink.dishes.size - 1
  while keel(sink.dishes[pot]) < ground + 0.2 {
    sink.fill(:sink, 7.0)
    run(edit sink, 2.0)
    if displaced(sink, pot, :sink) < 75.9 { expect Standing(sink, pot).footing == :resting }
    if keel(sink.dishes[pot]) > ground + 0.01 { expect Standing(sink, pot).footing == :afloat }
  }
}

test "a glass that hangs in the water isn't going down, and is sunk if it's a hair off the floor" {
  (height, word) = each((3.0, "Afloat in the sink"), (0.002, "Sunk in the sink"))
  var sink = sink_with([], depth: 21.0)
  add_diver(edit sink, :glass, height, each(-0.0001, 0.0001))
  run(edit sink, 0.5)
  expect keel(sink.dishes[0]).is_near(height, 0.001) and words_for(sink) == [word]
}
