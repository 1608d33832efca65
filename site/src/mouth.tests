import math { pi }
import ./hand { Grip }
import ./helpers { fullness, keel, run, sink_with, ticks_in }
import ./pile_helpers { laid_out }
import ./polygon { area }
import ./shapes { Kind }

test "a dish that floats stays dry" {
  kind: Kind = each(:cup, :bowl, :mixing_bowl, :pan, :pot)
  var sink = sink_with([Dish(kind, vec(0.0, 20.0))], depth: 18.0)
  run(edit sink, 5.0)
  expect sink.water.in_dishes == [0]
}

test "a bowl under the tap is swamped, and ends up full on the floor" {
  var sink = sink_with([Dish(:bowl, vec(0.0, 18.0))], depth: 18.0)
  sink.plumbing.tap = 30
  run(edit sink, 8.0)
  expect keel(sink.dishes[0]) < 0.1 and fullness(sink, 0).is_near(1.0, 1e-4)
}

test "a cup that's overfilled spills into the pot that it stands in, and none reaches the sink" {
  var sink = sink_with([Dish(:pot, vec(0.0, 4.2)), Dish(:cup, vec(0.0, 3.2))])
  sink.plumbing.tap = 50
  run(edit sink, 2.0)
  sink.plumbing.tap = 0
  run(edit sink, 3.0)
  expect fullness(sink, 1).is_near(1.0, 0.01) and sink.water.in_sink == 0
  expect sink.water.in_dishes.sum() == sink.water.from_tap
}

test "a sunken pot is left brimming when the sink drains" {
  var sink = sink_with([Dish(:pot, vec(0.0, 4.2))], depth: 15.0)
  sink.fill(:dish(0), 310.0)
  sink.plumbing.is_plugged = false
  run(edit sink, 15.0)
  expect sink.water.in_sink == 0 and fullness(sink, 0).is_near(1.0, 0.001)
}

test "an overturned dish in the air pours out all that it held" {
  var sink = sink_with([Dish(:mixing_bowl, vec(0.0, 40.0), pi)])
  sink.fill(:dish(0), 100.0)
  sink.plumbing.is_plugged = false
  run(edit sink, 6.0)
  expect fullness(sink, 0) < 1e-5 and sink.water.falling.is_empty()
}

test "an overturned glass holds its air for as long as it's left alone" {
  var sink = sink_with([Dish(:glass, vec(0.0, 22.0), pi + 0.02)], depth: 18.0)
  run(edit sink, 20.0)
  expect fullness(sink, 0) < 0.02 and keel(sink.dishes[0]) > 9.0
}

test "a glass that's tilted under water burps, and takes in as much water as it lost air" {
  var sink = sink_with([Dish(:glass, vec(0.0, 10.0), pi / 2.0)], depth: 22.0)
  var air = 0.0
  for _ in 0..ticks_in(0.15) { air += sink.step().burps.sum(burp => burp.area) }
  expect air > 10.0 and air.is_near(area_of(sink.water.in_dishes[0]), 1e-6)
  run(edit sink, 4.0)
  expect keel(sink.dishes[0]) < 0.1
}

test "a dry cup that's upright under water burps all of its air" {
  var sink = sink_with([Dish(:cup, vec(0.0, 5.0))], depth: 22.0), air = 0.0
  sink.grab(Grip { dish: 0, hold: :body })
  for _ in 0..ticks_in(3.0) { air += sink.step().burps.sum(burp => burp.area) }
  expect air.is_near(36.3, 0.1)
}

test "a cup that sinks into a drowned pot pushes its own volume out, and the level doesn't move" {
  var sink = sink_with([Dish(:pot, vec(0.0, 4.2)), Dish(:cup, vec(0.0, 16.5))], depth: 18.0)
  sink.fill(:dish(0), area(sink.dishes[0].outline.cavity))
  sink.fill(:dish(1), area(sink.dishes[1].outline.cavity))
  level = sink.survey.sink_level()
  run(edit sink, 4.0)
  expect sink.survey.hosts[1] == [0] and sink.survey.sink_level().is_near(level, 0.001)
  expect fullness(sink, 0).is_near(1.0 - Kind.cup.shape().hull_area / 316.3, 0.001)
}

test "a puddle piles up at the front of a dish that's stopped, swings back, and settles" {
  var sliding = Dish(:pot, vec(-20.0, 4.15))
  sliding.velocity = vec(60.0, 0.0)
  var sink = sink_with([sliding])
  sink.fill(:dish(0), 100.0)
  run(edit sink, 0.35)
  expect sink.survey.puddles[0].surface.slope > 0.1
  run(edit sink, 0.45)
  expect sink.survey.puddles[0].surface.slope < -0.1
  run(edit sink, 6.0)
  expect sink.survey.puddles[0].surface.slope.abs() < 0.002
}

test "a bowl overflows, though a glass beside it turns the stream back" {
  var sink = sink_with([
    Dish(:bowl, vec(-7.2, 2.55)),
    Dish(:glass, vec(-8.5, 5.7), 1.49),
    Dish(:glass, vec(-22.0, 3.75), 1.51),
  ])
  run(edit sink, 1.0)
  sink.fill(:dish(0), 120.0)
  run(edit sink, 10.0)
  expect sink.survey.puddles[0].heaped < 0.01
}

test "a mouth opens on a thin layer of the sink, over the sunken bowl that its lower lip is in" {
  sink = laid_out(F64(each(420..500)), [
    (Dish(:bowl, vec(0.0, 2.53)), 21.7),
    (Dish(:bowl, vec(2.18, 5.2), 0.695), 42.0),
  ])
  rim = sink.mouth(1).rim
  expect 6.6 < sink.survey.sink_level() < rim.upper_lip and rim.lower_lip < 6.0
  expect sink.mouth(1).around == :sink
}

test "a mouth that's open to the air isn't sealed by water that hangs over its upper lip" {
  sink = laid_out(1000.0, [
    (Dish(:pot, vec(0.0, 16.0), -1.0), 300.0),
    (Dish(:mixing_bowl, vec(1.65, 36.5), pi), 100.0),
  ])
  expect sink.survey.pool_beside(0, sink.mouth(0).upper_lip) == :dish(1)
  expect sink.mouth(0).around == :sink and sink.mouth(0).rim.flow() == :outward
}
