import math { pi }
import ./helpers { hollow_of, keel, run, sink_with }
import ./shapes { Kind }
import ./sink { Sink }
import ./water { Pool }

// The area of a dish's whole hull that's lower than a pool's surface.
fn under(sink: Sink, dish: Int, pool: Pool) -> F64 {
  wet_part(sink.dishes[dish].outline.hull, sink.survey.basin(pool).surface).area
}

test "an empty dish floats nearly level, and displaces its own weight" {
  kind: Kind = each(:cup, :bowl, :mixing_bowl, :pan, :pot)
  var sink = sink_with([Dish(kind, vec(0.0, 19.0), 0.1)], depth: 18.0)
  run(edit sink, 6.0)
  expect under(sink, 0, :sink).is_near(kind.mass, 0.01)
  expect sink.survey.sink_level().is_near(18.0 + kind.mass / 76.0, 0.001)
  expect sink.dishes[0].angle.abs() < 0.08
}

test "a cup floats on the water in its pot, which floats lower for carrying both" {
  var sink = sink_with([Dish(:pot, vec(0.0, 16.0)), Dish(:cup, vec(0.0, 18.0))], depth: 16.0)
  sink.fill(:dish(0), 110.0)
  run(edit sink, 8.0)
  expect under(sink, 1, :dish(0)).is_near(17.0, 0.01)
  expect under(sink, 0, :sink).is_near(76.0 + 110.0 + 17.0, 0.01)
  expect keel(sink.dishes[1]) > keel(sink.dishes[0]) + 2.0
}

test "a cup in a dry pot gets no lift from the sink, though it's below the sink's level" {
  var sink = sink_with([Dish(:pot, vec(0.0, 17.0)), Dish(:cup, vec(0.0, 16.5))], depth: 16.0)
  run(edit sink, 6.0)
  expect under(sink, 1, :sink) > 10.0 and sink.water.in_dishes == [0, 0]
  expect keel(sink.dishes[1]).is_near(keel(sink.dishes[0]) + 0.7, 0.1)
}

test "a cup floats in a pot that stands in a dry sink" {
  var sink = sink_with([Dish(:pot, vec(0.0, 4.2)), Dish(:cup, vec(0.0, 8.0))])
  sink.fill(:dish(0), 200.0)
  run(edit sink, 5.0)
  expect under(sink, 1, :dish(0)).is_near(17.0, 0.01) and keel(sink.dishes[1]) > 6.0
}

// How far a floating pan leans under the weight of its handle.
fn lean_of_pan(puddle: F64) -> F64 {
  var sink = sink_with([Dish(:pan, vec(0.0, 16.0))], depth: 16.0)
  if puddle > 0.0 { sink.fill(:dish(0), puddle) }
  run(edit sink, 6.0)
  -sink.dishes[0].angle
}

test "a puddle runs to the low side, and makes a dish lean further" {
  expect 0.0 < 2.0 * lean_of_pan(0.0) < lean_of_pan(12.0)
}

test "a dish that's full of water sinks" {
  kind = Kind.all[each(0..6)]
  var sink = sink_with([Dish(kind, vec(0.0, 12.0))], depth: 20.0)
  sink.fill(:dish(0), hollow_of(kind))
  run(edit sink, 3.0)
  expect keel(sink.dishes[0]) < 0.1
}

test "an overturned glass floats on its air" {
  var sink = sink_with([Dish(:glass, vec(0.0, 15.0), pi + 0.02)], depth: 18.0)
  run(edit sink, 6.0)

  // It starts a little tilted, so it lets in a wedge of water, which it then has to carry.
  expect under(sink, 0, :sink).is_near(56.0 + area_of(sink.water.in_dishes[0]), 0.01)
  expect sink.dishes[0].angle.is_near(pi, 0.01)
}
