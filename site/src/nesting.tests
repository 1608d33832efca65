// A dish that reaches into another's hollow is in that dish.
import math { pi }
import ./dish { Dish }
import ./helpers { keel, run, sink_with, words_for }
import ./plumbing { Plumbing }
import ./polygon { wet_part }
import ./room { area_of }
import ./shapes { Kind, wall_radius }
import ./sink { Sink }
import ./vector { Vector, vec }

// Stands an empty glass upright in the middle of the first dish, and lets it settle.
fn stand_glass(edit sink: Sink) {
  (left, right) = sink.dishes[0].lips()
  height = keel(sink.dishes[0]) + 1.2 - keel(Dish(:glass, Vector {}))
  sink.add(Dish(:glass, vec((left.x + right.x) / 2.0, height)))
  run(edit sink, 8.0)
}

test "a floating dish carries the whole weight of a glass that stands in it" {
  (kind, name, weight, draft) =
    each((Kind.mixing_bowl, "mixing bowl", 100.0, 5.8), (Kind.pot, "pot", 132.0, 5.2))
  var sink = sink_with([Dish(kind, vec(0.0, 21.0))], depth: 20.0)
  run(edit sink, 3.0)
  stand_glass(edit sink)
  expect wet_part(sink.dishes[0].outline.hull, sink.survey.sink.surface).area.is_near(weight, 0.2)
  expect (sink.survey.sink_level() - keel(sink.dishes[0])).is_near(draft, 0.1)
  expect words_for(sink) == ["Afloat in the sink", "Resting in the {name}"]
}

test "the tap fills only the room that's left round a glass" {
  (kind, name, room_left) = each((Kind.bowl, "bowl", 29.0), (Kind.pan, "pan", 47.0))
  var sink = sink_with([Dish(kind, vec(0.0, 3.0))])
  sink.plumbing = Plumbing(5.5)
  sink.plumbing.is_plugged = false
  run(edit sink, 1.0)
  stand_glass(edit sink)
  sink.plumbing.tap = 30
  run(edit sink, 6.0)
  sink.plumbing.tap = 0
  run(edit sink, 8.0)
  expect area_of(sink.water.in_dishes[0]).is_near(room_left, 2.0) and sink.water.in_dishes[1] == 0
  expect words_for(sink)[1] == "Resting in the {name}"
}

fn puddle_depth(sink: Sink) -> F64 {
  sink.survey.puddles[0].surface.pivot.y - keel(sink.dishes[0]) - 2.0 * wall_radius
}

test "a glass raises the water in a mixing bowl, until it's taken out" {
  var sink = sink_with([Dish(:mixing_bowl, vec(0.0, 3.9))])
  sink.fill(:dish(0), 30.0)
  expect puddle_depth(sink).is_near(2.3, 0.1)
  stand_glass(edit sink)
  expect puddle_depth(sink).is_near(3.7, 0.1)
  sink.remove(1)
  run(edit sink, 1.0)
  expect puddle_depth(sink).is_near(2.3, 0.1)
}

test "the panel names a sunken pan, though most of the glass in it is above its rim" {
  var sink = sink_with([Dish(:pan, vec(0.6, 1.7)), Dish(:glass, vec(0.0, 7.7))], depth: 20.0)
  sink.fill(:dish(0), 47.0)
  sink.fill(:dish(1), 57.0)
  run(edit sink, 3.0)
  expect words_for(sink) == ["Sunk in the sink", "Sunk in the pan"]
}

test "of two dishes that hook together, the smaller is in the larger, or the newer in its twin" {
  (pot, cup) = (Dish(:pot, vec(0.0, 4.15)), Dish(:cup, vec(12.4, 12.5), pi))
  expect sink_with([pot, cup]).survey.hosts == [[], [0]]
  expect sink_with([cup, pot]).survey.hosts == [[1], []]

  (lower, upper) = (Dish(:bowl, vec(0.0, 3.0)), Dish(:bowl, vec(6.0, 8.0), pi))
  expect sink_with([lower, upper]).survey.hosts == [[], [0]]
  expect sink_with([upper, lower]).survey.hosts == [[], [0]]
}
