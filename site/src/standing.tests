import ./dish { Dish }
import ./helpers { run, sink_with }
import ./scenes { Scene }
import ./vector { vec }

fn described(sink: Sink) -> List<Text> {
  List.filled_by(sink.dishes.size, index => Standing(sink, index).describe(sink))
}

test "in the first scene, the cup floats in the pot and only the glass has trapped air" {
  var sink = Scene.after_lunch.sink()
  run(edit sink, 3.0)
  afloat = "Afloat in the sink"
  expect described(sink) == [afloat, "Afloat in the pot", afloat, afloat]

  // The glass is 10 cm tall, and about 5.9 cm across inside.
  expect Standing(sink, 3).trapped_air.is_near(57.0, 0.5)
  expect [0, 1, 2].all(index => Standing(sink, index).trapped_air == 0.0)
}

test "a cup rests in a dry pot, which is still afloat" {
  var sink = sink_with([Dish(:pot, vec(0.0, 17.0)), Dish(:cup, vec(0.0, 16.5))], depth: 16.0)
  run(edit sink, 3.0)
  expect described(sink) == ["Afloat in the sink", "Resting in the pot"]
}

test "a full bowl falls, goes down, and is sunk" {
  var sink = sink_with([Dish(:bowl, vec(0.0, 27.0))], depth: 23.0)
  sink.fill(:dish(0), 62.0)
  expect described(sink) == ["Falling"]
  run(edit sink, 0.6)
  expect described(sink) == ["Going down in the sink"]
  run(edit sink, 3.0)
  expect described(sink) == ["Sunk in the sink"]
}

test "a bowl that only the glass in it holds on the floor isn't afloat" {
  var sink = sink_with([Dish(:bowl, vec(0.0, 2.6)), Dish(:glass, vec(0.0, 7.9))], depth: 3.0)
  run(edit sink, 3.0)
  expect described(sink) == ["Resting in the sink", "Resting in the bowl"]
}
