import ./helpers { has_tangle, keel, run }

test "no scene starts with two dishes in the same place" (scene: Scene) {
  expect not has_tangle(scene.sink())
}

test "nothing sinks by itself, however long a scene is left" {
  var sink = Scene.all[each(0..4)].sink()
  run(edit sink, 90.0)
  expect sink.dishes.all(dish => keel(dish) > 5.0)
}
