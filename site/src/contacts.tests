import ./helpers { has_tangle, keel, run, sink_with }
import ./shapes { Kind }

test "a dish that's dropped comes to rest on the floor" {
  var sink = sink_with([Dish(Kind.all[each(0..6)], vec(0.0, 40.0))])
  run(edit sink, 2.0)
  dish = sink.dishes[0]
  expect keel(dish).is_near(0.0, 0.05) and dish.angle.is_near(0.0, 0.01)
  expect dish.velocity.length() < 0.01
}

test "a dish can't be thrown through the side of the sink" {
  var thrown = Dish(:bowl, vec(25.0, 20.0))
  thrown.velocity = vec(5000.0, 0.0)
  var sink = sink_with([thrown])
  for _ in 0..120 {
    sink.step()
    expect sink.dishes[0].outline.wall.all(point => point.x < room.side)
  }
}

test "dishes that are dropped into each other nest, each on the wall of the last" {
  var sink = sink_with([
    Dish(:pot, vec(0.0, 5.0)),
    Dish(:mixing_bowl, vec(0.0, 25.0)),
    Dish(:bowl, vec(0.0, 40.0)),
    Dish(:cup, vec(0.0, 55.0)),
  ])
  run(edit sink, 2.0)
  expect not has_tangle(sink)
  for index, dish in sink.dishes { expect keel(dish).is_near(0.7 * F64(index), 0.15) }
}

test "a dish knocks as it lands, and is silent at rest" {
  var sink = sink_with([Dish(:pot, vec(0.0, 20.0))])
  knocks = List.filled_by(240, _ => sink.step().knock)
  expect knocks[..20].all(it => it is none) and knocks[60..].all(it => it is none)
  expect knocks.any(it => it is some(knock) and knock.kind == :pot and knock.speed > 30.0)
}
