// A dish that's put away leaves its water where it was, and the other dishes as they were.
import math { pi }
import ./dish { Dish }
import ./hand { Grip }
import ./helpers { keel, run, sink_with, ticks_in }
import ./shapes { Kind }
import ./vector { Vector, vec }

test "a dry dish that stands in a pot gets none of its water when the pot is put away" {
  guest = each(Kind.cup, Kind.glass, Kind.bowl, Kind.mixing_bowl)
  var sink = sink_with([
    Dish(:pot, vec(0.0, 4.15)),
    Dish(guest, vec(0.0, 0.8 - keel(Dish(guest, Vector {})))),
  ])
  sink.fill(:dish(0), 25.0)
  run(edit sink, 3.0)
  sink.remove(0)
  run(edit sink, 1.0)
  expect sink.water.in_dishes == [0] and sink.water.in_sink == 250_000
}

test "a pot gets all its water back when the cup on its rim is put away" {
  var sink = sink_with([Dish(:pot, vec(0.0, 4.15))])
  sink.fill(:dish(0), 264.0)
  sink.add(Dish(:cup, vec(12.05 + each(-1.0, 0.0, 0.35, 1.0, 2.0), 16.5), pi))
  sink.grab(Grip { dish: 1, hold: :body })
  for _ in 0..ticks_in(1.5) {
    sink.move_hand(sink.dishes[1].position - vec(0.0, 0.3))
    sink.step()
  }

  sink.let_go()
  run(edit sink, 5.0)
  expect sink.water.in_dishes[1] > 50_000
  sink.remove(1)
  run(edit sink, 1.0)
  expect sink.water.in_dishes == [2_640_000]
}
