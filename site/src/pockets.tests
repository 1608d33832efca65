// A dish that stays under water gets no air but what another lets out.
import math { pi }
import ./dish { Dish }
import ./hand { Grip }
import ./helpers { keel, run, sink_with, ticks_in }
import ./shapes { Kind }
import ./sink { Sink }
import ./vector { Vector, vec }

// A drowned pot stands overturned over a sunken dish, on the floor of a full sink.
fn covered(guest: Kind) -> Sink {
  height = 0.1 - keel(Dish(guest, Vector {}))
  var sink = sink_with([Dish(:pot, vec(0.0, 10.1), pi), Dish(guest, vec(0.0, height))], depth: 18.0)
  sink.fill(:dish(1), guest.shape().hull_area)
  sink.fill(:dish(0), 400.0)
  run(edit sink, 8.0)
  sink
}

fn raise_pot(edit sink: Sink) {
  sink.grab(Grip { dish: 0, hold: :body })
  for _ in 0..ticks_in(4.0) {
    sink.move_hand(vec(0.0, min(sink.dishes[0].position.y + 0.3, 18.0)))
    sink.step()
  }
}

test "a drowned pot that's lifted off a sunken dish has no air in it" {
  var sink = covered(each(Kind.cup, Kind.bowl))
  expect sink.is_drowned(0) and sink.survey.hosts[1] == [0]
  raise_pot(edit sink)
  expect sink.survey.hosts[1] == [] and sink.is_drowned(0)
}

test "nor has it when that dish is put away" {
  var sink = covered(each(Kind.cup, Kind.bowl))
  sink.remove(1)
  run(edit sink, 1.0)
  expect sink.is_drowned(0)
}
