import math { pi }
import ./helpers { has_tangle, keel, run, sink_with }
import ./room

test "a dish is set down so gently that it floats dry" {
  kind: Kind = each(:cup, :bowl, :mixing_bowl, :pan, :pot)
  var sink = sink_with([], depth: 18.0)
  sink.plumbing.tap = 20
  sink.add(set_down(sink, kind, 0.0) else panic("an empty sink has room"))
  run(edit sink, 3.0)
  expect sink.water.in_dishes == [0] and keel(sink.dishes[0]) > 10.0
}

test "however fast dishes are added, none overlaps another or the sink" (
  kinds: List<(Kind, Bool)>,
) {
  var sink = sink_with([], depth: 10.0)
  for (kind, is_overturned) in kinds {
    dish = set_down(sink, kind, if is_overturned { pi } else { 0.0 }) else continue
    expect dish.outline.corners().all(corner => corner.x.abs() < room.side and corner.y > 10.0)
    sink.add(dish)
  }

  expect not has_tangle(sink) and sink.dishes.size <= 12
}

test "a dish that's brought in over another starts above it" {
  sink = sink_with([Dish(:pot, vec(0.0, 4.15))])
  expect bring_in(sink, :cup, 0.0, vec(3.0, 40.0))?.position == vec(3.0, 40.0)
  cup = bring_in(sink, :cup, 0.0, vec(3.0, 5.0)) else panic("there's room above the pot")
  expect 14.0 < keel(cup) < 15.0
}
