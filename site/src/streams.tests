import math { pi }
import ./hand { Grip }
import ./helpers { run, sink_with }
import ./placing { bring_in }
import ./plumbing { TapSetting }
import ./shapes { Kind }
import ./sink { Sink }

// Runs the tap, and waits for it all to land. At a quarter, it gives 1,667 microliters a tick.
fn pour(edit sink: Sink, x: F64, tap: TapSetting = 25, seconds: F64 = 1.0) {
  sink.plumbing.swing_to(x)
  run(edit sink, 1.0)
  sink.plumbing.tap = tap
  run(edit sink, seconds)
  sink.plumbing.tap = 0
  run(edit sink, 2.0)
  expect sink.water.falling.is_empty()
}

const poured = 120 * 1667

test "water lands in the innermost dish that's under the spout" {
  var sink = sink_with([Dish(:pot, vec(0.0, 4.2)), Dish(:bowl, vec(0.0, 3.3))])
  pour(edit sink, 1.0)
  expect sink.water.in_dishes == [0, poured] and sink.water.in_sink == 0
  pour(edit sink, 10.0)
  expect sink.water.in_dishes == [poured, poured] and sink.water.in_sink == 0
  pour(edit sink, 20.0)
  expect sink.water.in_dishes == [poured, poured] and sink.water.in_sink == poured
}

test "water runs off an overturned dish, and none gets through" {
  var sink = sink_with([Dish(Kind.all[each(0..6)], vec(0.0, 10.5), pi)])
  run(edit sink, 1.0)
  pour(edit sink, each(0.0, -2.0))
  expect sink.water.in_dishes == [0] and sink.water.in_sink == poured
}

test "water runs off a bowl that's overturned in a pot, into the pot" {
  var sink = sink_with([Dish(:pot, vec(0.0, 4.2)), Dish(:bowl, vec(0.0, 5.1), pi)])
  pour(edit sink, 0.5)
  expect sink.water.in_dishes == [poured, 0]
}

test "the tap can't reach a dish through its lid, at whatever height that's held" {
  (kind, lid, x) = each((Kind.cup, Kind.pan, 4.0), (Kind.glass, Kind.bowl, 3.5))
  var sink = sink_with([Dish(kind, vec(0.0, 7.0))])
  run(edit sink, 1.0)
  sink.add(bring_in(sink, lid, pi, Vector {}) else panic("there's room for two"))
  run(edit sink, 3.0)
  sink.grab(Grip { dish: 0, hold: :body })
  sink.move_hand(sink.dishes[0].position + vec(0.0, 0.5 * F64(each(0..5))))
  run(edit sink, 2.0)
  pour(edit sink, x)
  expect sink.water.in_dishes == [0, 0] and sink.water.in_sink == poured
}

test "water that runs off a dish falls into the cup that's below it" {
  var sink = sink_with([Dish(:cup, vec(11.0, 2.5)), Dish(:bowl, vec(0.0, 20.0), pi)])
  sink.plumbing.is_plugged = false
  sink.grab(Grip { dish: 1, hold: :body })
  pour(edit sink, 3.0, tap: 20, seconds: 2.0)
  expect sink.water.in_dishes == [240 * 1333, 0] and sink.water.drained == 0
}

test "water that runs off any dish that's held over a pot falls into the pot" {
  lid = each(Kind.cup, Kind.glass, Kind.bowl)
  var sink = sink_with([Dish(:pot, vec(0.0, 4.15)), Dish(lid, vec(0.0, each(22.0, 30.0)), pi)])
  sink.grab(Grip { dish: 1, hold: :body })
  pour(edit sink, each(-1.0, 0.5))
  expect sink.water.in_dishes == [poured, 0]
}

test "a spill that one glass turns back on another stays in the pot that they stand in" {
  var sink = sink_with([
    Dish(:pot, vec(0.0, 4.15)),
    Dish(:glass, vec(-6.0, 7.55)),
    Dish(:glass, vec(2.0, 7.55)),
  ])
  pour(edit sink, 0.0, tap: 30, seconds: 6.0)
  expect sink.water.in_dishes.sum() == 1_440_000 and sink.water.in_sink == 0
}

// The pool that takes a drop which falls into a bowl. The bowl's lips are 6.55 cm up.
fn taker(puddle: F64, spilled_from: F64?) -> Pool {
  var sink = sink_with([Dish(:bowl, vec(0.0, 2.55))])
  sink.fill(:dish(0), puddle)
  var water = copy sink.water
  water.run_tap(100, Flight { position: vec(0.0, 7.0), spilled_from })
  loop {
    if fall(edit water, sink.dishes, sink.survey) is [splash] { return splash.pool }
  }
}

test "a spill joins any dish that it hits, unless that's overflowing from higher up" {
  (low, overflowing) = (40.0, 75.0)
  expect taker(overflowing, none) == :dish(0) and taker(overflowing, 8.0) == :dish(0)
  expect taker(overflowing, 6.6) == :sink
  expect taker(low, each(2.0, 6.6, 8.0)) == :dish(0)
}
