// One dish is hung on the rim of another, which is the first in the sink.
import math { pi }
import ./dish { Dish }
import ./hand { Grip }
import ./helpers { run, sink_with, ticks_in }
import ./placing { bring_in, set_down }
import ./shapes { Kind }
import ./sink { Sink }
import ./standing { Standing }
import ./vector { vec }

fn is_liters(amount: Int, liters: F64) -> Bool { (F64(amount) / 1e6).is_near(liters, 0.005) }

fn run_tap(edit sink: Sink, seconds: F64) {
  sink.plumbing.tap = 30
  run(edit sink, seconds)
  sink.plumbing.tap = 0
  run(edit sink, 8.0)
}

fn alone(kind: Kind, depth: F64) -> Sink {
  var sink = sink_with([], depth)
  sink.add(set_down(sink, kind, 0.0) else panic("an empty sink has room"))
  run(edit sink, 4.0)
  sink
}

// A dish in the dry, unplugged sink, that the tap has run into.
fn filled(kind: Kind, seconds: F64) -> Sink {
  var sink = alone(kind, 0.0)
  sink.plumbing.is_plugged = false
  run_tap(edit sink, seconds)
  sink
}

// Adds an overturned dish just above the right lip, with its middle `offset` outside it.
fn add_over_lip(edit sink: Sink, kind: Kind, offset: F64) {
  x = sink.dishes[0].lips().1.x + offset
  sink.add(bring_in(sink, kind, pi, vec(x, 0.0)) else panic("there's room for it"))
}

// Lowers the newest dish at 4 cm a second, and lets go.
fn lower(edit sink: Sink, distance: F64) {
  newest = sink.dishes.size - 1
  (start, ticks) = (sink.dishes[newest].position, ticks_in(distance / 4.0))
  sink.grab(Grip { dish: newest, hold: :body })
  for done in 1..=ticks {
    sink.move_hand(start - vec(0.0, distance * F64(done) / F64(ticks)))
    sink.step()
  }

  sink.let_go()
  run(edit sink, 10.0)
}

fn hang(edit sink: Sink, kind: Kind, offset: F64) {
  add_over_lip(edit sink, kind, offset)
  lower(edit sink, 6.0)
}

test "a dish keeps its water when an overturned one is hung on its rim" {
  (kind, seconds, liters, hung) = each(
    (Kind.pot, 11.0, 2.64, Kind.cup),
    (Kind.pot, 11.0, 2.64, Kind.bowl),
    (Kind.mixing_bowl, 5.0, 1.2, Kind.cup),
  )
  var sink = filled(kind, seconds)
  hang(edit sink, hung, each(-1.0, 0.0, 0.35, 1.0, 2.0))
  expect is_liters(sink.water.in_dishes.sum(), liters) and sink.water.drained == 0
}

test "a floating pot takes in none of the sink by way of a dish on its rim" {
  (depth, puddle, hung, offset) = each((8.0, 100.0, Kind.cup, 1.0), (20.0, 0.0, Kind.bowl, 0.0))
  var sink = alone(:pot, depth)
  if puddle > 0.0 { sink.fill(:dish(0), puddle) }
  run(edit sink, 4.0)
  held = sink.water.in_dishes[0]
  add_over_lip(edit sink, hung, offset + each(0.0, 0.35))
  for _ in 0..ticks_in(15.0) {
    (left, right) = sink.dishes[0].lips()
    if sink.survey.sink_level() > min(left.y, right.y) { return }
    sink.step()
    expect sink.water.in_dishes[0] <= held
  }
}

test "a pot with a cup on its rim still fills to its lip, and overflows" {
  var sink = filled(:pot, 11.0)
  hang(edit sink, :cup, each(-1.0, 0.0, 0.35, 1.0, 2.0))
  run_tap(edit sink, 6.0)
  expect sink.survey.puddles[0].surface.depth_of(sink.dishes[0].lips().1).abs() < 0.2
  expect sink.water.drained > 800_000 and sink.survey.hosts[1] == [0]
}

test "a cup that's pushed to the bottom of a pot fills, and the pot loses nothing" {
  var sink = filled(:pot, 11.0)
  sink.add(Dish(:cup, vec(0.0, 18.0)))
  lower(edit sink, 16.0)
  expect Standing(sink, 1).describe(sink) == "Sunk in the pot"
  expect is_liters(sink.water.in_dishes[1], 0.36) and is_liters(sink.water.in_dishes.sum(), 2.64)
}
