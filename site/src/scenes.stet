// The ways that a sink can be laid out to begin with.
import math { pi }
import ./dish { Dish }
import ./plumbing { Plumbing }
import ./sink { Sink }
import ./vector { vec }

pub table Scene | label: Str {
  after_lunch   | "After lunch"
  low_tide      | "Low tide"
  last_orders   | "Last orders"
  empty         | "Empty sink"
}

pub fn Scene.sink(self) -> Sink {
  var sink = Sink()
  match self {
    :after_lunch => lay_after_lunch(edit sink)
    :low_tide => lay_low_tide(edit sink)
    :last_orders => lay_last_orders(edit sink)
    :empty => sink.plumbing = Plumbing(-14.0)
  }

  sink
}

// One of each trick: a cup afloat in a pot, a bowl with a puddle, and a glass that's full of air.
fn lay_after_lunch(edit sink: Sink) {
  sink.add(Dish(:pot, vec(-21.5, 13.2), 0.03))
  sink.add(Dish(:cup, vec(-24.0, 16.9), 0.1))
  sink.add(Dish(:bowl, vec(5.5, 18.0), -0.12))
  sink.add(Dish(:glass, vec(30.0, 14.6), pi))
  sink.fill(:sink, 1060.0)
  sink.fill(:dish(0), 150.0)
  sink.fill(:dish(2), 12.0)
  sink.plumbing = Plumbing(20.0)
  sink.plumbing.tap = 15
}

// Everything is aground, and the rising water lifts one dish after another.
fn lay_low_tide(edit sink: Sink) {
  sink.add(Dish(:pan, vec(-25.5, 1.7)))
  sink.add(Dish(:cup, vec(-28.0, 3.3)))
  sink.add(Dish(:bowl, vec(1.5, 2.6)))
  sink.add(Dish(:mixing_bowl, vec(26.0, 3.9)))
  sink.plumbing = Plumbing(12.0)
  sink.plumbing.tap = 40
}

fn lay_last_orders(edit sink: Sink) {
  for x in [-27.0, -13.0, 13.0, 27.0] { sink.add(Dish(:glass, vec(x, 20.0), pi)) }
  sink.fill(:sink, 1500.0)
  sink.plumbing = Plumbing(-20.0)
}
