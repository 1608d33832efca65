// Bubbles are only ever air that a dish really had. Areas are in square centimeters, of which a
// hundred hold a liter.
import ./dunking_helpers { filled_nest, held_under }
import ./hand { Grip }
import ./helpers { carry, run, ticks_in }
import ./sink { Sink }
import ./standing { Standing }
import ./tally { Tally, in_liters, rounded }
import ./vector { vec }

fn bubbles_in(edit sink: Sink, seconds: F64) -> F64 {
  var risen = 0.0
  for _ in 0..ticks_in(seconds) { risen += sink.step().burps.sum(burp => burp.area) }
  risen
}

fn panel(sink: Sink, dish: Int) -> Text {
  "{Standing(sink, dish).describe(sink)}, {in_liters(rounded(sink.water.in_dishes[dish]))}"
}

test "a bowl that was held under, with the tap in its glass, sinks without bubbles" {
  var sink = held_under(25.0)
  air = sink.air_in(0) + sink.air_in(1)
  sink.plumbing.tap = 0
  sink.let_go()
  expect bubbles_in(edit sink, 6.0) <= air + 2.0
  expect panel(sink, 0) == "Sunk in the sink, 1.06 L"
  expect panel(sink, 1) == "Sunk in the mixing bowl, 0.57 L"
}

test "no bubbles rise when a cup is lifted out of the bowl that the tap sank it in" {
  var sink = filled_nest(:bowl, :cup)
  sink.plumbing.tap = 0
  run(edit sink, 8.0)
  expect panel(sink, 0) == "Sunk in the sink, 0.23 L"
  expect panel(sink, 1) == "Sunk in the bowl, 0.36 L"

  sink.grab(Grip { dish: 1, hold: :body })
  target = sink.dishes[1].position + vec(0.0, 10.0)
  expect carry(edit sink, target, each(0.01, 1.0)) + bubbles_in(edit sink, 2.0) < 2.0
  expect panel(sink, 0) == "Sunk in the sink, 0.69 L"
  expect in_liters(Tally(sink.water).in_dishes) == "1.05 L"
}
