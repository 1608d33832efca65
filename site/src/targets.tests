import ./dish { Dish }
import ./helpers { sink_with }

test "each fitting can be found, even when the faucet points straight out" {
  sink = sink_with([])
  expect target_at(sink, vec(0.5, 51.0), 1.0) == :faucet
  expect target_at(sink, vec(9.6, 31.0), 1.0) == :lever
  expect target_at(sink, vec(1.0, 1.0), 1.0) == :plug
  expect target_at(sink, vec(20.0, 20.0), 1.0) is none
}

test "a dish that covers the plug is taken instead of it" {
  sink = sink_with([Dish(:bowl, vec(0.0, 2.55))])
  expect target_at(sink, vec(0.0, 1.0), 1.0) == :dish(Grip { dish: 0, hold: :body })
}
