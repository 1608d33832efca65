import ./helpers { run, sink_with }

test "the overflow keeps up with a wide open tap" {
  var sink = sink_with([], depth: 23.0)
  sink.plumbing.tap = 100
  run(edit sink, 0.9)
  expect sink.water.drained == 0
  run(edit sink, 10.0)
  expect sink.survey.sink_level().is_near(24.5, 0.02) and sink.water.drained > 0
}

test "pulling the plug drains the sink to the last drop" {
  var sink = sink_with([], depth: 10.0)
  run(edit sink, 1.0)
  expect sink.water.in_sink == 7_600_000
  sink.plumbing.is_plugged = false
  run(edit sink, 12.0)
  expect sink.water.in_sink == 0 and sink.water.drained == 7_600_000
}

test "the faucet takes time to swing, and stops at the end of its reach" {
  var sink = sink_with([])
  sink.plumbing.swing_to(-500.0)
  run(edit sink, 0.1)
  expect sink.plumbing.spout_x.is_near(-11.0, 1e-6)
  run(edit sink, 2.0)
  expect sink.plumbing.spout_x.is_near(-31.0, 1e-6)
}
