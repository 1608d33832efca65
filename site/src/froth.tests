import ./dish { Dish }
import ./helpers { sink_with, ticks_in }
import ./scenes { Scene }

test "a glass's air comes up as bubbles of the same area, which all burst" {
  var sink = sink_with([Dish(:glass, vec(0.0, 6.0), 1.2)], depth: 22.0)
  var froth = Froth(sink), burped = 0.0, burst = 0.0
  for _ in 0..ticks_in(5.0) {
    news = sink.step()
    burped += news.burps.sum(burp => burp.area)
    burst += froth.step(sink, news).sum(radius => pi * radius * radius)
  }

  // The last bubble may be bigger than the air that was left.
  expect burped > 40.0 and burped - 0.3 <= burst < burped + pi * 1.9 * 1.9
  expect froth.bubbles.is_empty()
}

test "the tap whips up a limited number of suds, which go once the sink has drained" {
  var sink = Scene.empty.sink(), froth = Froth(sink)
  expect froth.suds.is_empty()
  sink.plumbing.tap = 100
  for _ in 0..ticks_in(30.0) {
    news = sink.step()
    _ = froth.step(sink, news)
  }

  expect 300 < froth.suds.size <= most_suds
  sink.plumbing.tap = 0
  sink.plumbing.is_plugged = false
  for _ in 0..ticks_in(30.0) {
    news = sink.step()
    _ = froth.step(sink, news)
  }

  expect froth.suds.is_empty() and froth.spray.is_empty()
}
