// Where each of a ring of dishes is in the next, no order of painting has every host before its
// guests. These build a ring on the page, and compare its picture with a twin of its sink.
import math { pi }
import test_tabs { BrowserTab, wait }
import ./helpers { run, sink_with }
import ./page_helpers { drop_at, empty_sink, is_water_at, liters }
import ./placing { bring_in }
import ./polygon { contains, nearest_on_edge }
import ./shapes { Kind }
import ./sink { Sink }
import ./vector { Vector, vec }

with test_tabs

// Drops the same dish on the page and in its twin.
fn drop_in(tab: BrowserTab, edit twin: Sink, kind: Kind, x: F64, is_overturned: Bool) {
  if tab.is_checked("Upside down") != is_overturned { tab.click("Upside down") }
  drop_at(tab, kind.label, x)

  angle = if is_overturned { pi } else { 0.0 }
  twin.add(bring_in(twin, kind, angle, vec(x, 1.0)) else panic("there's room for three"))
  run(edit twin, 4.0)
}

// The points that are in more than one hollow, and well clear of any wall, mouth or edge of the
// water.
fn shared_points(sink: Sink) -> List<Vector> {
  edges = sink.dishes.flat_map(dish => dish.outline.edges())
  mouths = sink.dishes.map(dish => dish.lips())
  nudges = [vec(0.5, 0.5), vec(0.5, -0.5), vec(-0.5, 0.5), vec(-0.5, -0.5)]
  grid = List.filled_by(76 * 30, i => vec(F64(i % 76) - 37.5, F64(i / 76)))
  grid.filter(point => {
    sink.dishes.count(dish => contains(dish.outline.cavity, point)) > 1
      and edges.all(it => (nearest_on_edge(it.from, it.to, point) - point).length() > 1.0)
      and mouths.all(it => (nearest_on_edge(it.0, it.1, point) - point).length() > 0.5)
      and nudges.all(nudge => is_wet(sink, point + nudge) == is_wet(sink, point))
  })
}

// Whether a point is in some dish's water, and in none of that dish's guests.
fn is_wet(sink: Sink, point: Vector) -> Bool {
  around = [0, 1, 2].filter(dish => contains(sink.dishes[dish].outline.cavity, point))
  around.any(dish => {
    sink.survey.puddles[dish].surface.depth_of(point) > 0.0
      and not around.any(other => sink.survey.hosts[other].has(dish))
  })
}

test "in a ring of dishes, the picture shows each guest's own water and none of its host's" {
  set_time_limit(120s)
  tab = empty_sink()
  tab.type("Tap", "100")
  wait(9s)
  tab.type("Tap", "0")
  wait(1s)
  var twin = sink_with([], depth: liters(tab).sink * 100.0 / 76.0)
  drops = each(
    [(Kind.pan, 6.0, false), (Kind.pot, -10.0, true), (Kind.mixing_bowl, 3.0, true)],
    [(Kind.mixing_bowl, 3.0, false), (Kind.pot, -3.0, false), (Kind.pot, 9.0, true)],
  )
  for (kind, x, is_overturned) in drops { drop_in(tab, edit twin, kind, x, is_overturned) }
  expect [0, 1, 2].all(dish => twin.survey.is_within(dish, dish))
  expect liters(tab).dishes.is_near(F64(twin.water.in_dishes.sum()) / 1e6, 0.03)

  tab.hover("Tap")
  wait(1s)
  points = shared_points(twin)
  expect points.any(it => is_wet(twin, it)) and points.any(it => not is_wet(twin, it))
  expect points.filter(it => is_water_at(tab, it.x, it.y) != is_wet(twin, it)) == []
}
