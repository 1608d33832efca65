// Archimedes, on dishes that are drawn at random. Areas are counted on a grid or worked out from
// the sink's level, without the clipping that the simulation relies on.
import random
import ./dish { Dish }
import ./helpers { keel, run, sink_with }
import ./pile_helpers { crowd, is_on_dry_side, is_still, pile }
import ./placing { bring_in }
import ./polygon { contains }
import ./room { area_of, gravity, tick }
import ./shapes { Kind }
import ./sink { Sink }
import ./vector { Vector, vec }
import ./water { Pool }

const step = 0.125
const cell = step * step

// One point from each of a grid's cells, if it's within a convex outline. Each is placed at random
// in its cell, so that they don't line up along an edge.
fn grid_in(outline: [Vector]) -> List<Vector> {
  var rng = random.new(0), points = List<Vector>()
  (left, right) = cells_spanned(outline.map(corner => corner.x))
  (bottom, top) = cells_spanned(outline.map(corner => corner.y))
  for across in left..=right {
    for up in bottom..=top {
      point = vec(F64(across) + rng.float(), F64(up) + rng.float()) * step
      if contains(outline, point) { points.push(point) }
    }
  }

  points
}

fn cells_spanned(positions: [F64]) -> (Int, Int) {
  cells = positions.map(position => (position / step).floor().to_int_clamped())
  (cells.min() else 0, cells.max() else 0)
}

fn is_under(sink: Sink, pool: Pool, point: Vector) -> Bool {
  sink.survey.basin(pool).surface.depth_of(point) > 0.0 and not is_on_dry_side(sink, pool, point)
}

// The pool whose hollow a part of a dish is in.
fn pool_round(sink: Sink, index: Int, point: Vector) -> Pool {
  host = sink.survey.hosts[index].first_where(it => contains(sink.dishes[it].outline.cavity, point))
  :dish(host else return :sink)
}

// The area of a dish that's under whichever water is immediately around it.
fn displaced(sink: Sink, index: Int) -> F64 {
  points = grid_in(sink.dishes[index].outline.hull)
  cell * F64(points.count(point => is_under(sink, pool_round(sink, index, point), point)))
}

// The area under a dish's own level. That's its water, and what its guests press on that with.
fn load(sink: Sink, index: Int) -> F64 {
  points = grid_in(sink.dishes[index].outline.cavity)
  cell * F64(points.count(point => is_under(sink, :dish(index), point)))
}

// What a still dish doesn't displace, something bears. That's nothing if it floats free.
fn check_weights(sink: Sink) {
  for index, dish in sink.dishes {
    borne = sink.contacts.support_of(index) / (gravity * tick)
    expect (dish.kind.mass + load(sink, index)).is_near(displaced(sink, index) + borne, 1.0)
  }
}

// The open space under a pool's surface is what its water fills. Where a rim is hooked into a
// guest, both the rim and the guest take up room, so the water may be less by that much.
fn check_level(sink: Sink, pool: Pool) {
  var open = 0.0, taken_twice = 0.0
  for point in grid_in(sink.survey.basin(pool).outline) {
    if not is_under(sink, pool, point) { continue }
    var takers = 0
    for index, dish in sink.dishes {
      if pool == :dish(index) or not contains(dish.outline.hull, point) { continue }
      if pool_round(sink, index, point) == pool { takers += 1 }
    }

    if takers == 0 { open += cell } else { taken_twice += cell * F64(takers - 1) }
  }

  // So do the floor and a heavy dish that has dented it.
  if pool == :sink {
    for dish in sink.dishes {
      taken_twice += cell * F64(grid_in(dish.outline.hull).count(point => point.y < 0.0))
    }
  }

  expect open - taken_twice - 1.0 < area_of(sink.water.held_by(pool)) < open + 1.0
}

fn check_levels(sink: Sink) {
  check_level(sink, :sink)
  for index in 0..sink.dishes.size { check_level(sink, :dish(index)) }
}

test "in a pile, each level fits its water, and each still dish's weight is accounted for" {
  set_time_limit(300s)
  sink = if each(false, true) { crowd(each(30..40)) } else { pile(each(160..200)) }
  check_levels(sink)
  if is_still(sink) { check_weights(sink) }
}

test "the sink's level fits its water under a pot that's heavily laden" {
  check_levels(pile(each(2110, 2415, 2580)))
}

type Percent = Int where 0 <= it <= 100

fn drop_in(edit sink: Sink, kind: Kind, x: F64, tilt: Percent, puddle: Percent) {
  angle = 0.004 * F64(tilt - 50)
  sink.add(bring_in(sink, kind, angle, vec(x, 0.0)) else panic("there's room for two"))
  spare = kind.shape().hull_area - kind.mass
  if puddle > 0 {
    sink.fill(:dish(sink.dishes.size - 1), 0.005 * F64(puddle) * spare)
  }

  run(edit sink, 4.0)
}

test "whatever floats raises the sink's level by its whole weight" (
  depth: Percent,
  kinds: (Kind, Kind?),
  tilts: (Percent, Percent),
  puddles: (Percent, Percent),
  offset: Percent,
) {
  set_time_limit(120s)
  var sink = sink_with([], depth: 15.0 + 0.04 * F64(depth))
  drop_in(edit sink, kinds.0, 0.0, tilts.0, puddles.0)
  if kinds.1 is some(kind) {
    drop_in(edit sink, kind, 0.2 * F64(offset), tilts.1, puddles.1)
  }

  run(edit sink, 12.0)
  check_levels(sink)
  if not is_still(sink) { return }
  check_weights(sink)

  // A dish can also wedge itself against a side.
  is_clear = sink.dishes.all(dish => {
    keel(dish) > 0.1 and dish.outline.corners().all(it => 0.5 < it.y and it.x.abs() < 37.5)
  })

  weight = sink.dishes.sum(dish => dish.kind.mass) + area_of(sink.water.in_dishes.sum())
  raised = 2.0 * room.side * sink.survey.sink_level() - area_of(sink.water.in_sink)
  if is_clear { expect raised.is_near(weight, 0.1) }
}
