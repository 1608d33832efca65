// Every kind of dish is pressed into every other, and dishes are dropped in random piles. Once
// they've settled, they're measured point by point, without the clipping that the survey relies on.
import math { pi }
import random
import ./dish { Dish }
import ./hand { Grip }
import ./helpers { keel, run, sink_with, words_for }
import ./pile_helpers { crowd, flood, is_on_dry_side, pile, wall_points }
import ./placing { bring_in }
import ./polygon { contains, nearest_on_edge }
import ./room { area_of }
import ./shapes { Kind }
import ./sink { Sink }
import ./standing { Standing }
import ./vector { Vector, vec }
import ./water { Pool }

fn check_nesting(sink: Sink) {
  hosts = sink.survey.hosts
  for guest, dish in sink.dishes {
    points = wall_points(dish)
    for host, other in sink.dishes {
      if host == guest or not points.any(point => contains(other.outline.cavity, point)) {
        continue
      }

      // It's in that dish, unless that's a smaller one which is hooked into it.
      is_smaller = (other.kind.shape().hull_area, guest) < (dish.kind.shape().hull_area, host)
      expect hosts[guest].has(host) or (is_smaller and hosts[host].has(guest))
      expect hosts[guest].has(host) != hosts[host].has(guest)
    }

    // It's in no dish that's clear of it.
    for host in hosts[guest] {
      hollow = sink.dishes[host].outline.cavity
      is_hooked = wall_points(sink.dishes[host]).any(point => contains(dish.outline.hull, point))
      expect is_hooked or points.any(point => distance_to(hollow, point) < 0.7)
    }

    // Each part of it displaces the innermost pool round it, and no other. A dry side has none.
    for point in points {
      around = hosts[guest].filter(host => contains(sink.dishes[host].outline.cavity, point))
      (innermost, displaced) = (innermost_of(sink, around), pools_displaced(sink, guest, point))
      is_dry = innermost.any(pool => is_on_dry_side(sink, pool, point))
      expect innermost.any(pool => displaced == [pool]) or (is_dry and displaced.is_empty())
    }

    said = words_for(sink)[guest]
    expect said == "In your hand"
      or innermost_of(sink, hosts[guest])
        .any(pool => said.ends_with(" in the {name_of(sink, pool)}"))
  }
}

fn distance_to(hollow: [Vector], point: Vector) -> F64 {
  if contains(hollow, point) { return 0.0 }
  nearest = List.filled_by(hollow.size, i => {
    nearest_on_edge(hollow[i], hollow[(i + 1) % hollow.size], point)
  })

  nearest.map(it => (it - point).length()).min() else panic("a hollow has edges")
}

fn pools_displaced(sink: Sink, dish: Int, point: Vector) -> List<Pool> {
  (List.filled_by(sink.dishes.size, i => Pool.dish(i)) + [Pool.sink]).filter(pool => {
    sink.survey.basin(pool).guests
      .any(it => it.dish == dish and it.hull.size > 2 and contains(it.hull, point))
  })
}

// Those of a group that have none of the others in them. If each has, any of them will do.
fn innermost_of(sink: Sink, group: [Int]) -> List<Pool> {
  if group.is_empty() { return [:sink] }
  inner = group.filter(dish => not group.any(other => sink.survey.hosts[other].has(dish)))
  group.filter(dish => inner.is_empty() or inner.has(dish)).map(dish => Pool.dish(dish))
}

fn name_of(sink: Sink, pool: Pool) -> Text {
  if pool is :dish(index) { sink.dishes[index].kind.label.lower_ascii() } else { "sink" }
}

// The area of a dish's hollow that none of its guests takes up, counted on a fine grid. Any space
// that a whole ring of them shares is free too, which is a known gap.
fn room_in(sink: Sink, host: Int) -> F64 {
  dish = sink.dishes[host]
  guests = List.filled_by(sink.dishes.size, i => i).filter(i => sink.survey.hosts[i].has(host))

  // The grid is askew, so that no level edge runs along one of its rows.
  (step, count) = (vec(0.19, 0.07), (5.0 * dish.reach()).to_int_clamped(0, 200))
  var free = 0.0
  for across in -count..=count {
    for up in -count..=count {
      point = dish.position + step * F64(across) + step.left() * F64(up)
      if not contains(dish.outline.cavity, point) { continue }
      takers = guests.filter(i => contains(sink.dishes[i].outline.hull, point))
      if takers.all(i => takers.any(other => sink.survey.hosts[i].has(other))) {
        free += step.dot(step)
      }
    }
  }

  free
}

fn check_room(sink: Sink) {
  for index, amount in sink.water.in_dishes { expect area_of(amount) < room_in(sink, index) + 1.0 }
}

fn depth_at(sink: Sink, dish: Int, point: Vector) -> F64 {
  sink.survey.basin(sink.survey.pool_beside(dish, point)).surface.depth_of(point)
}

// What the panel says of each dish that has come to rest is true of it.
fn check_footings(sink: Sink) {
  var later = copy sink
  run(edit later, 0.5)
  for index, dish in sink.dishes {
    if (later.dishes[index].position - dish.position).length() > 0.005 { continue }
    footing = Standing(sink, index).footing
    expect footing is :afloat | :resting | :sunk
    if keel(dish) < 0.0 { expect footing != :afloat }

    // Those points miss the outer corner of a lip, which can be in another dish's pocket of air.
    depths = wall_points(dish).map(point => depth_at(sink, index, point))
    is_tip_dry = dish.outline.hull.any(corner => {
      sink.survey.pool_beside(index, corner) != :sink and depth_at(sink, index, corner) <= 0.0
    })

    if depths.all(depth => depth > 0.8) and not is_tip_dry { expect footing == :sunk }
    if depths.any(depth => depth < -0.1) { expect footing != :sunk }
    if depths.all(depth => depth < -0.8) { expect footing == :resting }
  }
}

fn check_rules(sink: Sink) {
  check_nesting(sink)
  check_room(sink)
  check_footings(sink)
}

test "a dish that's pressed into another at any angle is in it, and still is once it's let go" {
  set_time_limit(300s)
  var sink = sink_with([Dish(Kind.all[each(0..6)], vec(0.0, 7.0))])
  run(edit sink, 0.5)
  (kind, angle) = (Kind.all[each(0..6)], F64(each(0..8)) * pi / 4.0)
  sink.add(bring_in(sink, kind, angle, Vector {}) else panic("there's room for two"))
  sink.grab(Grip { dish: 1, hold: :body })
  sink.move_hand(Vector {})
  run(edit sink, 1.0)
  check_nesting(sink)
  sink.let_go()
  run(edit sink, 4.0)
  check_nesting(sink)
  check_footings(sink)
}

test "the rules hold in a pile that has settled" {
  set_time_limit(300s)
  var sink = pile(each(0..120))
  check_rules(sink)
  flood(edit sink)
  check_rules(sink)
}

// These were found among 2,400 piles. Each has a blocked lip, or a ring of dishes.
test "a pile can't keep its excess by handing it round" {
  set_time_limit(120s)
  var sink = pile(each(255, 296, 385, 420, 431, 440, 466, 485, 531, 566, 695, 1690))
  flood(edit sink)
  check_room(sink)
}

test "the rules hold in a sink that's full of dishes" {
  set_time_limit(300s)
  var sink = crowd(each(15..30))
  expect sink.dishes.size == 12
  check_rules(sink)
  flood(edit sink)
  check_rules(sink)
}
