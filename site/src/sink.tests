// Rough play: whatever a player does, and in whatever order, the brief's rules hold in every tick.
import math { pi }
import random
import ./helpers { between, has_tangle, sink_with, ticks_in }
import ./hand { Hold }
import ./placing { bring_in, set_down }
import ./shapes { Kind }
import ./topping_up { refusal }
import ./vector { vec }

// Adds a dish as a click on the rack does, or a drag from it.
fn take_from_rack(edit sink: Sink, edit rng: random.Rng, point: Vector) {
  (kind, angle) = (Kind.all[rng.below(6)], if rng.chance(0.5) { pi } else { 0.0 })
  if rng.chance(0.5) { return sink.add(set_down(sink, kind, angle) else return) }
  sink.add(bring_in(sink, kind, angle, point) else return)
  sink.grab(Grip { dish: sink.dishes.size - 1, hold: :body })
  sink.move_hand(point)
}

fn act(edit sink: Sink, edit rng: random.Rng) {
  point = vec(between(edit rng, -45.0, 45.0), between(edit rng, -5.0, 50.0))
  match rng.below(14) {
    0 | 1 | 2 if sink.dishes.size < 12 => {
      dish = Dish(Kind.all[rng.below(6)], vec(0.4 * point.x, 50.0), between(edit rng, 0.0, 6.3))
      if not sink.dishes.any(other => other.is_near(dish)) { sink.add(dish) }
    }
    12 | 13 => take_from_rack(edit sink, edit rng, point)
    3 => sink.plumbing.tap = rng.below(101)
    4 => sink.plumbing.is_plugged = rng.chance(0.7)
    5 => sink.plumbing.swing_to(point.x)
    6 if rng.chance(0.3) and not sink.dishes.is_empty() => sink.remove(rng.below(sink.dishes.size))
    7 => sink.let_go()
    _ if not sink.dishes.is_empty() => {
      sink.grab(Grip { dish: rng.below(sink.dishes.size), hold: Hold.all[rng.below(3)] })
      sink.move_hand(point)
      sink.turn_hand(between(edit rng, -3.0, 3.0))
    }
    else => return
  }
}

// Presses Top up a few times at once, for any dish.
fn top_up_any(edit sink: Sink, edit rng: random.Rng) {
  if sink.dishes.is_empty() { return }
  index = rng.below(sink.dishes.size)
  for _ in 0..=rng.below(8) {
    if refusal(sink, index) is none { sink.top_up(index) }
  }
}

// Makes a tick's crossings one at a time, so that each can be judged by itself. Those and the
// splashes have to account for all that the real tick did to each dish's water.
fn check_rims(before: Sink, after: Sink, news: News) {
  var water = copy before.water
  for index, dish in before.dishes {
    earlier = copy water
    before.mouth(index).pass_water(dish, before.survey, edit water)
    check_crossing(before, index, earlier, water)
  }

  for index, amount in water.in_dishes {
    landed = news.splashes.filter(it => it.pool == :dish(index)).sum(it => amount_of(it.area))
    expect after.water.in_dishes[index] == amount + landed
  }
}

// This reads the levels afresh, and doesn't ask the Mouth whose answer it's checking.
fn check_crossing(sink: Sink, index: Int, before: Water, after: Water) {
  own = Pool.dish(index)
  gained = after.held_by(own) - before.held_by(own)
  if gained == 0 { return }

  hung_on = sink.survey.partitions[index].map(it => it.owner)
  outer_pools = (sink.survey.hosts[index] + hung_on).map(it => Pool.dish(it)) + [Pool.sink]
  other = outer_pools.first_where(pool => after.held_by(pool) == before.held_by(pool) - gained)
  if gained > 0 {
    giver = other else panic("a dish took water from a pool that it isn't in or on")
    expect is_higher_at_a_lip(sink, index, giver, own) and is_mouth_in(sink, index, giver)
  } else if other is some(taker) {
    // A full dish also gives up what it has no room for, however deep it lies.
    excess = amount_of(sink.survey.puddles[index].heaped * sink.dishes[index].mouth_width())
    expect is_higher_at_a_lip(sink, index, own, taker) or -gained <= excess
  } else {
    expect after.falling.last()?.amount == -gained
    expect outer_pools.any(pool => is_higher_at_a_lip(sink, index, own, pool))
  }
}

// Whether one pool's water stands over a lip of a dish, and over another pool's water there.
fn is_higher_at_a_lip(sink: Sink, index: Int, higher: Pool, lower: Pool) -> Bool {
  (left, right) = sink.dishes[index].lips()
  [left, right].any(lip => {
    sink.survey.basin(higher).surface.depth_of(lip)
      > max(sink.survey.basin(lower).surface.depth_of(lip), 0.0)
  })
}

// Whether a pool's water is right beside any part of a dish's mouth. That part may be a sliver, so
// this looks more and more closely.
fn is_mouth_in(sink: Sink, index: Int, pool: Pool) -> Bool {
  (left, right) = sink.dishes[index].lips()
  for steps in [8, 1000, 1_000_000] {
    for step in 0..=steps {
      point = left + (right - left) * (F64(step) / F64(steps))
      is_wet = sink.survey.basin(pool).surface.depth_of(point) > 0.0
      if is_wet and is_beside(sink, index, point, pool) { return true }
    }
  }

  false
}

// On the inner side of a wall that a dish hangs on, that's the wall's own dish.
fn is_beside(sink: Sink, index: Int, point: Vector, pool: Pool) -> Bool {
  sink.survey.pool_beside(index, point) == pool
    or sink.survey.partitions[index].any(
      it => pool == :dish(it.owner) and it.side_of(point) == :inner
    )
}

fn check_dishes(sink: Sink) {
  expect not has_tangle(sink)
  for dish in sink.dishes {
    expect dish.outline.corners().all(it => it.x.abs() < room.side + 0.5 and -0.5 < it.y < 150.0)
  }
}

// Returns how many of the moves left twelve dishes in the sink.
fn play(seed: Int, moves: Int, tops_up: Bool = false) -> Int {
  var rng = random.new(seed), sink = sink_with([], depth: F64(seed % 4) * 7.0), crowded = 0
  for _ in 0..moves {
    act(edit sink, edit rng)
    expect sink.dishes.size <= 12
    if sink.dishes.size == 12 { crowded += 1 }
    for _ in 0..ticks_in(0.5) {
      if tops_up and rng.chance(0.03) { top_up_any(edit sink, edit rng) }
      before = copy sink
      news = sink.step()
      check_rims(before, sink, news)
      check_dishes(sink)
    }
  }

  crowded
}

test "the rules hold through a minute of rough play" {
  set_time_limit(300s)
  expect play(each(0..16), 120) > 0
}

test "the rules hold through rough play in which dishes are topped up all the while" {
  set_time_limit(300s)
  expect play(each(16..20), 120, tops_up: true) > 0
}
