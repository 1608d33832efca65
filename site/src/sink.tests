// Rough play: whatever a player does, and in whatever order, the brief's rules hold in every tick.
import math { pi }
import random
import ./helpers { has_tangle, sink_with, ticks_in }
import ./hand { Hold }
import ./placing { bring_in, set_down }
import ./shapes { Kind }
import ./vector { vec }

fn between(edit rng: random.Rng, low: F64, high: F64) -> F64 { low + (high - low) * rng.float() }

// Adds a dish as a click on the rack does, or a drag from it.
fn take_from_rack(edit sink: Sink, edit rng: random.Rng, point: Vector) {
  (kind, angle) = (Kind.all[rng.below(6)], if rng.chance(0.5) { pi } else { 0.0 })
  if rng.chance(0.5) { return sink.add(set_down(sink, kind, angle) else return) }
  sink.add(bring_in(sink, kind, angle, point) else return)
  sink.grab(Grip { dish: sink.dishes.size - 1, hold: :body })
  sink.move_hand(point)
}

fn act(edit sink: Sink, edit rng: random.Rng) {
  point = vec(between(edit rng, -45.0, 45.0), between(edit rng, -5.0, 50.0))
  match rng.below(14) {
    0 | 1 | 2 if sink.dishes.size < 12 => {
      dish = Dish(Kind.all[rng.below(6)], vec(0.4 * point.x, 50.0), between(edit rng, 0.0, 6.3))
      if not sink.dishes.any(other => other.is_near(dish)) { sink.add(dish) }
    }
    12 | 13 => take_from_rack(edit sink, edit rng, point)
    3 => sink.plumbing.tap = rng.below(101)
    4 => sink.plumbing.is_plugged = rng.chance(0.7)
    5 => sink.plumbing.swing_to(point.x)
    6 if rng.chance(0.3) and not sink.dishes.is_empty() => sink.remove(rng.below(sink.dishes.size))
    7 => sink.let_go()
    _ if not sink.dishes.is_empty() => {
      sink.grab(Grip { dish: rng.below(sink.dishes.size), hold: Hold.all[rng.below(3)] })
      sink.move_hand(point)
      sink.turn_hand(between(edit rng, -3.0, 3.0))
    }
    else => return
  }
}

// These read the levels afresh, and don't ask the Mouth whose answer they're checking.
fn is_over_a_lip(sink: Sink, index: Int, pool: Pool) -> Bool {
  (left, right) = sink.dishes[index].lips()
  [left, right].any(lip => sink.survey.basin(pool).surface.depth_of(lip) > 0.0)
}

// Whether any of a dish's mouth is under the water that's right beside it.
fn is_mouth_wet(sink: Sink, index: Int) -> Bool {
  (left, right) = sink.dishes[index].lips()
  List.filled_by(9, i => left + (right - left) * (F64(i) / 8.0)).any(point => {
    sink.survey.basin(sink.survey.pool_beside(index, point)).surface.depth_of(point) > 0.0
  })
}

fn check_rims(before: Sink, after: Sink, news: News) {
  for index in 0..before.dishes.size {
    own = Pool.dish(index)

    // A host also trades water with its guests, and a splash comes from above.
    if before.survey.hosts.any(hosts => hosts.has(index)) { continue }
    if news.splashes.any(splash => splash.pool == own) { continue }

    gained = after.water.in_dishes[index] - before.water.in_dishes[index]
    if gained > 0 { expect is_mouth_wet(before, index) }
    if gained < 0 { expect is_over_a_lip(before, index, own) }
    if gained != 0 and before.survey.hosts[index].is_empty() {
      puddle = before.survey.puddles[index]
      (left, right) = before.dishes[index].lips()
      levels =
        [left, right].map(lip => puddle.surface.height_at(lip.x) - before.survey.sink_level())
      if gained > 0 {
        expect is_over_a_lip(before, index, :sink) and levels.any(it => it < 0.0)
      }

      if gained < 0 { expect puddle.heaped > 0.0 or levels.any(it => it > 0.0) }
    }
  }
}

fn check_dishes(sink: Sink) {
  expect not has_tangle(sink)
  for dish in sink.dishes {
    expect dish.outline.corners().all(it => it.x.abs() < room.side + 0.5 and -0.5 < it.y < 150.0)
  }
}

// Returns how many of the moves left twelve dishes in the sink.
fn play(seed: Int, moves: Int) -> Int {
  var rng = random.new(seed), sink = sink_with([], depth: F64(seed % 4) * 7.0), crowded = 0
  for _ in 0..moves {
    act(edit sink, edit rng)
    expect sink.dishes.size <= 12
    if sink.dishes.size == 12 { crowded += 1 }
    for _ in 0..ticks_in(0.5) {
      before = copy sink
      news = sink.step()
      check_rims(before, sink, news)
      check_dishes(sink)
    }
  }

  crowded
}

test "the rules hold through a minute of rough play" {
  set_time_limit(300s)
  expect play(each(0..16), 120) > 0
}
