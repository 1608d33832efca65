// Water gets past a wall only by going over it. All the water starts on one side of the first
// dish's wall, and other dishes are dropped on its rim or worked round it by hand. The other side
// has to stay dry until some water, wherever it is, has been as high as a lip.
import math { pi }
import random
import ./dish { Dish }
import ./hand { Grip }
import ./helpers { between, hollow_of, run, sink_with, ticks_in }
import ./placing { bring_in, set_down }
import ./polygon { clip_under }
import ./shapes { Kind }
import ./sink { Sink }
import ./vector { Vector, vec }
import ./water { Pool }

data Trial { sink: Sink, dry: Pool, has_reached_a_lip: Bool = false }

fn Trial.new(edit rng: random.Rng) -> Trial {
  (kind, is_inside) = (Kind.all[rng.below(6)], rng.chance(0.5))
  var sink = sink_with([], depth: if is_inside { 0.0 } else { between(edit rng, 2.0, 12.0) })
  sink.add(set_down(sink, kind, 0.0) else panic("an empty sink has room"))
  var tried = Trial { sink, dry: if is_inside { :sink } else { :dish(0) } }
  tried.watch(1.0)
  if is_inside {
    tried.sink.fill(:dish(0), between(edit rng, 0.4, 0.9) * hollow_of(kind))
  }

  tried
}

fn is_any_water_over(sink: Sink, height: F64) -> Bool {
  for index, puddle in sink.survey.puddles {
    if sink.water.in_dishes[index] == 0 { continue }

    // A partition that's slipping out heaps the water up only to press it back, so that doesn't
    // count.
    if sink.survey.partitions[index].any(it => it.is_slipping) { continue }
    if clip_under(puddle.outline, puddle.surface).any(it => it.y >= height) { return true }
  }

  sink.survey.sink_level() >= height
}

fn Trial.watch(edit self, seconds: F64) {
  for _ in 0..ticks_in(seconds) {
    (left, right) = @sink.dishes[0].lips()
    if is_any_water_over(@sink, min(left.y, right.y)) { @has_reached_a_lip = true }
    if @has_reached_a_lip { return }
    @sink.step()
  }
}

fn Trial.lip(self, is_left: Bool) -> Vector {
  (left, right) = @sink.dishes[0].lips()
  if is_left { left } else { right }
}

// Brings in a dish of any kind over a lip. Half are overturned, or nearly, and so likely to hook.
fn Trial.hang(edit self, edit rng: random.Rng) {
  (kind, is_left) = (Kind.all[rng.below(6)], rng.chance(0.3))
  angle = pi + between(edit rng, -1.0, 1.0) * if rng.chance(0.5) { 0.8 } else { pi }
  x = @lip(is_left).x + between(edit rng, -0.6, 0.6) * kind.shape().reach
  @sink.add(bring_in(@sink, kind, angle, vec(x, 0.0)) else return)
  if rng.chance(0.6) {
    @sink.grab(Grip { dish: @sink.dishes.size - 1, hold: :body })
    for _ in 0..1 + rng.below(4) {
      target = @lip(is_left) + vec(between(edit rng, -5.0, 5.0), between(edit rng, -2.0, 4.0))
      @carry(target, between(edit rng, -1.0, 1.0))
    }
  }

  @sink.let_go()
  @watch(2.0)
}

// Moves and turns the hand steadily, over a second.
fn Trial.carry(edit self, target: Vector, turn: F64) {
  start = @sink.hand?.target else panic("a dish is in the hand")
  for done in 1..=20 {
    @sink.move_hand(start + (target - start) * (F64(done) / 20.0))
    @sink.turn_hand(turn / 20.0)
    @watch(0.05)
  }
}

fn trial(seed: Int) -> Trial {
  var rng = random.new(seed)
  var tried = Trial(edit rng)
  for _ in 0..1 + seed % 3 { tried.hang(edit rng) }

  // Last, the first dish is itself tilted, with whatever hangs on it.
  tried.sink.grab(Grip { dish: 0, hold: :body })
  tried.carry(tried.sink.dishes[0].position, between(edit rng, -0.3, 0.3))
  tried
}

// What's on the dry side at the end of a trial, or once any of the hung dishes has been put away.
fn Trial.leak(self) -> Int {
  var most = @sink.water.held_by(@dry)
  for gone in 1..@sink.dishes.size {
    var after = copy self
    after.sink.remove(gone)
    after.watch(0.3)
    most = max(most, after.sink.water.held_by(@dry))
  }

  most
}

test "no water passes a wall while it's all under the lips, whatever hangs on the rim" {
  set_time_limit(300s)
  first = 100 * each(0..10)
  var leaks = List<(Int, Int)>(), seen_out = 0
  for seed in first..first + 100 {
    tried = trial(seed)
    leak = tried.leak()
    if leak > 0 { leaks.push((seed, leak)) }
    if not tried.has_reached_a_lip { seen_out += 1 }
  }

  expect leaks == []
  expect seen_out >= 20
}

// These were found among 40,000 trials.
test "a wall that slips out of a hung dish doesn't take in the water that was outside it" {
  expect trial(each(15431, 23848, 30940)).leak() == 0
}

test "a spill that's wedged in a pan stays in the pan" { expect trial(20513).leak() == 0 }
