// Bubbles are only ever air that a dish really had. Areas are in square centimeters, of which a
// hundred hold a liter.
import random
import ./dunking_helpers { dunk, filled_nest, held_under, nest }
import ./hand { Grip }
import ./helpers { carry, run, run_deep, ticks_in, words_for }
import ./partitions { Partition }
import ./sink { Sink }
import ./survey { Survey }
import ./tally { Tally, in_liters, rounded }
import ./vector { vec }

fn bubbles_in(edit sink: Sink, seconds: F64) -> F64 {
  var risen = 0.0
  for _ in 0..ticks_in(seconds) { risen += sink.step().burps.sum(burp => burp.area) }
  risen
}

fn puddles(sink: Sink) -> List<Text> {
  sink.water.in_dishes.map(amount => in_liters(rounded(amount)))
}

test "a bowl that was held under, with the tap in its glass, sinks without bubbles" {
  var sink = held_under(25.0)
  air = sink.air_in(0) + sink.air_in(1)
  sink.plumbing.tap = 0
  sink.let_go()
  expect bubbles_in(edit sink, 6.0) <= air + 2.0
  expect words_for(sink) == ["Sunk in the sink", "Sunk in the mixing bowl"]
  expect puddles(sink) == ["1.06 L", "0.57 L"]
}

test "no bubbles rise when a cup is lifted out of the bowl that the tap sank it in" {
  var sink = filled_nest(:bowl, :cup)
  sink.plumbing.tap = 0
  run(edit sink, 8.0)
  expect words_for(sink) == ["Sunk in the sink", "Sunk in the bowl"]
  expect puddles(sink) == ["0.23 L", "0.36 L"]

  sink.grab(Grip { dish: 1, hold: :body })
  target = sink.dishes[1].position + vec(0.0, 10.0)
  expect carry(edit sink, target, each(0.01, 1.0)) + bubbles_in(edit sink, 2.0) < 2.0
  expect words_for(sink)[0] == "Sunk in the sink" and puddles(sink)[0] == "0.69 L"
  expect in_liters(Tally(sink.water).in_dishes) == "1.05 L"
}

// For each dish, whether water keeps it from the open air, at its own mouth or at a host's.
fn cut_off(sink: Sink) -> List<Bool> {
  mouths = List.filled_by(sink.dishes.size, index => sink.mouth(index))
  var is_cut_off = mouths.map(mouth => mouth.is_under_water())
  for _ in mouths {
    for mouth in mouths {
      beside = sink.survey.pool_beside(mouth.dish, mouth.upper_lip)
      is_wet = sink.survey.basin(beside).surface.depth_of(mouth.upper_lip) > 0.0
      way_out = if is_wet { mouth.around } else { beside }
      if way_out is :dish(host) and is_cut_off[host] { is_cut_off[mouth.dish] = true }
    }
  }

  is_cut_off
}

// What's neither water nor guest in a dish, on both sides of any wall that it hangs on.
fn space_in(sink: Sink, index: Int) -> F64 {
  undivided = sink.dishes.map(_ => List<Partition>())
  max(Survey(sink.dishes, sink.water, sink.survey.hosts, undivided).puddles[index].free_room(), 0.0)
}

// The air that dishes have taken under water, less what has come up again. It knows nothing of how
// they pass that to each other.
type Account { is_under: List<Bool>, air: F64 = 0.0, most_overdrawn: F64 = 0.0 }

fn Account.new(sink: Sink) -> Account {
  var account = Account { is_under: cut_off(sink) }
  for index, dish in sink.dishes {
    if account.is_under[index] { account.air += max(space_in(sink, index), dish.air else 0.0) }
  }

  account
}

fn Account.pay_out(edit self, sink: Sink, index: Int) {
  space = space_in(sink, index)
  @air -= min(space, sink.dishes[index].air else space)
}

fn Account.step(edit self, edit sink: Sink) {
  is_under = cut_off(sink)
  for index, is_now in is_under {
    if is_now and not @is_under[index] { @air += space_in(sink, index) }
    if @is_under[index] and not is_now { @pay_out(sink, index) }
  }

  @is_under = is_under
  if not is_under.has(true) { @air = 0.0 }
  pools = List.filled_by(sink.dishes.size, index => sink.mouth(index).around)
  for burp in sink.step().burps {
    is_caught = pools[burp.dish] is :dish(host) and is_under[host]
    if not is_caught { @air -= burp.area }
  }

  // The air that a dish counts on is bubbles to come.
  var owed = 0.0
  for index, dish in sink.dishes {
    if is_under[index] { owed += dish.air else 0.0 }
  }

  @most_overdrawn = max(@most_overdrawn, owed - @air)
}

fn Account.run(edit self, edit sink: Sink, seconds: F64) {
  for _ in 0..ticks_in(seconds) { @step(edit sink) }
}

fn Account.put_away(edit self, edit sink: Sink, index: Int) {
  @step(edit sink)
  if @is_under.remove(index) { @pay_out(sink, index) }
  sink.remove(index)
}

fn air_from_nowhere(seed: Int) -> F64 {
  var rng = random.new(seed), sink = nest(edit rng), account = Account(sink)
  for round in 0..6 {
    if round == 4 { account.put_away(edit sink, sink.dishes.size - 1) }
    dunk(edit sink, edit rng)
    account.run(edit sink, 2.0)
  }

  account.most_overdrawn
}

test "however dishes are ducked under the tap, no more air comes up than went under" {
  set_time_limit(300s)
  expect List.filled_by(300, seed => seed).filter(seed => air_from_nowhere(seed) > 2.0) == []
}

// The bubbles that rise as a nest is taken apart, if it has sunk upright and shows no air.
fn bubbles_from_wreck(seed: Int) -> F64? {
  var rng = random.new(seed), sink = nest(edit rng)
  dunk(edit sink, edit rng)
  run(edit sink, 2.0)
  sink.grab(Grip { dish: 0, hold: :body })
  sink.move_hand(vec(0.0, 0.0))
  sink.plumbing.tap = 0
  run_deep(edit sink, 4.0)
  for index, dish in sink.dishes {
    if dish.facing().y <= 0.0 or not sink.is_drowned(index) { return none }
  }

  var risen = 0.0
  for guest in reverse 1..sink.dishes.size {
    sink.grab(Grip { dish: guest, hold: :body })
    sink.move_hand(sink.dishes[guest].position + vec(0.0, 15.0))
    risen += run_deep(edit sink, 1.0)
  }

  risen
}

test "an upright nest that has sunk, and shows no air, has none hidden away" {
  set_time_limit(300s)
  wrecks = List.filled_by(200, seed => bubbles_from_wreck(seed)).filter_map(it => it)
  expect wrecks.size > 50 and wrecks.filter(risen => risen > 2.0) == []
}
