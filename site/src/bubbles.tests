// The air that leaves a dish: all of it comes up as bubbles, and no more. pockets.tests has the air
// that stays. Areas are in square centimeters, of which a hundred hold a liter.
import math { pi }
import random
import test_tabs { BrowserTab, wait }
import ./bell_helpers { air_under_water, has_air, held_over, hold_lip_at, move_bell, start_dive }
import ./dunking_helpers { dunk, filled_nest, held_under, nest }
import ./hand { Grip }
import ./helpers { between, carry, run, run_deep, ticks_in, words_for }
import ./page_helpers { blueness_at, chosen, drag_from_rack, empty_sink, point_to }
import ./partitions { Partition }
import ./room { area_of }
import ./shapes { Kind }
import ./sink { Sink }
import ./survey { Survey }
import ./tally { Tally, in_liters, rounded }
import ./vector { vec }

test "the air that a guest pushes out burps as it goes, and none does as the bell is lifted off" {
  (guest, bell, pushed_out, left) = each(
    (Kind.bowl, Kind.mixing_bowl, 82.0, 94.0),
    (Kind.cup, Kind.pot, 47.0, 270.0),
    (Kind.glass, Kind.pot, 73.0, 243.0),
  )
  var sink = held_over(guest, bell, each(0.0, 1.0))
  burped_by_halfway = hold_lip_at(edit sink, 3.0)
  expect 0.4 * pushed_out < burped_by_halfway < 0.9 * pushed_out
  expect (burped_by_halfway + hold_lip_at(edit sink, 0.0)).is_near(pushed_out, 2.0)
  expect hold_lip_at(edit sink, 11.0) < 0.1
  expect sink.survey.hosts[0] == [] and has_air(sink, 1, left)
  expect area_of(sink.water.in_dishes[1]).is_near(pushed_out, 2.0)
}

test "on the page, a bell bubbles as it goes down over a bowl, and its panel follows"
    with test_tabs {
  set_time_limit(300s)
  tab = empty_sink()
  tab.click("Bowl")
  tab.type("Faucet", "0")
  tab.type("Tap", "100")
  wait(21250ms)
  tab.type("Tap", "0")
  wait(2s)
  expect chosen(tab)[..2] == ["Bowl", "Sunk in the sink"]

  tab.click("Upside down")
  drag_from_rack(tab, "Mixing bowl", 0.0, [32.0])
  slide(tab, 32.0, 17.0)
  expect chosen(tab)[2] == "0.00 L of water, 1.76 L of trapped air"
  expect slide(tab, 17.0, 9.0)
  tab.screenshot("bell")
  slide(tab, 9.0, 6.0)
  expect chosen(tab)[2] == "0.00 L of water, 0.94 L of trapped air"
  wait(2s)
  expect not slide(tab, 6.0, 17.0)
  expect chosen(tab)[2] == "0.82 L of water, 0.94 L of trapped air"
}

// Drags slowly from one height to another, and returns whether any bubbles showed beside the bell.
fn slide(tab: BrowserTab, from: F64, to: F64) -> ignorable Bool {
  var has_bubbled = false
  for step in 0..=40 {
    point_to(tab, 0.0, from + (to - from) * F64(step) / 40.0)
    wait(100ms)
    plain = blueness_at(tab, 25.0, 18.0)
    if [-11.0, 11.0].any(x => blueness_at(tab, x, 18.0) < plain - 20) { has_bubbled = true }
  }

  has_bubbled
}

// The air that's lost without a bubble, by the time that both dishes have been turned upright.
fn unexplained_loss(seed: Int) -> F64 {
  var rng = random.new(seed), sink = start_dive(edit rng)
  var left = air_under_water(sink)
  for is_down in [true, false, true, false] {
    move_bell(edit sink, edit rng, is_down)
    left -= run_deep(edit sink, between(edit rng, 0.2, 1.5))
  }

  sink.turn_hand(pi)
  sink.move_hand(vec(0.0, 25.0))
  left -= run_deep(edit sink, 1.5)
  sink.grab(Grip { dish: 1, hold: :body })
  sink.turn_hand(-sink.dishes[1].angle)
  left -= run_deep(edit sink, 2.0)

  // A guest that's put away takes its own air along, and any that it was squeezing comes back.
  left -= sink.survey.room_left(1)
  sink.remove(1)
  left -= run_deep(edit sink, 1.5)
  left - air_under_water(sink)
}

test "all the air that goes under with a bell and its guest comes up as bubbles, and no more" {
  set_time_limit(120s)
  expect List.filled_by(300, seed => seed).filter(seed => unexplained_loss(seed).abs() > 2.0) == []
}

// These were found among 2,000 dives.
test "no air is lost when a guest's spill falls back into it, inside the bell" {
  expect unexplained_loss(each(1256, 1301, 1701)).abs() < 2.0
}

fn bubbles_in(edit sink: Sink, seconds: F64) -> F64 {
  var risen = 0.0
  for _ in 0..ticks_in(seconds) { risen += sink.step().burps.sum(burp => burp.area) }
  risen
}

fn puddles(sink: Sink) -> List<Text> {
  sink.water.in_dishes.map(amount => in_liters(rounded(amount)))
}

test "a bowl that was held under, with the tap in its glass, sinks without bubbles" {
  var sink = held_under(25.0)
  air = sink.survey.room_left(0) + sink.survey.room_left(1)
  sink.plumbing.tap = 0
  sink.let_go()
  expect bubbles_in(edit sink, 6.0) <= air + 2.0
  expect words_for(sink) == ["Sunk in the sink", "Sunk in the mixing bowl"]
  expect puddles(sink) == ["1.06 L", "0.57 L"]
}

test "no bubbles rise when a cup is lifted out of the bowl that the tap sank it in" {
  var sink = filled_nest(:bowl, :cup)
  sink.plumbing.tap = 0
  run(edit sink, 8.0)
  expect words_for(sink) == ["Sunk in the sink", "Sunk in the bowl"]
  expect puddles(sink) == ["0.23 L", "0.36 L"]

  sink.grab(Grip { dish: 1, hold: :body })
  target = sink.dishes[1].position + vec(0.0, 10.0)
  expect carry(edit sink, target, each(0.01, 1.0)) + bubbles_in(edit sink, 2.0) < 2.0
  expect words_for(sink)[0] == "Sunk in the sink" and puddles(sink)[0] == "0.69 L"
  expect in_liters(Tally(sink.water).in_dishes) == "1.05 L"
}

// For each dish, whether water keeps it from the open air, at its own mouth or at a host's.
fn cut_off(sink: Sink) -> List<Bool> {
  mouths = List.filled_by(sink.dishes.size, index => sink.mouth(index))
  var is_cut_off = mouths.map(mouth => mouth.is_under_water())
  for _ in mouths {
    for mouth in mouths {
      beside = sink.survey.pool_beside(mouth.dish, mouth.upper_lip)
      is_wet = sink.survey.basin(beside).surface.depth_of(mouth.upper_lip) > 0.0
      way_out = if is_wet { mouth.around } else { beside }
      if way_out is :dish(host) and is_cut_off[host] { is_cut_off[mouth.dish] = true }
    }
  }

  is_cut_off
}

// What's neither water nor guest in a dish, on both sides of any wall that it hangs on.
fn space_in(sink: Sink, index: Int) -> F64 {
  undivided = sink.dishes.map(_ => List<Partition>())
  max(Survey(sink.dishes, sink.water, sink.survey.hosts, undivided).puddles[index].free_room(), 0.0)
}

// The air that dishes have taken under water, less what has come up again. It knows nothing of how
// they pass that to each other.
type Account { is_under: List<Bool>, air: F64 = 0.0, most_overdrawn: F64 = 0.0 }

fn Account.new(sink: Sink) -> Account {
  var account = Account { is_under: cut_off(sink) }
  for index, dish in sink.dishes {
    if account.is_under[index] { account.air += max(space_in(sink, index), dish.air else 0.0) }
  }

  account
}

fn Account.pay_out(edit self, sink: Sink, index: Int) {
  space = space_in(sink, index)
  @air -= min(space, sink.dishes[index].air else space)
}

fn Account.step(edit self, edit sink: Sink) {
  is_under = cut_off(sink)
  for index, is_now in is_under {
    if is_now and not @is_under[index] { @air += space_in(sink, index) }
    if @is_under[index] and not is_now { @pay_out(sink, index) }
  }

  @is_under = is_under
  if not is_under.has(true) { @air = 0.0 }
  pools = List.filled_by(sink.dishes.size, index => sink.mouth(index).around)
  for burp in sink.step().burps {
    is_caught = pools[burp.dish] is :dish(host) and is_under[host]
    if not is_caught { @air -= burp.area }
  }

  // The air that a dish counts on is bubbles to come.
  var owed = 0.0
  for index, dish in sink.dishes {
    if is_under[index] { owed += dish.air else 0.0 }
  }

  @most_overdrawn = max(@most_overdrawn, owed - @air)
}

fn Account.run(edit self, edit sink: Sink, seconds: F64) {
  for _ in 0..ticks_in(seconds) { @step(edit sink) }
}

fn Account.put_away(edit self, edit sink: Sink, index: Int) {
  @step(edit sink)
  if @is_under.remove(index) { @pay_out(sink, index) }
  sink.remove(index)
}

fn air_from_nowhere(seed: Int) -> F64 {
  var rng = random.new(seed), sink = nest(edit rng), account = Account(sink)
  for round in 0..6 {
    if round == 4 { account.put_away(edit sink, sink.dishes.size - 1) }
    dunk(edit sink, edit rng)
    account.run(edit sink, 2.0)
  }

  account.most_overdrawn
}

test "however dishes are ducked under the tap, no more air comes up than went under" {
  set_time_limit(300s)
  expect List.filled_by(300, seed => seed).filter(seed => air_from_nowhere(seed) > 2.0) == []
}

// The bubbles that rise as a nest is taken apart, if it has sunk upright and shows no air.
fn bubbles_from_wreck(seed: Int) -> F64? {
  var rng = random.new(seed), sink = nest(edit rng)
  dunk(edit sink, edit rng)
  run(edit sink, 2.0)
  sink.grab(Grip { dish: 0, hold: :body })
  sink.move_hand(vec(0.0, 0.0))
  sink.plumbing.tap = 0
  run_deep(edit sink, 4.0)
  for index, dish in sink.dishes {
    if dish.facing().y <= 0.0 or not sink.is_drowned(index) { return none }
  }

  var risen = 0.0
  for guest in reverse 1..sink.dishes.size {
    sink.grab(Grip { dish: guest, hold: :body })
    sink.move_hand(sink.dishes[guest].position + vec(0.0, 15.0))
    risen += run_deep(edit sink, 1.0)
  }

  risen
}

test "an upright nest that has sunk, and shows no air, has none hidden away" {
  set_time_limit(300s)
  wrecks = List.filled_by(200, seed => bubbles_from_wreck(seed)).filter_map(it => it)
  expect wrecks.size > 50 and wrecks.filter(risen => risen > 2.0) == []
}
