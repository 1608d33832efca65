// One dish is hung on the rim of another, which is the first in the sink.
import math { pi }
import test_tabs { wait }
import ./dish { Dish }
import ./hand { Grip, grip_at }
import ./helpers { run, sink_with, ticks_in, words_for }
import ./page_helpers { chosen, drag_from_rack, empty_sink, is_water_at, liters, press_at }
import ./placing { bring_in, set_down }
import ./polygon { clip_under }
import ./shapes { Kind }
import ./sink { Sink }
import ./standing { Standing }
import ./vector { vec }

fn is_liters(amount: Int, liters: F64) -> Bool { (F64(amount) / 1e6).is_near(liters, 0.005) }

fn run_tap(edit sink: Sink, seconds: F64) {
  sink.plumbing.tap = 30
  run(edit sink, seconds)
  sink.plumbing.tap = 0
  run(edit sink, 8.0)
}

fn alone(kind: Kind, depth: F64) -> Sink {
  var sink = sink_with([], depth)
  sink.add(set_down(sink, kind, 0.0) else panic("an empty sink has room"))
  run(edit sink, 4.0)
  sink
}

// A dish in the dry, unplugged sink, that the tap has run into.
fn filled(kind: Kind, seconds: F64) -> Sink {
  var sink = alone(kind, 0.0)
  sink.plumbing.is_plugged = false
  run_tap(edit sink, seconds)
  sink
}

// Adds an overturned dish just above the right lip, with its middle `offset` outside it.
fn add_over_lip(edit sink: Sink, kind: Kind, offset: F64) {
  x = sink.dishes[0].lips().1.x + offset
  sink.add(bring_in(sink, kind, pi, vec(x, 0.0)) else panic("there's room for it"))
}

// Lowers the newest dish at 4 cm a second, and lets go.
fn lower(edit sink: Sink, distance: F64) {
  newest = sink.dishes.size - 1
  (start, ticks) = (sink.dishes[newest].position, ticks_in(distance / 4.0))
  sink.grab(Grip { dish: newest, hold: :body })
  for done in 1..=ticks {
    sink.move_hand(start - vec(0.0, distance * F64(done) / F64(ticks)))
    sink.step()
  }

  sink.let_go()
  run(edit sink, 10.0)
}

fn hang(edit sink: Sink, kind: Kind, offset: F64) {
  add_over_lip(edit sink, kind, offset)
  lower(edit sink, 6.0)
}

test "a dish keeps its water when an overturned one is hung on its rim" {
  (kind, seconds, liters, hung) = each(
    (Kind.pot, 11.0, 2.64, Kind.cup),
    (Kind.pot, 11.0, 2.64, Kind.bowl),
    (Kind.mixing_bowl, 5.0, 1.2, Kind.cup),
  )
  var sink = filled(kind, seconds)
  hang(edit sink, hung, each(-1.0, 0.0, 0.35, 1.0, 2.0))
  expect is_liters(sink.water.in_dishes.sum(), liters) and sink.water.drained == 0
}

test "a floating pot takes in none of the sink by way of a dish on its rim" {
  (depth, puddle, hung, offset) = each((8.0, 100.0, Kind.cup, 1.0), (20.0, 0.0, Kind.bowl, 0.0))
  var sink = alone(:pot, depth)
  if puddle > 0.0 { sink.fill(:dish(0), puddle) }
  run(edit sink, 4.0)
  held = sink.water.in_dishes[0]
  add_over_lip(edit sink, hung, offset + each(0.0, 0.35))
  for _ in 0..ticks_in(15.0) {
    (left, right) = sink.dishes[0].lips()
    if sink.survey.sink_level() > min(left.y, right.y) { return }
    sink.step()
    expect sink.water.in_dishes[0] <= held
  }
}

test "a pot with a cup on its rim still fills to its lip, and overflows" {
  var sink = filled(:pot, 11.0)
  hang(edit sink, :cup, each(-1.0, 0.0, 0.35, 1.0, 2.0))
  sink.plumbing.tap = 30
  run(edit sink, 5.0)
  expect Standing(sink, 1).trapped_air == 0.0
  run_tap(edit sink, 1.0)
  expect sink.survey.puddles[0].surface.depth_of(sink.dishes[0].lips().1).abs() < 0.2
  expect sink.water.drained > 800_000 and sink.survey.hosts[1] == [0]
}

test "a cup that's pushed to the bottom of a pot fills, and the pot loses nothing" {
  var sink = filled(:pot, 11.0)
  sink.add(Dish(:cup, vec(0.0, 18.0)))
  lower(edit sink, 16.0)
  expect words_for(sink)[1] == "Sunk in the pot"
  expect is_liters(sink.water.in_dishes[1], 0.36) and is_liters(sink.water.in_dishes.sum(), 2.64)
}

test "a hung cup has the pot's level inside the wall, and only air outside it" {
  var sink = filled(:pot, 11.0)
  hang(edit sink, :cup, 0.0)
  (pot, cup) = (sink.survey.puddles[0], sink.survey.puddles[1])
  wall = sink.dishes[0].lips().1.x
  expect sink.water.in_dishes[1] > 10_000 and cup.surface.pivot.y.is_near(pot.surface.pivot.y, 0.01)
  expect clip_under(cup.outline, cup.surface).all(corner => corner.x < wall + 0.1)

  // Its dry side is still somewhere to take hold of it.
  expect grip_at(vec(wall + 1.5, 12.0), 0.1, sink.dishes, sink.survey)?.dish == 1
}

test "a hung cup keeps to its side when another dish is put away, and when it's lifted off" {
  var sink = sink_with([Dish(:cup, vec(-30.0, 2.5)), Dish(:pot, vec(0.0, 4.15))])
  sink.fill(:dish(1), 264.0)
  sink.add(Dish(:cup, vec(13.0, 18.5), pi))
  lower(edit sink, 6.0)
  expect sink.water.in_dishes[2] > 0
  sink.remove(0)
  run(edit sink, 1.0)
  sink.grab(Grip { dish: 1, hold: :body })
  for _ in 0..ticks_in(3.0) {
    sink.move_hand(sink.dishes[1].position + vec(0.0, 0.4))
    sink.step()
  }

  expect sink.water.in_dishes == [2_640_000, 0]
}

test "a sunken pot with a cup on its rim keeps its water when the sink drains" {
  var sink = filled(:pot, 11.0)
  hang(edit sink, :cup, each(-1.0, 0.0, 1.0))
  run_tap(edit sink, 6.0)
  sink.plumbing.is_plugged = true
  sink.fill(:sink, 1200.0)
  run(edit sink, 0.05)
  sink.fill(:dish(1), 36.0)
  run(edit sink, 5.0)
  expect sink.is_drowned(1) and sink.survey.hosts[1] == [0]
  held = sink.water.in_dishes[0]
  sink.plumbing.is_plugged = false
  run(edit sink, 20.0)
  (pot, cup) = (sink.survey.puddles[0], sink.survey.puddles[1])

  // The cup swings as it empties. If that's inward, it pushes some of the pot's water over the lip.
  is_brimming = pot.surface.depth_of(sink.dishes[0].lips().1).abs() < 0.05
  expect is_brimming or is_liters(held - sink.water.in_dishes[0], 0.0)
  expect cup.surface.pivot.y.is_near(pot.surface.pivot.y, 0.01)
}

test "a cup that's dipped in a pot and lifted out carries off what it has scooped up" {
  var sink = filled(:pot, 11.0)
  sink.add(Dish(:cup, vec(0.0, 18.0)))
  lower(edit sink, 16.0)
  sink.grab(Grip { dish: 1, hold: :body })
  sink.move_hand(vec(0.0, 25.0))
  run(edit sink, 3.0)
  expect sink.survey.hosts[1] == [] and is_liters(sink.water.in_dishes[1], 0.36)
}

test "on the page, a pot with a cup on its rim keeps its water, and none shows outside"
    with test_tabs {
  set_time_limit(120s)
  tab = empty_sink()
  press_at(tab, 0.0, 0.0)
  tab.pointer_up()
  drag_from_rack(tab, "Pot", -14.0, [1.0], pause: 300ms)
  tab.pointer_up()
  wait(1s)
  tab.type("Tap", "30")
  wait(11s)
  tab.type("Tap", "0")
  wait(2s)
  before = liters(tab)
  expect before.dishes.is_near(2.64, 0.025)

  tab.click("Upside down")
  drag_from_rack(tab, "Cup", -1.6, [18.0, 17.0, 16.0, 15.0, 14.0, 13.0], pause: 300ms)
  tab.pointer_up()
  wait(1s)
  tab.hover("Tap")
  wait(3s)
  tab.screenshot("hung")
  expect liters(tab) == before and chosen(tab)[..2] == ["Cup", "Resting in the pot"]
  expect is_water_at(tab, -3.0, 10.7) and not is_water_at(tab, 0.0, 10.7)
}
