// An overturned dish is pushed down over another, as a diving bell. Areas are in square
// centimeters, of which a hundred hold a liter.
import math { pi }
import test_tabs { BrowserTab, wait }
import ./dish { Dish }
import ./hand { Grip }
import ./helpers { carry, keel, run, sink_with, ticks_in, words_for }
import ./page_helpers { blueness_at, chosen, drag_from_rack, empty_sink, point_to }
import ./placing { bring_in, set_down }
import ./room { area_of }
import ./scenes { Scene }
import ./shapes { Kind }
import ./sink { Sink }
import ./snapshot { Snapshot }
import ./standing { Standing }
import ./vector { Vector, vec }

// The tap gives 17 L, and sinks the guest. The bell is then held just under water, at `x`.
fn held_over(guest: Kind, bell: Kind, x: F64) -> Sink {
  var sink = Scene.empty.sink()
  sink.add(set_down(sink, guest, 0.0) else panic("an empty sink has room"))
  sink.plumbing.swing_to(0.0)
  sink.plumbing.tap = 100
  while sink.water.from_tap < 17_000_000 { sink.step() }
  sink.plumbing.tap = 0
  run(edit sink, 3.0)
  expect words_for(sink)[0] == "Sunk in the sink"

  sink.add(bring_in(sink, bell, pi, vec(x, 0.0)) else panic("there's room for two"))
  sink.grab(Grip { dish: 1, hold: :body })
  hold_lip_at(edit sink, 10.0)
  sink
}

// Takes the bell slowly up or down, and returns the air that burped on the way.
fn hold_lip_at(edit sink: Sink, height: F64) -> ignorable F64 {
  bell = sink.dishes[1]
  carry(edit sink, bell.position + vec(0.0, height - keel(bell)), 6.0)
}

fn has_air(sink: Sink, dish: Int, air: F64) -> Bool {
  Standing(sink, dish).trapped_air.is_near(air, 2.0)
}

test "a sunken dish that a bell is pushed over doesn't count as the bell's air" {
  (guest, bell, before, after) = each(
    (Kind.bowl, Kind.mixing_bowl, 176.0, 94.0),
    (Kind.cup, Kind.pot, 316.0, 270.0),
    (Kind.glass, Kind.pot, 316.0, 243.0),
  )
  var sink = held_over(guest, bell, 0.0)
  expect has_air(sink, 1, before)
  hold_lip_at(edit sink, 0.0)
  expect has_air(sink, 1, after) and has_air(sink, 0, 0.0)
}

test "the air that a guest pushes out burps as it goes, and none does as the bell is lifted off" {
  (guest, bell, pushed_out, left) = each(
    (Kind.bowl, Kind.mixing_bowl, 82.0, 94.0),
    (Kind.cup, Kind.pot, 47.0, 270.0),
    (Kind.glass, Kind.pot, 73.0, 243.0),
  )
  var sink = held_over(guest, bell, each(0.0, 1.0))
  burped_by_halfway = hold_lip_at(edit sink, 3.0)
  expect 0.4 * pushed_out < burped_by_halfway < 0.9 * pushed_out
  expect (burped_by_halfway + hold_lip_at(edit sink, 0.0)).is_near(pushed_out, 2.0)
  expect hold_lip_at(edit sink, 11.0) < 0.1
  expect sink.survey.hosts[0] == [] and has_air(sink, 1, left)
  expect area_of(sink.water.in_dishes[1]).is_near(pushed_out, 2.0)
}

test "the room that a guest leaves is never called air, however fast the bell is lifted" {
  var sink = held_over(:bowl, :mixing_bowl, 0.0)
  hold_lip_at(edit sink, 0.0)
  sink.move_hand(vec(0.0, 17.0))
  for _ in 0..ticks_in(1.0) {
    sink.step()
    expect has_air(sink, 1, 94.0)
  }
}

test "a bell that's pushed down to one side of a sunken dish keeps its air" {
  var sink = held_over(:bowl, :mixing_bowl, 22.0)
  for height in [7.0, 3.0, 0.0, 10.0] {
    expect hold_lip_at(edit sink, height) < 0.1 and has_air(sink, 1, 176.0)
  }
}

test "where water seals the mouth, the air that a guest squeezes comes back when it leaves" {
  var sink = held_over(:bowl, :mixing_bowl, 0.0)
  sink.fill(:dish(1), 20.0)
  run(edit sink, 1.0)
  expect hold_lip_at(edit sink, 0.0) < 0.1 and has_air(sink, 1, 176.0 - 20.0 - 82.0)
  expect hold_lip_at(edit sink, 10.0) < 0.1 and has_air(sink, 1, 176.0 - 20.0)
}

test "squeezed air comes back in a sink that the first version saved, when the guest leaves" {
  var sink = held_over(:bowl, :mixing_bowl, 0.0)
  sink.fill(:dish(1), 20.0)
  run(edit sink, 1.0)
  hold_lip_at(edit sink, 0.0)
  sink = Snapshot { ..Snapshot(sink), may_have_false_air: true }.sink() else panic("it's refused")
  sink.grab(Grip { dish: 1, hold: :body })
  expect hold_lip_at(edit sink, 10.0) < 0.1 and has_air(sink, 1, 176.0 - 20.0)
}

test "the air in a cup that's afloat under a bell counts for the cup, and not for the bell" {
  var sink = sink_with([Dish(:cup, vec(0.0, 16.0)), Dish(:pot, vec(0.0, 35.0), pi)], depth: 16.0)
  sink.grab(Grip { dish: 1, hold: :body })
  run(edit sink, 2.0)
  expect has_air(sink, 0, 0.0)

  // The cup holds 0.36 L, and displaces 0.17 L below the pot's mouth. The rest of its 0.48 L is in
  // the pot's 3.16 L.
  hold_lip_at(edit sink, 15.5)
  expect has_air(sink, 0, 36.0) and Standing(sink, 0).footing == :afloat
  expect has_air(sink, 1, 316.0 - (48.0 - 17.0) - area_of(sink.water.in_dishes[1]))
}

test "on the page, a bell bubbles as it goes down over a bowl, and its panel follows"
    with test_tabs {
  set_time_limit(300s)
  tab = empty_sink()
  tab.click("Bowl")
  tab.type("Faucet", "0")
  tab.type("Tap", "100")
  wait(21250ms)
  tab.type("Tap", "0")
  wait(2s)
  expect chosen(tab)[..2] == ["Bowl", "Sunk in the sink"]

  tab.click("Upside down")
  drag_from_rack(tab, "Mixing bowl", 0.0, [32.0])
  slide(tab, 32.0, 17.0)
  expect chosen(tab)[2] == "0.00 L of water, 1.76 L of trapped air"
  expect slide(tab, 17.0, 9.0)
  tab.screenshot("bell")
  slide(tab, 9.0, 6.0)
  expect chosen(tab)[2] == "0.00 L of water, 0.94 L of trapped air"
  wait(2s)
  expect not slide(tab, 6.0, 17.0)
  expect chosen(tab)[2] == "0.82 L of water, 0.94 L of trapped air"
}

// Drags slowly from one height to another, and returns whether any bubbles showed beside the bell.
fn slide(tab: BrowserTab, from: F64, to: F64) -> ignorable Bool {
  var has_bubbled = false
  for step in 0..=40 {
    point_to(tab, 0.0, from + (to - from) * F64(step) / 40.0)
    wait(100ms)
    plain = blueness_at(tab, 25.0, 18.0)
    if [-11.0, 11.0].any(x => blueness_at(tab, x, 18.0) < plain - 20) { has_bubbled = true }
  }

  has_bubbled
}
