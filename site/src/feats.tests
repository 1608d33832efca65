import math { pi }
import ./dish { Dish }
import ./hand { Grip }
import ./helpers { carry, run, sink_with, ticks_in, words_for }
import ./scenes { Scene }
import ./vector { Vector, vec }

fn earned(edit sink: Sink, seconds: F64) -> List<Feat> {
  var judge = Judge(), feats = List<Feat>()
  for _ in 0..ticks_in(seconds) {
    news = sink.step()
    feats.append(judge.watch(sink, news))
  }

  feats
}

// Takes a dish by its body, and sets the hand off toward a point. No time passes.
fn pull_toward(edit sink: Sink, dish: Int, target: Vector) {
  sink.grab(Grip { dish, hold: :body })
  sink.move_hand(target)
}

test "no scene earns anything by itself" {
  var sink = Scene.all[each(0..4)].sink()
  expect earned(edit sink, 60.0).is_empty()
}

test "the tap can sink the first scene's bowl" {
  var sink = Scene.after_lunch.sink()
  sink.plumbing.swing_to(5.0)
  expect earned(edit sink, 10.0) == [:swamp]
}

test "pulling the first scene's plug leaves its cup afloat" {
  var sink = Scene.after_lunch.sink()
  sink.plumbing.tap = 0
  sink.plumbing.is_plugged = false
  expect earned(edit sink, 20.0) == [:pond]
}

test "one glass can be a diving bell, then burp, and then be a tower" {
  var sink = Scene.last_orders.sink()
  pull_toward(edit sink, 1, vec(-13.0, 0.0))
  expect earned(edit sink, 3.0) == [:diving_bell]
  sink.move_hand(vec(-3.0, 10.0))
  sink.turn_hand(pi)
  expect earned(edit sink, 3.0) == [:burp]
  sink.turn_hand(pi)
  expect earned(edit sink, 2.0).is_empty()
  sink.move_hand(vec(-3.0, 23.0))
  expect earned(edit sink, 3.0) == [:tower]
}

test "six cups aren't an armada, and seven are" {
  var sink =
    sink_with(List.filled_by(6, i => Dish(:cup, vec(10.7 * F64(i) - 33.0, 12.0))), depth: 10.0)
  expect earned(edit sink, 3.0).is_empty()
  sink.add(Dish(:cup, vec(31.2, 13.0)))
  expect earned(edit sink, 3.0) == [:armada]
}

test "a pot that's lowered over a cup has a stowaway" {
  var sink = sink_with([Dish(:cup, vec(0.0, 16.0)), Dish(:pot, vec(0.0, 35.0), pi)], depth: 16.0)
  pull_toward(edit sink, 1, vec(0.0, 20.0))
  expect earned(edit sink, 4.0) == [:stowaway]
}

test "a stowaway has to stand a centimeter out of the water" {
  (puddle, is_earned) = each((11.0, true), (13.0, false))
  var sink =
    sink_with([Dish(:glass, vec(0.0, 12.0), pi), Dish(:pot, vec(0.0, 35.0), pi)], depth: 16.0)
  sink.fill(:dish(0), puddle)
  pull_toward(edit sink, 1, vec(0.0, 35.0))
  run(edit sink, 3.0)
  carry(edit sink, vec(0.0, 23.0), 6.0)
  expect earned(edit sink, 4.0).has(:stowaway) == is_earned

  top = sink.dishes[0].outline.hull.map(corner => corner.y).max() else panic("a glass has corners")
  height = top - sink.survey.puddles[1].surface.pivot.y
  expect words_for(sink)[0] == "Afloat in the pot"
  expect if is_earned { 1.0 < height < 1.4 } else { 0.6 < height < 1.0 }
}

test "a dry cup that's covered on the floor of a shallow sink is no diving bell" {
  var sink = sink_with([Dish(:cup, vec(0.0, 2.45)), Dish(:pot, vec(0.0, 10.05), pi)], depth: 5.0)
  pull_toward(edit sink, 1, vec(0.0, 0.0))
  expect earned(edit sink, 3.0).is_empty()
  expect Standing(sink, 0).trapped_air > 20.0 and is_on_the_bottom(sink, 0)
}

test "dolls count only when all three are afloat" {
  var sink = sink_with(
    [Dish(:pot, vec(0.0, 17.0)), Dish(:mixing_bowl, vec(0.0, 18.0)), Dish(:cup, vec(0.0, 18.0))],
    depth: 17.0,
  )
  sink.fill(:dish(0), 80.0)
  expect earned(edit sink, 4.0).is_empty()
  sink.plumbing.swing_to(7.5)
  run(edit sink, 1.0)
  sink.plumbing.tap = 20
  run(edit sink, 3.0)
  sink.plumbing.tap = 0
  expect earned(edit sink, 4.0) == [:dolls]
}
