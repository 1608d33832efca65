// A dish that's put away leaves its water where it was, and the other dishes as they were.
import math { pi }
import test_tabs { wait }
import ./dish { Dish }
import ./hand { Grip }
import ./helpers { keel, run, sink_with, ticks_in }
import ./page_helpers { drop_at, empty_sink, panels, point_to, press_at }
import ./pile_helpers { laid_out, pile }
import ./polygon { clip_under, contains }
import ./shapes { Kind }
import ./sink { Sink }
import ./streams
import ./vector { Vector, vec }

test "a dry dish that stands in a pot gets none of its water when the pot is put away" {
  guest = each(Kind.cup, Kind.glass, Kind.bowl, Kind.mixing_bowl)
  var sink = sink_with([
    Dish(:pot, vec(0.0, 4.15)),
    Dish(guest, vec(0.0, 0.8 - keel(Dish(guest, Vector {})))),
  ])
  sink.fill(:dish(0), 25.0)
  run(edit sink, 3.0)
  sink.remove(0)
  run(edit sink, 1.0)
  expect sink.water.in_dishes == [0] and sink.water.in_sink == 250_000
}

test "a pot gets all its water back when the cup on its rim is put away" {
  var sink = sink_with([Dish(:pot, vec(0.0, 4.15))])
  sink.fill(:dish(0), 264.0)
  sink.add(Dish(:cup, vec(12.05 + each(-1.0, 0.0, 0.35, 1.0, 2.0), 16.5), pi))
  sink.grab(Grip { dish: 1, hold: :body })
  for _ in 0..ticks_in(1.5) {
    sink.move_hand(sink.dishes[1].position - vec(0.0, 0.3))
    sink.step()
  }

  sink.let_go()
  run(edit sink, 5.0)
  expect sink.water.in_dishes[1] > 50_000
  sink.remove(1)
  run(edit sink, 1.0)
  expect sink.water.in_dishes == [2_640_000]
}

test "two pots that are hooked face to face stay so when a cup is put away" {
  var sink = laid_out(693.1, [
    (Dish(:pot, vec(-2.84, 4.13)), 209.93),
    (Dish(:pan, vec(-3.26, 5.34), 0.372), 73.43),
    (Dish(:pot, vec(8.05, 15.28), 2.557), 166.79),
    (Dish(:glass, vec(24.02, 3.71), 1.511), 57.13),
    (Dish(:cup, vec(25.48, 9.74), -0.12), 36.27),
  ])
  run(edit sink, 10.0)
  expect sink.survey.hosts[2] == [0]
  sink.remove(4)
  expect sink.survey.hosts[2] == [0]
}

fn number_before(dish: Int, gone: Int) -> Int {
  if dish < gone { dish } else { dish + 1 }
}

// The dish that a put-away dish's water falls into while the others stand still, by its old number.
fn taker(sink: Sink, gone: Int) -> Int? {
  var after = copy sink
  after.remove(gone)
  var water = copy after.water
  while not water.falling.is_empty() { _ = streams.fall(edit water, after.dishes, after.survey) }
  for index, amount in water.in_dishes {
    if amount == after.water.in_dishes[index] { continue }
    return number_before(index, gone)
  }

  none
}

// A dish gets the water only if some was over its lip, or was in it already as a guest's.
fn is_fairly_taken(sink: Sink, gone: Int) -> Bool {
  index = taker(sink, gone) else return true
  (puddle, dish) = (sink.survey.puddles[gone], sink.dishes[index])
  (left, right) = dish.lips()
  clip_under(puddle.outline, puddle.surface).any(point => {
    point.y > min(left.y, right.y)
      or (not sink.survey.hosts[index].has(gone) and contains(dish.outline.cavity, point))
  })
}

test "whichever dish of a pile is put away, its water gets into another only over a lip" {
  set_time_limit(120s)
  var unfair = List<(Int, Int)>()
  for seed in 200..260 {
    sink = pile(seed)
    if not sink.water.falling.is_empty() { continue }
    for gone in 0..sink.dishes.size {
      if not is_fairly_taken(sink, gone) { unfair.push((seed, gone)) }
    }
  }

  expect unfair == []
}

test "whichever dish of a pile is put away, the others still stand on what they did" {
  set_time_limit(120s)
  sink = pile(each(200..220))
  for gone in 0..sink.dishes.size {
    var after = copy sink
    after.remove(gone)
    for index in 0..after.dishes.size {
      bearers =
        after.contacts.bearers_of(index).map(it => it.map(dish => number_before(dish, gone)))
      expect bearers
        == sink.contacts.bearers_of(number_before(index, gone)).filter(it => it != gone)
    }
  }
}

// The cup's room is filled from the pot's air, which includes 0.15 L that had been squeezed.
test "the room that a put-away dish leaves in an air pocket is filled from that pocket"
    with test_tabs {
  set_time_limit(300s)
  tab = empty_sink()
  drop_at(tab, "Cup", -25.0)
  drop_at(tab, "Bowl", 0.0)
  press_at(tab, -25.0, 3.0)
  for (x, y) in [(-25.0, 20.0), (0.0, 20.0), (0.0, 4.0)] {
    point_to(tab, x, y)
    wait(1s)
  }

  tab.pointer_up()
  tab.type("Tap", "100")
  wait(8s)
  tab.type("Tap", "0")
  wait(4s)
  tab.click("Upside down")
  drop_at(tab, "Pot", 0.0)
  wait(6s)
  [pot, cup, bowl] = panels(tab) else panic("there are three dishes")
  expect pot[2] == "0.26 L of water, 2.15 L of trapped air"
  expect bowl == ["Bowl", "Afloat in the pot", "0.00 L of water, 0.23 L of trapped air"]
  expect cup == ["Cup", "Resting in the bowl", "0.00 L of water, 0.36 L of trapped air"]

  tab.click("Next dish")
  tab.click("Put away")
  wait(6s)
  expect panels(tab).map(panel => (panel[0], panel[2])) == [
    ("Bowl", "0.00 L of water, 0.69 L of trapped air"),
    ("Pot", "0.49 L of water, 1.83 L of trapped air"),
  ]
}
