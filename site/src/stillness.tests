// Left alone, a pile comes to rest: its water stops running, and nothing about it flickers.
import math { pi }
import ./dish { Dish }
import ./helpers { run, sink_with, ticks_in, words_for }
import ./pile_helpers { crowd, flood, laid_out, pile }
import ./placing { bring_in, set_down }
import ./shapes { Kind }
import ./sink { Sink }
import ./standing { Standing }
import ./vector { vec }

// Watches for three seconds. A pile may still be slipping, so a change and a change back are
// allowed.
fn check_stillness(take sink: Sink) {
  var renestings = 0, rewordings = List.filled(sink.dishes.size, 0)
  var swings = List.filled(sink.dishes.size, 0.0), words = words_for(sink)
  start = copy sink
  for _ in 0..ticks_in(3.0) {
    before = copy sink
    sink.step()
    if sink.survey.hosts != before.survey.hosts { renestings += 1 }
    for index, word in words_for(sink) {
      if word != replace(edit words[index], word) { rewordings[index] += 1 }
      swings[index] += (level_in(sink, index) - level_in(before, index)).abs()
    }
  }

  expect renestings <= 2 and rewordings.all(count => count <= 2)
  for index, swing in swings {
    expect swing < (level_in(sink, index) - level_in(start, index)).abs() + 3.0

    // A dish that's said to be on its way down gets somewhere.
    if [start, sink].all(it => Standing(it, index).footing is :sinking | :falling) {
      expect sink.dishes[index].position.y < start.dishes[index].position.y - 0.001
    }
  }

  // If all was still, it stays so.
  if start.dishes.all(dish => dish.velocity.length() + dish.spin.abs() * dish.reach() < 0.002) {
    expect renestings == 0 and rewordings.all(count => count == 0)
    for index, dish in sink.dishes {
      expect (dish.position - start.dishes[index].position).length() < 0.05
    }
  }
}

fn level_in(sink: Sink, index: Int) -> F64 { sink.survey.puddles[index].surface.pivot.y }

// No dish is 0.01 L too full. None has water over its lower lip and over the water outside, unless
// it's sealed in.
fn check_spilled(sink: Sink) {
  for index in 0..sink.dishes.size {
    rim = sink.mouth(index).rim
    expect rim.excess < 10_000
    is_held_up = rim.outside > rim.upper_lip
    expect is_held_up or rim.inside < max(rim.lower_lip, rim.outside) + 0.2
  }
}

fn check_rest(take sink: Sink) {
  run(edit sink, 10.0)
  check_spilled(sink)
  check_stillness(sink)
}

test "a pile comes to rest, and does again once it has been flooded" {
  set_time_limit(300s)
  var sink = if each(false, true) { crowd(each(0..15)) } else { pile(each(120..160)) }
  check_spilled(sink)
  check_stillness(sink)
  flood(edit sink)
  check_spilled(sink)
  check_stillness(sink)
}

test "a bowl whose top is filled by its guest has the level of the water outside" {
  check_rest(laid_out(652.8, [
    (Dish(:bowl, vec(-1.9, 4.94), 5.454), 18.71),
    (Dish(:pan, vec(-24.82, 1.63)), 73.43),
    (Dish(:bowl, vec(-0.86, 9.03), 2.312), 50.8),
    (Dish(:mixing_bowl, vec(-0.89, 11.16), 2.664), 37.08),
  ]))
}

test "the level doesn't jump about in a sunken bowl that its twin has capped" {
  check_rest(laid_out(937.0, [
    (Dish(:glass, vec(10.65, 3.71), 1.511), 57.13),
    (Dish(:bowl, vec(2.48, 4.95), 0.832), 18.34),
    (Dish(:bowl, vec(1.92, 9.17), 3.974), 64.12),
    (Dish(:pot, vec(-15.07, 10.73)), 240.05),
  ]))
}

test "water doesn't circle through a sunken bowl and a guest whose mouth breaks the surface" {
  check_rest(laid_out(351.9, [
    (Dish(:glass, vec(3.32, 6.83)), 29.55),
    (Dish(:cup, vec(1.29, 8.77), 3.061), 36.27),
    (Dish(:cup, vec(15.52, 4.03), pi), 36.27),
    (Dish(:glass, vec(24.21, 3.83), pi), 57.13),
    (Dish(:bowl, vec(-12.39, 2.53)), 21.62),
    (Dish(:bowl, vec(-10.21, 5.2), 0.695), 42.28),
  ]))
}

test "water doesn't circle through a sunken pot and its guests, whatever the sink's level" {
  check_rest(laid_out(760.0 + 6.0 * F64(each(0..8)), [
    (Dish(:pot, vec(-9.31, 4.13)), 119.08),
    (Dish(:pan, vec(-8.02, 5.66), 0.415), 51.79),
    (Dish(:cup, vec(-16.52, 5.56), 5.788), 36.27),
    (Dish(:mixing_bowl, vec(-9.89, 14.88), 3.709), 82.02),
  ]))
}

test "a tilted glass empties to its lip, though its neighbor turns the stream back" {
  check_rest(laid_out(121.6, [
    (Dish(:glass, vec(-9.76, 3.71), 1.511), 21.38),
    (Dish(:mixing_bowl, vec(26.67, 6.83), pi), 8.6),
    (Dish(:glass, vec(2.37, 6.99), 0.804), 55.28),
    (Dish(:bowl, vec(15.98, 9.85), 0.859), 0.0),
    (Dish(:mixing_bowl, vec(6.33, 13.93), 5.495), 0.0),
  ]))
}

// Floats a dish, and drops an overturned one on it from just above.
fn lidded(kind: Kind, lid: Kind, offset: F64) -> Sink {
  var sink = sink_with([], depth: 20.0)
  sink.add(set_down(sink, kind, 0.0) else panic("an empty sink has room"))
  run(edit sink, 3.0)
  x = sink.dishes[0].position.x + offset
  sink.add(bring_in(sink, lid, pi, vec(x, 0.0)) else panic("there's room for two"))
  run(edit sink, 5.0)
  sink
}

test "a pan that sinks with the mixing bowl that it was dropped on comes to rest" {
  check_rest(lidded(:mixing_bowl, :pan, 0.5 * F64(each(-8..=8))))
}

test "every kind of dish comes to rest with any other dropped on it as a lid" {
  set_time_limit(120s)
  check_rest(lidded(Kind.all[each(0..6)], Kind.all[each(0..6)], each(-3.0, 1.5)))
}

test "a pot with air in it doesn't keep changing places with the twin that it's hooked over" {
  check_rest(laid_out(693.1, [
    (Dish(:pot, vec(-2.84, 4.13)), 209.93),
    (Dish(:pan, vec(-3.26, 5.34), 0.372), 73.43),
    (Dish(:pot, vec(8.05, 15.28), 2.557), 166.79),
    (Dish(:glass, vec(24.02, 3.71), 1.511), 57.13),
    (Dish(:cup, vec(25.48, 9.74), -0.12), 36.27),
    (Dish(:cup, vec(19.34, 17.05), -0.053), 10.74),
  ]))
}

test "the word for a dish that only just touches another, or the floor, doesn't come and go" {
  check_stillness(pile(each(155, 596, 664)))
}
