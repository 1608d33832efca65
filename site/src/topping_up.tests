import ./dish { Dish }
import ./hand { Grip }
import ./helpers { has_tangle, hollow_of, run, sink_with }
import ./pile_helpers { laid_out, pile }
import ./placing { bring_in }
import ./polygon { meets }
import ./room { area_of }
import ./shapes { Kind }

fn standing_dry(kind: Kind) -> Sink {
  var sink = sink_with([Dish(kind, vec(0.0, 7.0))])
  run(edit sink, 2.0)
  sink
}

test "every kind of dish keeps just what it's topped up with, if that fits" {
  var sink = standing_dry(Kind.all[each(0..6)])
  for _ in 0..3 { sink.top_up(0) }
  run(edit sink, 1.0)
  expect sink.water.in_dishes == [300_000] and sink.water.from_tap == 300_000
}

test "top-ups add up however many come at once, and what doesn't fit overflows" {
  kind = Kind.all[each(0..6)]
  var sink = standing_dry(kind)
  sink.plumbing.is_plugged = false
  presses = each(40, 1000)
  for _ in 0..presses { sink.top_up(0) }
  run(edit sink, 30.0)
  expect sink.water.from_tap == presses * 100_000
  expect area_of(sink.water.in_dishes[0]).is_near(hollow_of(kind), 2.0)
}

test "a sunken dish's top-up joins the pool above it" {
  var sink = laid_out(0.0, [(Dish(:pot, vec(0.0, 4.15)), 200.0), (Dish(:cup, vec(0.0, 3.2)), 36.0)])
  run(edit sink, 2.0)
  before = copy sink.water
  sink.top_up(1)
  expect sink.water.in_dishes == [before.in_dishes[0] + 100_000, before.in_dishes[1]]

  // Now the pot is sunk too.
  sink.fill(:dish(0), 100.0)
  sink.fill(:sink, 1200.0)
  run(edit sink, 5.0)
  flooded = copy sink.water
  sink.top_up(each(0, 1))
  expect sink.water.in_dishes == flooded.in_dishes
  expect sink.water.in_sink == flooded.in_sink + 100_000
}

// The air that's lost without a bubble, if a dish is topped up some ticks after a pot with a cup in
// it has been plunged under.
fn unexplained_loss(topped: Int, delay: Int) -> F64 {
  var sink = sink_with([Dish(:pot, vec(0.0, 4.15)), Dish(:cup, vec(0.0, 3.2))], depth: 16.0)
  sink.fill(:dish(1), 15.0)
  sink.grab(Grip { dish: 0, hold: :body })
  var air = sink.survey.room_left(0) + sink.survey.room_left(1)
  for tick in 0..600 {
    if tick == delay { sink.top_up(topped) }
    air -= sink.step().burps.filter(it => it.surface > 15.0).sum(it => it.area)
  }

  expect sink.is_drowned(0) and sink.is_drowned(1)
  air
}

test "a dish that's topped up on its way down still lets all of its air out as bubbles" {
  topped = each(0, 1)
  expect List.filled_by(180, i => i + 1).filter(it => unexplained_loss(topped, it).abs() > 0.5)
    == []
}

// Drops dishes on each other in a dry sink, and lets each settle.
fn stacked(dishes: [(Kind, F64)]) -> Sink {
  var sink = Sink()
  for (kind, angle) in dishes {
    sink.add(bring_in(sink, kind, angle, Vector {}) else panic("there's room for a few"))
    run(edit sink, 2.0)
  }

  sink
}

test "a dish that's alone can be topped up just if it faces up" {
  (kind, angle) = (Kind.all[each(0..6)], each(0.0, 0.8, -1.4, 1.5))
  expect refusal(sink_with([Dish(kind, vec(0.0, 25.0), angle)]), 0) is none
  expect refusal(sink_with([Dish(kind, vec(0.0, 25.0), angle + pi)]), 0) == :overturned
}

test "a dish that's under a lid can't be topped up" {
  (kind, lid) = each((Kind.cup, Kind.pot), (:cup, :pan), (:glass, :bowl), (:bowl, :mixing_bowl))
  expect refusal(stacked([(kind, 0.0), (lid, pi)]), 0) == :covered
}

test "a dish can't be topped up if a pot stands on it, or if it's in a covered dish" {
  expect refusal(stacked([(:cup, 0.0), (:pot, 0.0)]), 0) == :covered
  nest = stacked([(:bowl, 0.0), (:cup, 0.0), (:pot, pi)])
  expect refusal(nest, 0) == :covered and refusal(nest, 1) == :covered
}

test "a dish can be topped up past its guests, and they get none of it" {
  (kind, guest, angle) = each(
    (Kind.pot, Kind.cup, 0.0),
    (:pot, :mixing_bowl, 0.0),
    (:pot, :mixing_bowl, pi),
    (:mixing_bowl, :pan, 0.0),
    (:mixing_bowl, :mixing_bowl, 0.0),
    (:bowl, :bowl, 0.0),
  )
  var sink = stacked([(kind, 0.0), (guest, angle)])
  expect refusal(sink, 0) is none
  sink.top_up(0)
  expect sink.water.in_dishes == [100_000, 0]
}

test "a dish can be topped up under one that's held well above it, or in one that's open" {
  sink = sink_with([Dish(:cup, vec(0.0, 2.5)), Dish(:pot, vec(0.0, 30.0), each(0.0, pi))])
  expect refusal(sink, 0) is none
  expect refusal(stacked([(:pot, 0.0), (:bowl, 0.0), (:cup, 0.0)]), each(0..3)) is none
}

fn is_mouth_under_bell(dish: Dish, sink: Sink) -> Bool {
  (left, right) = dish.lips()
  sink.dishes.any(it => {
    it.facing().y < 0.0 and contains(it.outline.cavity, left) and contains(it.outline.cavity, right)
  })
}

fn is_in_plain_view(index: Int, sink: Sink) -> Bool {
  (left, right) = sink.dishes[index].lips()
  middle = (left + right) / 2.0
  every other, dish in sink.dishes {
    other == index or not meets(dish.outline.hull, middle, middle + vec(0.0, 500.0))
  }
}

test "in piles, no dish is topped up under a bell, and any that's open to the sky can be" {
  set_time_limit(300s)
  var under_bells = 0, in_view = 0
  for seed in 0..50 {
    sink = pile(seed)
    for index, dish in sink.dishes {
      if dish.facing().y <= 0.0 { continue }
      if is_mouth_under_bell(dish, sink) {
        under_bells += 1
        expect refusal(sink, index) == :covered
      } else if is_in_plain_view(index, sink) and sink.survey.partitions[index].is_empty() {
        in_view += 1
        expect refusal(sink, index) is none
      }
    }
  }

  expect under_bells > 0 and in_view > 50
}
