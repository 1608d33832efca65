import ./polygon { area }
import ./shapes
import ./water { Flight }

fn survey_of(dishes: [Dish], in_sink: F64 = 0.0) -> Survey {
  var water = Water()
  for _ in dishes { water.add_dish() }
  water.run_tap(room.amount_of(in_sink), Flight { position: Vector {} })
  if in_sink > 0.0 { water.land(0, :sink) }
  Survey(dishes, water, find_hosts(dishes, []), List.filled(dishes.size, []))
}

fn area_in(basin: Basin, dish: Int) -> F64 {
  basin.guests.filter(guest => guest.dish == dish).sum(guest => area(guest.hull))
}

test "a cup in a bowl in a pot is the bowl's guest, whatever order they're listed in" {
  (cup, bowl, pot) =
    (Dish(:cup, vec(0.0, 6.0)), Dish(:mixing_bowl, vec(0.0, 5.0)), Dish(:pot, vec(0.0, 4.2)))
  expect survey_of([cup, bowl, pot]).hosts == [[1, 2], [2], []]

  survey = survey_of([pot, bowl, cup])
  expect survey.hosts == [[], [0], [1, 0]]
  expect area_in(survey.puddles[1], 2).is_near(cup.kind.shape().hull_area, 1e-9)
  expect area_in(survey.puddles[0], 2) == 0.0 and area_in(survey.sink, 2) == 0.0
  expect survey.outermost_first() == [0, 1, 2]
  expect survey.pool_at(vec(0.0, 7.0)) == :dish(2) and survey.pool_at(vec(8.0, 9.0)) == :dish(1)
  expect survey.pool_at(vec(11.0, 3.0)) == :dish(0) and survey.pool_at(vec(20.0, 3.0)) == :sink
}

test "a mixing bowl can stand in a pan that holds less, and a bowl in its twin" {
  expect survey_of([Dish(:pan, vec(0.6, 2.0)), Dish(:mixing_bowl, vec(0.0, 5.5))]).hosts
    == [[], [0]]
  expect survey_of([Dish(:bowl, vec(0.0, 6.0)), Dish(:bowl, vec(0.0, 3.0))]).hosts == [[1], []]
}

test "every bit of a dish is in exactly one basin" {
  glass = Dish(:glass, vec(each(0.0, 9.0, 13.0), each(9.0, 15.0, 18.0)), each(0.0, 0.7, 3.0))
  survey = survey_of([glass, Dish(:pot, vec(0.0, 4.2)), Dish(:bowl, vec(0.0, 8.0))])
  total = area_in(survey.sink, 0) + survey.puddles.sum(puddle => area_in(puddle, 0))
  expect total.is_near(glass.kind.shape().hull_area, 1e-9)
}

test "the sink's level counts what's under it, and not what's above it" {
  expect survey_of([Dish(:pot, vec(0.0, 40.0))], in_sink: 760.0).sink_level().is_near(10.0, 1e-6)

  sunk = survey_of([Dish(:cup, vec(0.0, 3.0))], in_sink: 760.0)
  expect sunk.sink_level().is_near(10.0 + shapes.Kind.cup.shape().hull_area / 76.0, 1e-6)
}

test "each dish comes before the one that it's in, though it doesn't reach the one beyond" {
  expect innermost_first([0, 1, 2], [[], [0], [1]]) == [2, 1, 0]
}

test "a dish that's in two others is painted after both" {
  survey = Survey { ..survey_of([]), hosts: [[1, 3], [], [], [2]] }
  expect survey.outermost_first() == [1, 2, 3, 0]
}

test "two dishes stay hooked until their mouths part, though the smaller's lip comes out" {
  // The bowl's right lip is under the pan, whose own left lip is just above the bowl's mouth.
  bowl = Dish(:mixing_bowl, vec(0.0, 3.85))
  dishes = [bowl, Dish(:pan, vec(12.9, 8.9), 2.63)]
  expect find_hosts(dishes, []) == [[1], []] and find_hosts(dishes, [[1], []]) == [[1], []]
  expect find_hosts(dishes, [[], [0]]) == [[], [0]]
  expect find_hosts([bowl, Dish(:pan, vec(12.9, 20.0), 2.63)], [[], [0]]) == [[], []]

  // A bowl that stands in the pan is in it, whatever came before.
  standing = [Dish(:mixing_bowl, vec(0.0, 4.6)), Dish(:pan, vec(0.6, 1.65))]
  expect find_hosts(standing, [[], [0]]) == [[1], []]
}
