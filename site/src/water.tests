import ./vector { vec }

const spout = Flight { position: vec(0.0, 30.0) }

// There's 1,000 in the sink and 50 in the only dish.
fn one_dish() -> Water {
  var water = Water()
  water.add_dish()
  water.run_tap(1000, spout)
  water.run_tap(50, spout)
  water.land(1, :dish(0))
  water.land(0, :sink)
  water
}

test "a swamped dish takes its water from the pool around it" {
  var water = one_dish()
  rim = Rim { lower_lip: 9.0, upper_lip: 12.0, inside: 5.0, outside: 10.0 }
  water.cross_rim(0, :sink, rim, 30, spout)
  expect (water.in_sink, water.in_dishes[0], water.falling.size) == (970, 80, 0)
}

test "water that's poured from a height falls before it reaches the sink" {
  var water = one_dish()
  rim = Rim { lower_lip: 20.0, upper_lip: 25.0, inside: 21.0, outside: 10.0 }
  water.cross_rim(0, :sink, rim, 80, spout)
  expect (water.in_sink, water.in_dishes[0]) == (1000, 0)
  expect water.falling == [Drop { amount: 50, flight: spout }]
}

test "water that has no room to fall goes straight to the pool around" {
  var water = one_dish()
  rim = Rim { lower_lip: 20.0, upper_lip: 25.0, inside: 21.0, outside: 10.0, is_blocked: true }
  water.cross_rim(0, :sink, rim, 30, spout)
  expect (water.in_sink, water.in_dishes[0], water.falling.size) == (1030, 20, 0)
}

test "a sunken dish gives up its excess to the water above, and no more" {
  var water = one_dish()
  rim = Rim { lower_lip: 5.0, upper_lip: 5.0, inside: 5.1, outside: 20.0, excess: 7 }
  water.cross_rim(0, :sink, rim, 30, spout)
  expect (water.in_sink, water.in_dishes[0], water.falling.size) == (1007, 43, 0)
}

test "a sealed dish draws in its shortfall from higher water, and no more" {
  var water = one_dish()
  rim = Rim { lower_lip: 5.0, upper_lip: 5.0, inside: 9.0, outside: 20.0, shortfall: 7 }
  water.cross_rim(0, :sink, Rim { ..rim, outside: 8.0 }, 30, spout)
  expect water.in_dishes == [50]
  water.cross_rim(0, :sink, rim, 30, spout)
  expect (water.in_sink, water.in_dishes[0]) == (993, 57)
}

test "a dish that's taken away leaves its water behind" {
  var water = one_dish()
  water.remove_dish(0, spout)
  expect water.in_dishes.is_empty() and water.falling == [Drop { amount: 50, flight: spout }]
}

test "the drain can't take more than the sink has" {
  var water = one_dish()
  water.drain(5000)
  expect (water.in_sink, water.in_dishes[0], water.drained) == (0, 50, 1000)
}
