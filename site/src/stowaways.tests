// Stowaway is judged against a slow model, which finds the open air by spreading out from the sky.
import math { pi }
import random
import ./dish { Dish }
import ./feats { Judge }
import ./hand { Grip }
import ./helpers { between, run, sink_with, ticks_in }
import ./placing { bring_in }
import ./polygon { contains, nearest_on_edge }
import ./scenes { Scene }
import ./shapes { Kind }
import ./sink { Sink }
import ./standing { Standing }
import ./vector { Vector, vec }
import ./room

const cell = 0.25
const columns = 304
const rows = 280

fn middle_of(column: Int, row: Int) -> Vector {
  vec((F64(column) + 0.5) * cell - room.side, (F64(row) + 0.5) * cell)
}

fn cell_at(point: Vector) -> (Int, Int) {
  (
    ((point.x + room.side) / cell).floor().to_int_clamped(0, columns - 1),
    (point.y / cell).floor().to_int_clamped(0, rows - 1),
  )
}

fn height_over_water(sink: Sink, point: Vector) -> F64 {
  -sink.survey.basin(sink.survey.pool_at(point)).surface.depth_of(point)
}

type Cell = unreached | wall | open_air

// Handles are left out.
fn walls_of(sink: Sink) -> List<List<Cell>> {
  var cells = List.filled(columns, List.filled(rows, Cell.unreached))
  for dish in sink.dishes {
    for i in 1..dish.outline.wall.size {
      (from, to) = (dish.outline.wall[i - 1], dish.outline.wall[i])
      (left, bottom) = cell_at(vec(min(from.x, to.x) - 0.5, min(from.y, to.y) - 0.5))
      (right, top) = cell_at(vec(max(from.x, to.x) + 0.5, max(from.y, to.y) + 0.5))
      for column in left..=right {
        for row in bottom..=top {
          point = middle_of(column, row)
          if (nearest_on_edge(from, to, point) - point).length() < 0.4 {
            cells[column][row] = :wall
          }
        }
      }
    }
  }

  cells
}

fn spread_from_the_sky(sink: Sink) -> List<List<Cell>> {
  var cells = walls_of(sink), unvisited = List.filled_by(columns, column => (column, rows - 1))
  while unvisited.pop() is some((column, row)) {
    if cells.get(column)?.get(row) != Cell.unreached { continue }
    if height_over_water(sink, middle_of(column, row)) <= 0.0 { continue }
    cells[column][row] = :open_air
    unvisited.extend([(column - 1, row), (column + 1, row), (column, row - 1), (column, row + 1)])
  }

  cells
}

// Points along both faces of a dish's wall, which stand off from its middle by `distance`.
fn faces(dish: Dish, distance: F64) -> List<Vector> {
  var points = List<Vector>()
  for i in 1..dish.outline.wall.size {
    (from, along) = (dish.outline.wall[i - 1], dish.outline.wall[i] - dish.outline.wall[i - 1])
    for step in 0..=40 {
      for side in [-distance, distance] {
        points.push(from + along * (F64(step) / 40.0) + along.unit().left() * side)
      }
    }
  }

  points
}

// The grid is coarse, so this misses a dish that's in the open air by less than 4 mm.
fn is_in_open_air(sink: Sink, dish: Dish, cells: [List<Cell>]) -> Bool {
  faces(dish, 0.55).any(point => {
    (column, row) = cell_at(point)
    cells[column][row] == :open_air and height_over_water(sink, point) > 0.4
  })
}

// How far a dish stands out of the water in another's trapped air.
fn height_in_pocket(sink: Sink, index: Int) -> F64 {
  var height = 0.0
  for other, host in sink.dishes {
    if other == index or Standing(sink, other).trapped_air == 0.0 { continue }
    for point in faces(sink.dishes[index], 0.0) {
      if contains(host.outline.cavity, point) {
        height = max(height, height_over_water(sink, point))
      }
    }
  }

  height
}

// The furthest that any dish stands out in a pocket, of those that are afloat and under cover. It's
// measured to the middle of the wall, which is up to 5 mm short.
fn best_stowaway(sink: Sink) -> F64 {
  var best = 0.0
  for index, dish in sink.dishes {
    height = height_in_pocket(sink, index)
    if height <= best or Standing(sink, index).footing != :afloat { continue }
    if not is_in_open_air(sink, dish, spread_from_the_sky(sink)) { best = height }
  }

  best
}

// An overturned dish is dropped on one that's there, or is pushed down over it by hand.
fn cover_one(edit sink: Sink, edit rng: random.Rng) {
  x = sink.dishes[rng.below(sink.dishes.size)].position.x + between(edit rng, -4.0, 4.0)
  kind = if rng.chance(0.4) { Kind.pot } else { Kind.all[rng.below(6)] }
  sink.let_go()
  sink.add(bring_in(sink, kind, pi, vec(x, 0.0)) else return)
  if rng.chance(0.5) { return }
  sink.grab(Grip { dish: sink.dishes.size - 1, hold: :body })
  sink.move_hand(vec(x, sink.survey.sink_level() + between(edit rng, -6.0, 10.0)))
  if rng.chance(0.3) { sink.turn_hand(between(edit rng, -0.8, 0.8)) }
}

fn start_game(edit rng: random.Rng) -> Sink {
  if rng.chance(0.4) { return Scene.all[rng.below(3)].sink() }
  floater = Dish([Kind.cup, :glass, :bowl][rng.below(3)], vec(0.0, 24.0), pi * F64(rng.below(2)))
  var sink = sink_with([floater], depth: between(edit rng, 12.0, 20.0))
  if rng.chance(0.5) { sink.fill(:dish(0), between(edit rng, 1.0, 30.0)) }
  run(edit sink, 2.0)
  sink
}

// Whether the feat was won, and whether it was ever won unearned.
fn play(seed: Int) -> (Bool, Bool) {
  var rng = random.new(seed), sink = start_game(edit rng), judge = Judge(), is_won = false
  for _ in 0..2 {
    cover_one(edit sink, edit rng)
    for _ in 0..ticks_in(4.0) {
      news = sink.step()
      if not judge.watch(sink, news).has(:stowaway) { continue }
      if best_stowaway(sink) < 0.5 { return (true, true) }
      is_won = true
    }
  }

  (is_won, false)
}

test "Stowaway is won only by a dish that floats in another's trapped air" {
  set_time_limit(300s)
  games = List.filled_by(200, seed => (seed, play(seed)))
  expect games.filter(it => it.1.1).map(it => it.0) == []
  expect games.count(it => it.1.0) > 20
}
